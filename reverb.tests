import random
import ./src/signals { echo, noise, norm, ones, room_response, times }
import ./tests/measures { Mixture, ShortSize, expected_powers }
import ./tests/plain_model { expect_convolution, expect_plain_show }
import ./tests/shows {
  FewSteps, RoomNumber, SmallBlock, Step, input_for, perform, play, quick_cues,
}

pub const no_limit = Int.max_value()

// A short period brings the near levels, the far one and many periods within reach of a short test.
pub fn small_setup(
  block: Span,
  period: Span,
  responses: [List<F32>],
  places: PlaceCount = 0,
  budget: Int = no_limit,
) -> Setup {
  var setup = Setup { layout: Layout.new(block, period), budget, places }
  for response in responses { _ = setup.load(response) }
  setup
}

pub fn show_of(setup: Setup) -> Show { setup.show() }

pub fn block_size_of(reverb: Reverb) -> Span { reverb.show.layout.block }

pub fn room_count_of(reverb: Reverb) -> Size { reverb.show.rooms }

// Trims go in eighths, from -16 to 15.875.
fn factor_of(eighths: i8) -> F32 { F32(eighths) / 8.0 }

test "a steady trimmed room is plain convolution with its response times its last factor" (
  block: SmallBlock,
  size: u8,
  earlier: i8,
  last: i8,
) {
  response = noise(size, 1)
  var setup = small_setup(block, 16, [response])
  setup.trim(0, factor_of(earlier))
  setup.trim(0, factor_of(last))
  var reverb = setup.start(0)
  input = noise(300, 3) + List.filled(350, F32(0))
  expect_convolution(play(edit reverb, input), input, times(response, factor_of(last)))
}

test "a trim can bring back a room that's too faint to be played, or leave one too faint" {
  (sample, factor, is_heard) = each(
    (F32(5e-16), F32(16), true),
    (F32(1e-9), F32(-3), true),
    (F32(4e9), F32(1e-20), true),
    (F32(1), F32(1e-20), false),
    (F32(1), F32(1e-42), false),
  )
  var setup = small_setup(8, 32, [echo(300, sample)])
  setup.trim(0, factor)
  var trimmed = setup.start(0), reworked = small_setup(8, 32, [echo(300, sample * factor)]).start(0)
  (heard, expected) = (play(edit trimmed, ones(400))[350], play(edit reworked, ones(400))[350])
  expect heard.is_near(expected, 1e-5 * expected.abs()) and (heard != 0.0) == is_heard
}

test "any mix of cues is answered and sounds as the plain model says" (
  block: SmallBlock,
  places: PlaceCount,
  steps: FewSteps,
) {
  set_time_limit(120s)
  expect_plain_show(block, places, steps, [noise(40, 1), noise(11, 2), noise(70, 3), []])
}

test "a long show that uses its places again and again sounds as the plain model says" {
  set_time_limit(120s)
  (block, places, seed) = (each(2, 7), each(0..=4), each(1, 2))
  var rng = random.new(10 * seed + places)
  steps = List.filled_by(24, _ => Step {
    kind: if rng.below(4) == 0 { :ordinary } else { :ring_out },
    room: rng.below(4),
    length: rng.below(900),
    pause: 4 * (rng.below(256) >> rng.below(4)),
  })

  rooms = [300, 30, 500, 0].map(size => room_response(size, 30.0, size))
  expect_plain_show(block, places, steps, rooms)
}

test "ring-outs among copies of one room neither lose nor double anything" (
  block: SmallBlock,
  steps: [Step; 4],
) {
  response = noise(90, 1)
  ring_outs = quick_cues(:ring_out, steps, block)
  input = input_for(ring_outs, block)
  var reverb = small_setup(block, 16, [response].repeat(4), 4).start(0)
  (output, answers) = perform(edit reverb, ring_outs, input)
  expect answers.all(answer => answer.rings_out)
  expect_convolution(output, input, response)
}

data Trimming { room: RoomNumber, eighths: i8 }

test "no change between trimmed rooms takes noise 6.1 dB below the quieter one" (
  size: ShortSize,
  mixtures: [Mixture; 3],
  trimmings: [[Trimming; 2]; 3],
) {
  set_time_limit(120s)
  var setup = small_setup(16, 16, []), loaded = List<F64>(), levels = List<F64>()
  for extra, mixture in mixtures {
    response = mixture.response(size + extra)
    _ = setup.load(response) catch :cancels_room(_) { continue }
    loaded.push(norm(response))
    levels.push(norm(response))
    for trimming in trimmings[extra] {
      (room, factor) = (trimming.room % levels.size, factor_of(trimming.eighths))
      setup.trim(room, factor) catch :cancels_room(_) { continue }
      levels[room] = loaded[room] * F64(factor.abs())
    }
  }

  for from in 0..levels.size {
    to = (from + 1) % levels.size
    lowest = expected_powers(setup, from, to, 512).min() else panic("no samples")
    expect lowest.sqrt() >= min(levels[from], levels[to]) * 10.0.pow(-6.1 / 20.0)
  }
}

test "a trim that would cancel a room is refused for the first such, and changes nothing" {
  var setup = small_setup(64, 1024, [echo(1), echo(0), echo(0), echo(0)])
  (room, canceled) = each((1, 2), (2, 1), (3, 1))
  setup.trim(room, 2.0)
  before = copy setup
  expect setup.trim(room, each(-16.0, -1.0, -1e-30)) fails :cancels_room(canceled)
  expect setup.trim(room, -17.0) fails :bad_factor
  expect setup == before
}

test "a trim is held to the same correlation as a room that's loaded" {
  var close = small_setup(64, 1024, [echo(0), [0.751, 0.6603]])
  expect close.trim(1, -3.0) fails :cancels_room(0)

  var apart = small_setup(64, 1024, [echo(0), [0.749, 0.6626]])
  apart.trim(1, -3.0)
}

test "a room that's loaded is compared with the others as they're trimmed" {
  var setup = small_setup(64, 1024, [echo(0)])
  setup.trim(0, -1.0)
  expect setup.load([1.0]) fails :cancels_room(0)
  expect setup.load([-1.0]) == 1

  // Now even a trim of 1 would drop out, unless the new room is silenced first.
  expect setup.trim(0, 1.0) fails :cancels_room(1)
  setup.trim(1, each(0.0, -0.0))
  setup.trim(0, 1.0)
  expect setup.trim(1, 1.0) fails :cancels_room(0)
  setup.trim(1, -1.0)
}

test "only 0 to 4 places can be asked for" {
  expect Setup.with_places(64, no_limit, each(-1, 5, Int.max_value())) fails :bad_place_count
  expect Setup.with_places(0, no_limit, 5) fails :bad_block_size
  expect Setup.with_places(64, no_limit, 4).places == 4
  expect Setup.with_places(64, no_limit, 0) == Setup.new(64, no_limit)
}
