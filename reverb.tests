import random
import ./src/signals { echo, noise, norm, ones, room_response, times }
import ./tests/measures { Mixture, ShortSize, expected_powers }
import ./tests/plain_model { expect_convolution, expect_plain_show }
import ./tests/shows {
  FewSteps, RoomNumber, SmallBlock, Step, give, input_for, perform, play, quick_cues,
}

pub const no_limit = Int.max_value()

// A short period brings the near levels, the far one and many periods within reach of a short test.
pub fn small_setup(
  block: Span,
  period: Span,
  responses: [List<F32>],
  places: PlaceCount = 0,
  budget: Int = no_limit,
) -> Setup {
  var setup = Setup { layout: Layout.new(block, period), budget, places }
  for response in responses { _ = setup.load(response) }
  setup
}

pub fn show_of(setup: Setup) -> Show { setup.show() }

pub fn block_size_of(reverb: Reverb) -> Span { reverb.show.layout.block }

pub fn room_count_of(reverb: Reverb) -> Size { reverb.show.rooms }

// Trims go in eighths, from -16 to 15.875.
fn factor_of(eighths: i8) -> F32 { F32(eighths) / 8.0 }

test "a steady trimmed room is plain convolution with its response times its last factor" (
  block: SmallBlock,
  size: u8,
  earlier: i8,
  last: i8,
) {
  response = noise(size, 1)
  var setup = small_setup(block, 16, [response])
  setup.trim(0, factor_of(earlier))
  setup.trim(0, factor_of(last))
  var reverb = setup.start(0)
  input = noise(300, 3) + List.filled(350, F32(0))
  expect_convolution(play(edit reverb, input), input, times(response, factor_of(last)))
}

test "a trim can bring back a room that's too faint to be played, or leave one too faint" {
  (sample, factor, is_heard) = each(
    (F32(5e-16), F32(16), true),
    (F32(1e-9), F32(-3), true),
    (F32(4e9), F32(1e-20), true),
    (F32(1), F32(1e-20), false),
    (F32(1), F32(1e-42), false),
  )
  var setup = small_setup(8, 32, [echo(300, sample)])
  setup.trim(0, factor)
  var trimmed = setup.start(0), reworked = small_setup(8, 32, [echo(300, sample * factor)]).start(0)
  (heard, expected) = (play(edit trimmed, ones(400))[350], play(edit reworked, ones(400))[350])
  expect heard.is_near(expected, 1e-5 * expected.abs()) and (heard != 0.0) == is_heard
}

test "any mix of cues is answered and sounds as the plain model says" (
  block: SmallBlock,
  places: PlaceCount,
  steps: FewSteps,
) {
  set_time_limit(120s)
  expect_plain_show(block, places, steps, [noise(40, 1), noise(11, 2), noise(70, 3), []])
}

test "a long show that uses its places again and again sounds as the plain model says" {
  set_time_limit(120s)
  (block, places, seed) = (each(2, 7), each(0..=4), each(1, 2))
  var rng = random.new(10 * seed + places)
  steps = List.filled_by(24, _ => Step {
    kind: if rng.below(4) == 0 { :ordinary } else { :ring_out },
    room: rng.below(4),
    length: rng.below(900),
    pause: 4 * (rng.below(256) >> rng.below(4)),
  })

  rooms = [300, 30, 500, 0].map(size => room_response(size, 30.0, size))
  expect_plain_show(block, places, steps, rooms)
}

test "ring-outs among copies of one room neither lose nor double anything" (
  block: SmallBlock,
  steps: [Step; 4],
) {
  response = noise(90, 1)
  ring_outs = quick_cues(:ring_out, steps, block)
  input = input_for(ring_outs, block)
  var reverb = small_setup(block, 16, [response].repeat(4), 4).start(0)
  (output, answers) = perform(edit reverb, ring_outs, input)
  expect answers.all(answer => answer.rings_out)
  expect_convolution(output, input, response)
}

data Trimming { room: RoomNumber, eighths: i8 }

test "no change between trimmed rooms takes noise 6.1 dB below the quieter one" (
  size: ShortSize,
  mixtures: [Mixture; 3],
  trimmings: [[Trimming; 2]; 3],
) {
  set_time_limit(120s)
  var setup = small_setup(16, 16, []), loaded = List<F64>(), levels = List<F64>()
  for extra, mixture in mixtures {
    response = mixture.response(size + extra)
    _ = setup.load(response) catch :cancels_room(_) { continue }
    loaded.push(norm(response))
    levels.push(norm(response))
    for trimming in trimmings[extra] {
      (room, factor) = (trimming.room % levels.size, factor_of(trimming.eighths))
      setup.trim(room, factor) catch :cancels_room(_) { continue }
      levels[room] = loaded[room] * F64(factor.abs())
    }
  }

  for from in 0..levels.size {
    to = (from + 1) % levels.size
    lowest = expected_powers(setup, from, to, 512).min() else panic("no samples")
    expect lowest.sqrt() >= min(levels[from], levels[to]) * 10.0.pow(-6.1 / 20.0)
  }
}

test "a trim that would cancel a room is refused for the first such, and changes nothing" {
  var setup = small_setup(64, 1024, [echo(1), echo(0), echo(0), echo(0)])
  (room, canceled) = each((1, 2), (2, 1), (3, 1))
  setup.trim(room, 2.0)
  before = copy setup
  expect setup.trim(room, each(-16.0, -1.0, -1e-30)) fails :cancels_room(canceled)
  expect setup.trim(room, -17.0) fails :bad_factor
  expect setup == before
}

test "a trim is held to the same correlation as a room that's loaded" {
  var close = small_setup(64, 1024, [echo(0), [0.751, 0.6603]])
  expect close.trim(1, -3.0) fails :cancels_room(0)

  var apart = small_setup(64, 1024, [echo(0), [0.749, 0.6626]])
  apart.trim(1, -3.0)
}

test "a room that's loaded is compared with the others as they're trimmed" {
  var setup = small_setup(64, 1024, [echo(0)])
  setup.trim(0, -1.0)
  expect setup.load([1.0]) fails :cancels_room(0)
  expect setup.load([-1.0]) == 1

  // Now even a trim of 1 would drop out, unless the new room is silenced first.
  expect setup.trim(0, 1.0) fails :cancels_room(1)
  setup.trim(1, each(0.0, -0.0))
  setup.trim(0, 1.0)
  expect setup.trim(1, 1.0) fails :cancels_room(0)
  setup.trim(1, -1.0)
}

// Gives the cues, and returns the work of the hardest block.
fn Reverb.hardest_block(edit self, steps: [Step]) -> Int {
  var hardest = 0, block = List.filled(@show.layout.block, F32(0))
  for step in steps {
    _ = give(edit self, Step { ..step, room: step.room % @show.rooms })
    for _ in 0..step.pause by block.size { hardest = max(hardest, @process(edit block).work) }
  }

  hardest
}

test "a room costs no more once a change to it is over than if it had been started in" {
  setup = small_setup(4, 16, [noise(300, 1), noise(90, 2), noise(200, 3)])
  var changed = setup.start(0), steady = setup.start(1)
  interrupted = Step { room: 2, length: 600, pause: 80 }
  _ = changed.hardest_block(
    [interrupted].repeat(each(0, 1)) + [Step { room: 1, length: 600, pause: 80 }]
  )
  _ = play(edit changed, noise(800, 4))

  staying = [Step { room: 1, length: 0, pause: 256 }]
  expect changed.hardest_block(staying) == steady.hardest_block(staying)
}

test "no block breaks the budget, whichever rooms were let in" (
  block: SmallBlock,
  limit: u16,
  sizes: [u8; 4],
  steps: [Step],
) {
  var setup = Setup { layout: Layout.new(block, 16), budget: limit }
  for size in sizes {
    before = copy setup
    _ = setup.load(noise(size, 1)) catch :over_budget(needed) {
      expect needed > limit and setup == before
    }
  }

  if setup.rooms.is_empty() { return }
  var reverb = setup.start(0)
  expect reverb.hardest_block(quick_cues(:ordinary, steps, block)) <= limit
}

test "no mix of cues takes a block over the budget that its rooms were said to need" (
  block: SmallBlock,
  places: PlaceCount,
  sizes: [u8; 4],
  steps: [Step],
) {
  setup = small_setup(block, 16, sizes.map(size => noise(size, 1)), places)
  var reverb = setup.start(0)
  hurried = steps.map(step => Step { ..step, pause: step.pause / 4 })
  expect reverb.hardest_block(hurried) <= setup.peak_work()
}

test "a place takes no work before it's held, or once it's free again" {
  rooms = [noise(300, 1), noise(90, 2)]
  var placed = small_setup(4, 16, rooms, 4).start(0), plain = small_setup(4, 16, rooms).start(0)
  staying = Step { room: 0, length: 0, pause: 256 }
  expect placed.hardest_block([staying]) == plain.hardest_block([staying])

  expect placed.ring_out(1, 512) == Cued { wait: plain.cue(1, 512), rings_out: true }
  until_free = noise(16 + (512 + 300).round_up(16), 3)
  _ = play(edit placed, until_free)
  _ = play(edit plain, until_free)
  moved = [Step { ..staying, room: 1 }]
  expect placed.hardest_block(moved) == plain.hardest_block(moved)
}

// Interrupts a change to the room in every period. The lengths differ, so that none is a repeat.
fn interruptions(room: RoomNumber, layout: Layout) -> List<Step> {
  List.filled_by(34, turn => Step { room, length: 900 - turn, pause: layout.period })
}

test "the peak is reached, so no room is turned down needlessly" (
  block: SmallBlock,
  sizes: [u8; 4],
  last: RoomNumber,
) {
  setup = small_setup(block, 16, sizes[..last + 1].sorted().map(size => noise(size, 1)))
  var reverb = setup.start(0)
  expect reverb.hardest_block(interruptions(last, setup.layout)) == setup.peak_work()
}

test "the peak is reached with every place held" (block: SmallBlock, places: PlaceCount, size: u8) {
  setup = small_setup(block, 16, [noise(size / 2, 1), noise(size, 1)], places)
  var reverb = setup.start(0)

  // Each ring-out starts with a hop of the far level, so that all the lanes are busiest together.
  _ = play(edit reverb, noise(7 * setup.layout.period, 2))
  for turn in 1..=places {
    expect reverb.ring_out(turn % 2, 100_000).rings_out
    _ = play(edit reverb, noise(8 * setup.layout.period, 2))
  }

  // A lane that's steady in the longer room would ignore a cue for it.
  _ = reverb.hardest_block(interruptions(0, setup.layout)[..1])
  expect reverb.hardest_block(interruptions(1, setup.layout)) == setup.peak_work()
}

test "the peak is reached with every level in use" {
  setup = small_setup(each(4, 64), 64, [noise(5000, 2), noise(9, 1)][..each(1, 2)])
  var reverb = setup.start(0)
  _ = reverb.hardest_block(interruptions(1, setup.layout)[..1])
  expect reverb.hardest_block(interruptions(0, setup.layout)) == setup.peak_work()
}

test "a room that fits by itself is turned down if its overlap with another wouldn't" {
  (cathedral, closet) = (noise(48_000, 1), noise(10, 2))
  var measured = Setup.new(64, no_limit)
  _ = measured.load(cathedral)
  alone = measured.peak_work()
  _ = measured.load(closet)
  together = measured.peak_work()

  var too_small = Setup.new(64, alone - 1)
  expect too_small.load(cathedral) fails :over_budget(alone)
  expect too_small.load(closet) == 0

  (first, second) = each((cathedral, closet), (closet, cathedral))
  var tight = Setup.new(64, each(alone, together - 1))
  expect tight.load(first) == 0
  expect tight.load(second) fails :over_budget(together)

  var enough = Setup.new(64, together)
  expect enough.load(first) == 0 and enough.load(second) == 1
}

test "the budget that a show needed in rehearsal lets the same rooms in on the night" {
  rooms = [14_400, 220_800, 225_600].map(size => noise(size, 1))
  var rehearsal = Setup.new(64, no_limit)
  for room in rooms { _ = rehearsal.load(room) }

  var night = Setup.new(64, rehearsal.peak_work())
  for number, room in rooms { expect night.load(room) == number }
}

test "a budget of nothing turns down every room" {
  var setup = Setup.new(64, each(0, -1, Int.min_value()))
  expect setup.load([]) fails :over_budget(128)
}

test "only 0 to 4 places can be asked for" {
  expect Setup.with_places(64, no_limit, each(-1, 5, Int.max_value())) fails :bad_place_count
  expect Setup.with_places(0, no_limit, 5) fails :bad_block_size
  expect Setup.with_places(64, no_limit, 4).places == 4
  expect Setup.with_places(64, no_limit, 0) == Setup.new(64, no_limit)
}

test "rooms are judged with their places" {
  (places, needed) = each((0, 96_764), (2, 290_420))
  room = echo(479_999)
  var enough = Setup.with_places(64, needed, places)
  expect enough.load(room) == 0 and enough.load(room) == 1 and enough.peak_work() == needed

  var tight = Setup.with_places(64, needed - 1, places)
  expect tight.load(room) == 0
  expect tight.load(room) fails :over_budget(needed)
}
