// What trims do to the sound, and which of them are refused.

import ../reverb { Setup, no_limit, small_setup }
import ../src/signals { echo, noise, norm, ones, times }
import ./measures { Mixture, ShortSize, expected_powers }
import ./plain_model { expect_convolution }
import ./shows { RoomNumber, SmallBlock, play }
import ./takes { Take, expect_output }

// Room 0 halves the input, and room 1 is one late echo.
fn two_rooms() -> Setup {
  var setup = Setup.with_places(64, no_limit, 1)
  _ = setup.load([0.5])
  _ = setup.load(echo(10_000))
  setup
}

test "a trim changes the loudness of just its own room" {
  var setup = two_rooms()
  setup.trim(0, 2.0)
  expect_output(Take.new(setup, 0), [(0, 1.0)])
  expect_output(Take.new(setup, 1), [(10_000, 1.0)])
}

test "a negative trim reverses a room's polarity, for either kind of performer" {
  var setup = two_rooms()
  setup.trim(1, -0.5)
  expect_output(Take.new(setup, 1, is_sharing: each(false, true)), [(10_000, -0.5)])
}

test "a trim counts from the response as it was loaded, and 1 gives that back bit for bit" {
  var setup = two_rooms()
  for _ in 0..2 { setup.trim(1, 0.5) }
  expect_output(Take.new(setup, 1), [(10_000, 0.5)])

  setup.trim(1, 0.0)
  var silent = Take.new(setup, 1)
  silent.play(400)
  expect silent.output.all(sample => sample == 0.0)

  for factor in [F32(0.3), 7.0, 1.0] { setup.trim(1, factor) }
  var restored = Take.new(setup, 1), untrimmed = Take.new(two_rooms(), 1)
  restored.play(400)
  untrimmed.play(400)
  expect restored.output.map(sample => sample.bits())
    == untrimmed.output.map(sample => sample.bits())
}

test "a performer who has already started keeps the rooms as they were" {
  (before, is_sharing) = (each(F32(1), F32(-2)), each(false, true))
  var setup = two_rooms()
  setup.trim(1, before)
  var early = Take.new(setup, 1, is_sharing: is_sharing)
  early.play(64)
  setup.trim(1, 4.0)
  expect_output(early, [(10_000, F64(before))])
  expect_output(Take.new(setup, 1, is_sharing: is_sharing), [(10_000, 4.0)])
}

test "trims hold through both kinds of cue" {
  var setup = two_rooms()
  setup.trim(0, 2.0)
  setup.trim(1, 0.5)
  var performer = Take.new(setup, 0, [0, 1280], is_sharing: each(false, true))
  if each(true, false) {
    _ = performer.reverb.cue(1, 512)
    expect_output(performer, [(0, 1.0), (1280, 0.5.sqrt()), (10_000, 0.5), (11_280, 0.5)])
  } else {
    expect performer.reverb.ring_out(1, 512).rings_out
    expect_output(performer, [(0, 1.0), (1280, 0.5), (11_280, 0.25)])
  }
}

test "a trim holds through a change that's interrupted and sent back" {
  var setup = small_setup(64, 1024, [[1.0], []])
  setup.trim(0, -2.0)
  var reverb = setup.start(0)
  expect reverb.cue(1, 2048) == 1024
  var output = play(edit reverb, ones(16 * 64))
  expect reverb.cue(0, 2048) == 1024
  output.append(play(edit reverb, ones(8192)))

  expect output[1024].is_near(-2.0, 2e-6)
  expect output[2048].is_near(-1.414, 0.0005) and output[3072].is_near(-1.848, 0.0005)
  expect output[4096..].all(sample => sample.is_near(-2.0, 2e-6))
}

test "an unknown room is refused, and then a factor beyond 16, and neither changes anything" {
  var setup = two_rooms()
  setup.trim(0, -16.0)
  expect_output(Take.new(setup, 0), [(0, -8.0)])
  setup.trim(0, 16.0)
  expect_output(Take.new(setup, 0), [(0, 8.0)])

  for factor in [F32(16.5), -17.0, 16.000002, F32.infinity(), -F32.infinity(), F32.nan()] {
    expect setup.trim(0, factor) fails :bad_factor
  }

  for room in [-1, 2] {
    expect setup.trim(room, 1.0) fails :unknown_room
    expect setup.trim(room, F32.nan()) fails :unknown_room
  }

  expect_output(Take.new(setup, 0), [(0, 8.0)])
}

test "a trim that would make two rooms cancel is refused, even one back to 1" {
  var setup = Setup.new(64, no_limit)
  for _ in 0..2 { _ = setup.load([1.0, 0.5]) }
  expect setup.trim(0, -1.0) fails :cancels_room(1)

  setup.trim(0, 0.0)
  setup.trim(1, -1.0)
  setup.trim(0, -1.0)
  expect setup.trim(0, 1.0) fails :cancels_room(1)
  expect_output(Take.new(setup, 0), [(0, -1.0), (1, -0.5)])
}

test "trims don't change the budget that a show needs, and its hardest block takes just that" {
  var setup = Setup.new(64, 96_764)
  for seed in [1, 2] { _ = setup.load(noise(480_000, seed)) }
  setup.trim(0, 16.0)
  setup.trim(1, 0.0)
  expect setup.peak_work() == 96_764

  var reverb = setup.start(0), hardest = 0
  for turn in 0..300 {
    _ = reverb.cue(turn / 20 % 2, 48_000 + turn)
    var block = noise(64, turn)
    hardest = max(hardest, reverb.process(edit block).work)
  }

  expect hardest == 96_764
}

test "an empty room can be trimmed, and a room that's loaded later starts with a trim of 1" {
  var setup = two_rooms()
  setup.trim(setup.load([]), -3.0)
  expect setup.load([0.25]) == 3
  expect_output(Take.new(setup, 2), [])
  expect_output(Take.new(setup, 3), [(0, 0.25)])
}

// Trims go in eighths, from -16 to 15.875.
fn factor_of(eighths: i8) -> F32 { F32(eighths) / 8.0 }

test "a steady trimmed room is plain convolution with its response times its last factor" (
  block: SmallBlock,
  size: u8,
  earlier: i8,
  last: i8,
) {
  response = noise(size, 1)
  var setup = small_setup(block, 16, [response])
  setup.trim(0, factor_of(earlier))
  setup.trim(0, factor_of(last))
  var reverb = setup.start(0)
  input = noise(300, 3) + List.filled(350, F32(0))
  expect_convolution(play(edit reverb, input), input, times(response, factor_of(last)))
}

test "a trim can bring back a room that's too faint to be played, or leave one too faint" {
  (sample, factor, is_heard) = each(
    (F32(5e-16), F32(16), true),
    (F32(1e-9), F32(-3), true),
    (F32(4e9), F32(1e-20), true),
    (F32(1), F32(1e-20), false),
    (F32(1), F32(1e-42), false),
  )
  var setup = small_setup(8, 32, [echo(300, sample)])
  setup.trim(0, factor)
  var trimmed = setup.start(0), reworked = small_setup(8, 32, [echo(300, sample * factor)]).start(0)
  (heard, expected) = (play(edit trimmed, ones(400))[350], play(edit reworked, ones(400))[350])
  expect heard.is_near(expected, 1e-5 * expected.abs()) and (heard != 0.0) == is_heard
}

test "a trim that would cancel a room is refused for the first such, and changes nothing" {
  var setup = small_setup(64, 1024, [echo(1), echo(0), echo(0), echo(0)])
  (room, canceled) = each((1, 2), (2, 1), (3, 1))
  setup.trim(room, 2.0)
  before = copy setup
  expect setup.trim(room, each(-16.0, -1.0, -1e-30)) fails :cancels_room(canceled)
  expect setup.trim(room, -17.0) fails :bad_factor
  expect setup == before
}

test "a trim is held to the same correlation as a room that's loaded" {
  var close = small_setup(64, 1024, [echo(0), [0.751, 0.6603]])
  expect close.trim(1, -3.0) fails :cancels_room(0)

  var apart = small_setup(64, 1024, [echo(0), [0.749, 0.6626]])
  apart.trim(1, -3.0)
}

test "a room that's loaded is compared with the others as they're trimmed" {
  var setup = small_setup(64, 1024, [echo(0)])
  setup.trim(0, -1.0)
  expect setup.load([1.0]) fails :cancels_room(0)
  expect setup.load([-1.0]) == 1

  // Now even a trim of 1 would drop out, unless the new room is silenced first.
  expect setup.trim(0, 1.0) fails :cancels_room(1)
  setup.trim(1, each(0.0, -0.0))
  setup.trim(0, 1.0)
  expect setup.trim(1, 1.0) fails :cancels_room(0)
  setup.trim(1, -1.0)
}

data Trimming { room: RoomNumber, eighths: i8 }

test "no change between trimmed rooms takes noise 6.1 dB below the quieter one" (
  size: ShortSize,
  mixtures: [Mixture; 3],
  trimmings: [[Trimming; 2]; 3],
) {
  set_time_limit(120s)
  var setup = small_setup(16, 16, []), loaded = List<F64>(), amplitudes = List<F64>()
  for extra, mixture in mixtures {
    response = mixture.response(size + extra)
    _ = setup.load(response) catch :cancels_room(_) { continue }
    loaded.push(norm(response))
    amplitudes.push(norm(response))
    for trimming in trimmings[extra] {
      (room, factor) = (trimming.room % amplitudes.size, factor_of(trimming.eighths))
      setup.trim(room, factor) catch :cancels_room(_) { continue }
      amplitudes[room] = loaded[room] * F64(factor.abs())
    }
  }

  for from in 0..amplitudes.size {
    to = (from + 1) % amplitudes.size
    lowest = expected_powers(setup, from, to, 512).min() else panic("no samples")
    expect lowest.sqrt() >= min(amplitudes[from], amplitudes[to]) * 10.0.pow(-6.1 / 20.0)
  }
}
