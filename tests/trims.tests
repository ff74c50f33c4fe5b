// Trims, as a mixer with blocks of 64 hears them.

import ../reverb { Setup, no_limit }
import ../src/signals { echo, noise }
import ./takes { Take, expect_output }

// Room 0 halves the input, and room 1 is one late echo.
fn two_rooms() -> Setup {
  var setup = Setup.with_places(64, no_limit, 1)
  _ = setup.load([0.5])
  _ = setup.load(echo(10_000))
  setup
}

test "a trim changes the level of just its own room" {
  var setup = two_rooms()
  setup.trim(0, 2.0)
  expect_output(Take.new(setup, 0), [(0, 1.0)])
  expect_output(Take.new(setup, 1), [(10_000, 1.0)])
}

test "a negative trim reverses a room's polarity, for either kind of performer" {
  var setup = two_rooms()
  setup.trim(1, -0.5)
  expect_output(Take.new(setup, 1, is_sharing: each(false, true)), [(10_000, -0.5)])
}

test "a trim counts from the response as it was loaded, and 1 gives that back bit for bit" {
  var setup = two_rooms()
  for _ in 0..2 { setup.trim(1, 0.5) }
  expect_output(Take.new(setup, 1), [(10_000, 0.5)])

  setup.trim(1, 0.0)
  var silent = Take.new(setup, 1)
  silent.play(400)
  expect silent.output.all(sample => sample == 0.0)

  for factor in [F32(0.3), 7.0, 1.0] { setup.trim(1, factor) }
  var restored = Take.new(setup, 1), untrimmed = Take.new(two_rooms(), 1)
  restored.play(400)
  untrimmed.play(400)
  expect restored.output.map(sample => sample.bits())
    == untrimmed.output.map(sample => sample.bits())
}

test "a performer who has already started keeps the rooms as they were" {
  (before, is_sharing) = (each(F32(1), F32(-2)), each(false, true))
  var setup = two_rooms()
  setup.trim(1, before)
  var early = Take.new(setup, 1, is_sharing: is_sharing)
  early.play(64)
  setup.trim(1, 4.0)
  expect_output(early, [(10_000, F64(before))])
  expect_output(Take.new(setup, 1, is_sharing: is_sharing), [(10_000, 4.0)])
}

test "trims hold through both kinds of cue" {
  var setup = two_rooms()
  setup.trim(0, 2.0)
  setup.trim(1, 0.5)
  var performer = Take.new(setup, 0, [0, 1280], is_sharing: each(false, true))
  if each(true, false) {
    _ = performer.reverb.cue(1, 512)
    expect_output(performer, [(0, 1.0), (1280, 0.5.sqrt()), (10_000, 0.5), (11_280, 0.5)])
  } else {
    expect performer.reverb.ring_out(1, 512).rings_out
    expect_output(performer, [(0, 1.0), (1280, 0.5), (11_280, 0.25)])
  }
}

test "an unknown room is refused, and then a factor beyond 16, and neither changes anything" {
  var setup = two_rooms()
  setup.trim(0, -16.0)
  expect_output(Take.new(setup, 0), [(0, -8.0)])
  setup.trim(0, 16.0)
  expect_output(Take.new(setup, 0), [(0, 8.0)])

  for factor in [F32(16.5), -17.0, 16.000002, F32.infinity(), -F32.infinity(), F32.nan()] {
    expect setup.trim(0, factor) fails :bad_factor
  }

  for room in [-1, 2] {
    expect setup.trim(room, 1.0) fails :unknown_room
    expect setup.trim(room, F32.nan()) fails :unknown_room
  }

  expect_output(Take.new(setup, 0), [(0, 8.0)])
}

test "a trim that would make two rooms cancel is refused, even one back to 1" {
  var setup = Setup.new(64, no_limit)
  for _ in 0..2 { _ = setup.load([1.0, 0.5]) }
  expect setup.trim(0, -1.0) fails :cancels_room(1)

  setup.trim(0, 0.0)
  setup.trim(1, -1.0)
  setup.trim(0, -1.0)
  expect setup.trim(0, 1.0) fails :cancels_room(1)
  expect_output(Take.new(setup, 0), [(0, -1.0), (1, -0.5)])
}

test "trims don't change the budget that a show needs, and its hardest block takes just that" {
  var setup = Setup.new(64, 96_764)
  for seed in [1, 2] { _ = setup.load(noise(480_000, seed)) }
  setup.trim(0, 16.0)
  setup.trim(1, 0.0)
  expect setup.peak_work() == 96_764

  var reverb = setup.start(0), hardest = 0
  for turn in 0..300 {
    _ = reverb.cue(turn / 20 % 2, 48_000 + turn)
    var block = noise(64, turn)
    hardest = max(hardest, reverb.process(edit block).work)
  }

  expect hardest == 96_764
}

test "an empty room can be trimmed, and a room that's loaded later starts with a trim of 1" {
  var setup = two_rooms()
  setup.trim(setup.load([]), -3.0)
  expect setup.load([0.25]) == 3
  expect_output(Take.new(setup, 2), [])
  expect_output(Take.new(setup, 3), [(0, 0.25)])
}
