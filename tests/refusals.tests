// Calls and rooms that are refused, and samples that can't be played.

import ../reverb { Setup, max_block_size, max_trim, no_limit, place_count_of, small_setup }
import ../src/samples
import ../src/signals { echo, noise }
import ./shows { play }
import ./takes { Take, expect_output }

test "a bad block size or room is refused" {
  expect Setup.new(each(-1, 0, max_block_size + 1), no_limit) fails :bad_block_size
  setup = small_setup(4, 16, [noise(9, 1)])
  unknown = each(-1, 1)
  expect setup.start(unknown) fails :unknown_room
  expect setup.start_sharing(unknown) fails :unknown_room

  var reverb = setup.start(0), block = noise(each(0, 3, 5), 2)
  expect reverb.process(edit block) fails :bad_block_size
  expect reverb == setup.start(0)
}

test "only 0 to 4 places can be asked for" {
  expect Setup.with_places(64, no_limit, each(-1, 5, Int.max_value())) fails :bad_place_count
  expect Setup.with_places(0, no_limit, 5) fails :bad_block_size
  expect place_count_of(Setup.with_places(64, no_limit, 4)) == 4
  expect Setup.with_places(64, no_limit, 0) == Setup.new(64, no_limit)
}

test "a bad cue is refused, and leaves the cue before it in place" {
  var reverb = small_setup(4, 16, [noise(9, 1), noise(9, 2)]).start(0)
  _ = reverb.cue(1, 600)
  before = copy reverb
  expect reverb.cue(each(-1, 2), 600) fails :unknown_room
  expect reverb.cue(0, -1) fails :negative_length
  expect reverb == before
}

fn bad_samples() -> List<F32> { [F32.nan(), F32.infinity(), -F32.infinity(), 4.3e9, -3e38] }

test "a room with a bad sample is refused" {
  var setup = small_setup(4, 16, [noise(9, 1)]), response = noise(90, 2)
  before = copy setup
  response[70] = each(bad_samples())
  expect setup.load(response) fails :bad_sample(70)
  expect setup == before
}

test "bad samples in a block are counted and played as silence" {
  setup = small_setup(4, 16, [noise(90, 1)])
  bad = each(bad_samples())
  var reverb = setup.start(0), block: List<F32> = [0.5, bad, -0.25, bad]
  expect reverb.process(edit block).silenced == 2

  var clean = setup.start(0)
  after = noise(200, 2)
  expect block + play(edit reverb, after) == play(edit clean, [F32(0.5), 0.0, -0.25, 0.0] + after)
}

test "a sample of 2^32 or of 1e-14 comes back as it went in" {
  sample: F32 = each(4_294_967_296.0, 1e-14)
  var reverb = small_setup(64, 1024, [[1.0]]).start(0), block = [sample] + List.filled(63, F32(0))
  expect reverb.process(edit block).silenced == 0
  expect block[0].is_near(sample, 1e-6 * sample)
  expect block[1..].all(other => other.abs() <= 1e-6 * sample)
}

test "a sample just beyond 2^32 is silenced and counted, and one of 5e-16 is only silenced" {
  (sample, counted) = each((F32(4_294_967_808.0), 1), (F32(5e-16), 0))
  var reverb = small_setup(64, 1024, [[1.0]]).start(0), block = [sample] + List.filled(63, F32(0))
  expect reverb.process(edit block).silenced == counted
  expect block.all(played => played == 0.0)
}

test "the loudest samples that are allowed don't overflow" {
  loudest = List.filled(5000, samples.max_sample)
  var setup = small_setup(512, 1024, [loudest, loudest])
  factor = each(F32(1), max_trim)
  for room in 0..2 { setup.trim(room, factor) }
  var reverb = setup.start(0)
  _ = reverb.cue(1, 5000)
  expect play(edit reverb, loudest + loudest).all(sample => sample.is_finite() and sample > 0.0)
}

test "a room that would cancel another is turned down, and that changes nothing" {
  var setup = small_setup(64, 1024, [[1.0, 0.5]])
  before = copy setup

  // The longer one needs transforms that the Setup doesn't have yet.
  reversed = [F32(-1), -0.5] + List.filled(each(0, 20_000), F32(0))
  expect setup.load(reversed) fails :cancels_room(0)
  expect setup == before and setup.peak_work() == before.peak_work()
  expect setup.load([1.0, 0.5]) == 1
}

test "a correlation below -0.75 is turned down, however loud the rooms are" {
  var setup = small_setup(64, 1024, [echo(0, each(1.0, 4e9, 1e-30))])
  response: List<F32> = each([-0.8, 0.6], [-0.008, 0.006], [-8e-16, 6e-16], [-0.751, 0.6603])
  expect setup.load(response) fails :cancels_room(0)
}

test "a room that's less opposed, unrelated or silent is accepted" {
  response: List<F32> = each([-0.749, 0.6626], [-0.6, 0.8], [0.0, -1.0], [0.0, 0.0], [])
  (first, second) = each((echo(0), response), (response, echo(0)))
  var setup = small_setup(64, 1024, [first])
  expect setup.load(second) == 1
}

test "the first room that would be canceled is named, after a bad sample and the budget" {
  rooms = [echo(1), echo(0), echo(0)]
  var setup = small_setup(64, 1024, rooms)
  expect setup.load([-1.0]) fails :cancels_room(1)
  expect setup.load([-1.0, F32.nan()]) fails :bad_sample(1)

  var tight = small_setup(64, 1024, rooms, budget: setup.peak_work())
  too_long = [F32(-1)] + echo(20_000, 0.0)
  expect tight.load(too_long) fails :over_budget(_)
  expect tight.load(too_long + [F32.nan()]) fails :bad_sample(20_002)
}

test "rooms are compared to the end of their tails, sample by sample" {
  var setup = small_setup(64, 1024, [echo(100_000)])
  expect setup.load(echo(100_000, -1.0)) fails :cancels_room(0)
  expect setup.load(echo(100_001, -1.0)) == 1
}

test "a room that's loaded after a performer has started is unknown to just that performer" {
  is_sharing = each(false, true)
  var setup = Setup.with_places(64, no_limit, 1)
  _ = setup.load([1.0])
  var early = Take.new(setup, 0, [0, 2000], is_sharing)
  expect setup.load([0.5]) == 1
  expect early.reverb.cue(1, 512) fails :unknown_room
  expect early.reverb.ring_out(1, 512) fails :unknown_room
  expect_output(early, [(0, 1.0), (2000, 1.0)])

  var late = Take.new(setup, 0, [0, 2000], is_sharing)
  expect late.reverb.cue(1, 512) == 1024
  expect_output(late, [(0, 1.0), (2000, 0.5)])
}
