// The work that blocks take, and the rooms that a budget lets in.

import ../reverb {
  Cued, Reverb, Setup, block_size_of, no_limit, room_count_of, show_of, small_setup,
}
import ../src/budget { PlaceCount }
import ../src/signals { echo, noise }
import ./shows { RoomNumber, SmallBlock, Step, give, play, quick_cues }

// Gives the cues, and returns the work of the hardest block.
fn Reverb.hardest_block(edit self, steps: [Step]) -> Int {
  var hardest = 0, block = List.filled(block_size_of(self), F32(0))
  for step in steps {
    _ = give(edit self, Step { ..step, room: step.room % room_count_of(self) })
    for _ in 0..step.pause by block.size { hardest = max(hardest, @process(edit block).work) }
  }

  hardest
}

// Interrupts a change to the room in every period. The lengths differ, so that none is a repeat.
fn interruptions(room: RoomNumber, setup: Setup) -> List<Step> {
  List.filled_by(34, turn => Step { room, length: 900 - turn, pause: show_of(setup).layout.period })
}

test "a room costs no more once a change to it is over than if it had been started in" {
  setup = small_setup(4, 16, [noise(300, 1), noise(90, 2), noise(200, 3)])
  var changed = setup.start(0), steady = setup.start(1)
  interrupted = Step { room: 2, length: 600, pause: 80 }
  _ = changed.hardest_block(
    [interrupted].repeat(each(0, 1)) + [Step { room: 1, length: 600, pause: 80 }]
  )
  _ = play(edit changed, noise(800, 4))

  staying = [Step { room: 1, length: 0, pause: 256 }]
  expect changed.hardest_block(staying) == steady.hardest_block(staying)
}

test "no block breaks the budget, whichever rooms were let in" (
  block: SmallBlock,
  limit: u16,
  sizes: [u8; 4],
  steps: [Step],
) {
  var setup = small_setup(block, 16, [], budget: limit)
  for size in sizes {
    before = copy setup
    _ = setup.load(noise(size, 1)) catch :over_budget(needed) {
      expect needed > limit and setup == before
    }
  }

  if show_of(setup).rooms == 0 { return }
  var reverb = setup.start(0)
  expect reverb.hardest_block(quick_cues(:ordinary, steps, block)) <= limit
}

test "no mix of cues takes a block over the budget that its rooms were said to need" (
  block: SmallBlock,
  places: PlaceCount,
  sizes: [u8; 4],
  steps: [Step],
) {
  setup = small_setup(block, 16, sizes.map(size => noise(size, 1)), places)
  var reverb = setup.start(0)
  hurried = steps.map(step => Step { ..step, pause: step.pause / 4 })
  expect reverb.hardest_block(hurried) <= setup.peak_work()
}

test "a place takes no work before it's held, or once it's free again" {
  rooms = [noise(300, 1), noise(90, 2)]
  var placed = small_setup(4, 16, rooms, 4).start(0), plain = small_setup(4, 16, rooms).start(0)
  staying = Step { room: 0, length: 0, pause: 256 }
  expect placed.hardest_block([staying]) == plain.hardest_block([staying])

  expect placed.ring_out(1, 512) == Cued { wait: plain.cue(1, 512), rings_out: true }
  until_free = noise(16 + (512 + 300).round_up(16), 3)
  _ = play(edit placed, until_free)
  _ = play(edit plain, until_free)
  moved = [Step { ..staying, room: 1 }]
  expect placed.hardest_block(moved) == plain.hardest_block(moved)
}

test "the peak is reached, so no room is turned down needlessly" (
  block: SmallBlock,
  sizes: [u8; 4],
  last: RoomNumber,
) {
  setup = small_setup(block, 16, sizes[..last + 1].sorted().map(size => noise(size, 1)))
  var reverb = setup.start(0)
  expect reverb.hardest_block(interruptions(last, setup)) == setup.peak_work()
}

test "the peak is reached with every place held" (block: SmallBlock, places: PlaceCount, size: u8) {
  setup = small_setup(block, 16, [noise(size / 2, 1), noise(size, 1)], places)
  var reverb = setup.start(0)
  period = show_of(setup).layout.period

  // Each ring-out starts with a hop of the far level, so that all the lanes are busiest together.
  _ = play(edit reverb, noise(7 * period, 2))
  for turn in 1..=places {
    expect reverb.ring_out(turn % 2, 100_000).rings_out
    _ = play(edit reverb, noise(8 * period, 2))
  }

  // A lane that's steady in the longer room would ignore a cue for it.
  _ = reverb.hardest_block(interruptions(0, setup)[..1])
  expect reverb.hardest_block(interruptions(1, setup)) == setup.peak_work()
}

test "the peak is reached with every level in use" {
  setup = small_setup(each(4, 64), 64, [noise(5000, 2), noise(9, 1)][..each(1, 2)])
  var reverb = setup.start(0)
  _ = reverb.hardest_block(interruptions(1, setup)[..1])
  expect reverb.hardest_block(interruptions(0, setup)) == setup.peak_work()
}

test "a room that fits by itself is turned down if its overlap with another wouldn't" {
  (cathedral, closet) = (noise(48_000, 1), noise(10, 2))
  var measured = Setup.new(64, no_limit)
  _ = measured.load(cathedral)
  alone = measured.peak_work()
  _ = measured.load(closet)
  together = measured.peak_work()

  var too_small = Setup.new(64, alone - 1)
  expect too_small.load(cathedral) fails :over_budget(alone)
  expect too_small.load(closet) == 0

  (first, second) = each((cathedral, closet), (closet, cathedral))
  var tight = Setup.new(64, each(alone, together - 1))
  expect tight.load(first) == 0
  expect tight.load(second) fails :over_budget(together)

  var enough = Setup.new(64, together)
  expect enough.load(first) == 0 and enough.load(second) == 1
}

test "the budget that a show needed in rehearsal lets the same rooms in on the night" {
  rooms = [14_400, 220_800, 225_600].map(size => noise(size, 1))
  var rehearsal = Setup.new(64, no_limit)
  for room in rooms { _ = rehearsal.load(room) }

  var night = Setup.new(64, rehearsal.peak_work())
  for number, room in rooms { expect night.load(room) == number }
}

test "a budget of nothing turns down every room" {
  var setup = Setup.new(64, each(0, -1, Int.min_value()))
  expect setup.load([]) fails :over_budget(128)
}

test "rooms are judged with their places" {
  (places, needed) = each((0, 96_764), (2, 290_420))
  room = echo(479_999)
  var enough = Setup.with_places(64, needed, places)
  expect enough.load(room) == 0 and enough.load(room) == 1 and enough.peak_work() == needed

  var tight = Setup.with_places(64, needed - 1, places)
  expect tight.load(room) == 0
  expect tight.load(room) fails :over_budget(needed)
}
