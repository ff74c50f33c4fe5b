// What ordinary cues do to the sound, and when.

import ../reverb { Setup, no_limit, small_setup }
import ../src/signals { echo, ones, room_response }
import ./plain_model { expect_plain_show }
import ./shows { FewSteps, SmallBlock, Step, four_rooms, play, quick_cues }

test "changes are a crossfade of plain convolutions" (block: SmallBlock, steps: FewSteps) {
  expect_plain_show(block, 0, quick_cues(:ordinary, steps, block), four_rooms())
}

test "a change can be interrupted at any block, for any room" {
  block = each(5, 20)
  first = Step { room: 2, length: 0, pause: each(0, 1, 2, 3, 23, 24, 25) * block }
  second = Step { room: 1, length: 0, pause: 17 * block }
  third = Step { room: each(0..4), length: 600, pause: 25 * block }
  expect_plain_show(block, 0, [first, second, third], four_rooms())
}

type ManySteps = List<Step> where it.size <= 40

// Blocks of 2 have a far level of 128 samples, so cues land all over its hops and its batches.
test "changes are a crossfade of plain convolutions in the far level too" (steps: ManySteps) {
  rooms = [700, 100, 1100, 300].map(size => room_response(size, 30.0, size))
  filling = Step { room: 0, length: 0, pause: 400 }
  expect_plain_show(2, 0, [filling] + quick_cues(:ordinary, steps, 2), rooms)
}

test "a cue replaces the one before it only if they would start together" {
  var reverb = small_setup(8, 32, [[], echo(0), []]).start(0)
  _ = play(edit reverb, [F32(1)])
  first_start = reverb.cue(1, 512)
  pause = 8 * each(0..7)
  expect pause < first_start
  _ = play(edit reverb, List.filled(pause, F32(1)))
  second_start = pause + reverb.cue(2, 512)

  is_heard = play(edit reverb, List.filled(600, F32(1))).any(sample => sample != 0.0)
  expect is_heard == (second_start != first_start) and is_heard == (pause >= 32)
}

test "a cue waits for up to two periods, or for one block if blocks are longer than 512" {
  (block, waits) = each((512, [1024, 1536]), (513, [513, 513]), (3000, [3000, 3000]))
  var setup = Setup.new(block, no_limit)
  for response in [echo(0), []] { _ = setup.load(response) }
  var reverb = setup.start(0)
  expect reverb.cue(1, 512) == waits[0]
  _ = play(edit reverb, ones(block))
  expect reverb.cue(0, 512) == waits[1]
}
