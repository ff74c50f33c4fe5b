// Cues that are sent again.

import random
import ../reverb { Cued, Reverb, small_setup }
import ../src/budget { PlaceCount }
import ../src/signals { echo, noise, ones }
import ./plain_model { Planned, expect_plain_show }
import ./shows { FewSteps, SmallBlock, Step, four_rooms, give, play, quick_cues }

// A performer in a silent room 0, with blocks of 64. On a constant 1, it plays room 1's gain.
fn gain_meter() -> Reverb { small_setup(64, 1024, [[], echo(0)]).start(0) }

fn gains_after_one_cue(length: Int, size: Size) -> List<F32> {
  var reverb = gain_meter()
  _ = reverb.cue(1, length)
  play(edit reverb, ones(size))
}

// Whether they're just what a performer plays that has always been in room 1, rounding and all.
fn is_steady_from(time: Size, gains: [F32]) -> Bool {
  var steady = small_setup(64, 1024, [[], echo(0)]).start(1)
  gains[time..] == play(edit steady, ones(gains.size))[time..]
}

test "a cue that's resent before every block finishes on time" {
  var reverb = gain_meter(), waits = List<Int>(), gains = List<F32>()
  for _ in 0..800 {
    waits.push(reverb.cue(1, 48_000))
    gains.append(play(edit reverb, ones(64)))
  }

  expect gains[49_024] == 1.0
  expect is_steady_from(49_024, gains)
  expect gains == gains_after_one_cue(48_000, gains.size)
  expect waits == List.filled_by(800, block => max(1024 - 64 * block, 0))
}

test "a resent cue with a new length hurries the change, and is then a repeat" {
  var reverb = gain_meter(), waits = List<Int>(), gains = List<F32>()
  for block in 0..500 {
    waits.push(reverb.cue(1, if block < 375 { 48_000 } else { 4800 }))
    gains.append(play(edit reverb, ones(64)))
  }

  expect waits[374..377] == [0, 1600, 1536]
  expect not is_steady_from(30_390, gains) and is_steady_from(30_400, gains)
}

test "a cue that's resent with a length that's off by one starts a new change" {
  var reverb = small_setup(64, 1024, [echo(0), []]).start(0)
  _ = reverb.cue(1, 96_000)
  var gains = play(edit reverb, ones(750 * 64))
  (length, wait, silent_from) = each((96_000, 0, 97_024), (96_001, 1152, 145_153))
  expect reverb.cue(1, length) == wait
  gains.append(play(edit reverb, ones(100_000)))

  expect gains[49_152].is_near(0.704, 0.001)
  expect gains[97_280].is_near(if wait == 0 { 0.0 } else { 0.379 }, 0.001)
  expect gains[silent_from - 100] > 0.0 and gains[silent_from..].all(gain => gain == 0.0)
}

test "a cue is a repeat if it's stretched to the same length, even after one that's refused" {
  var reverb = gain_meter(), gains = List<F32>()
  for _ in 0..64 {
    _ = reverb.cue(1, 0)
    expect reverb.cue(9, 0) fails :unknown_room
    _ = reverb.cue(1, 512)
    gains.append(play(edit reverb, ones(64)))
  }

  expect gains == gains_after_one_cue(0, gains.size)
  expect is_steady_from(1536, gains) and reverb.cue(1, 0) == 0
}

test "a cue isn't a repeat if another has been accepted since" {
  first = Step { room: 2, length: 600, pause: 45 }
  between = Step { ..each(Step { ..first, room: 1 }, Step { ..first, length: 601 }), pause: 0 }
  expect_plain_show(5, 0, [first, between, first], four_rooms())
}

// Sends a cue again. A short one may come with any length that's stretched to the same, and a cue
// that's refused may come first.
fn Reverb.resend(edit self, cue: Planned, edit rng: random.Rng) -> Int {
  if rng.below(4) == 0 { expect @cue(4, cue.length) fails :unknown_room }
  if rng.below(4) == 0 { expect @cue(cue.room, -1) fails :negative_length }
  @cue(cue.room, if cue.length == 512 { rng.below(513) } else { cue.length })
}

test "however cues are repeated, the sound and the work are what they'd have been without that" (
  block: SmallBlock,
  steps: FewSteps,
  seed: u16,
) {
  setup = small_setup(block, 16, four_rooms())
  var once = setup.start(0), again = setup.start(0), rng = random.new(seed)
  var last = Planned { room: 0, start: 0, length: 0 }, now = 0
  for step in quick_cues(:ordinary, steps, block) {
    (room, length) = (step.room, max(step.length, 512))
    if room != last.room or length != last.length {
      last = Planned { room, start: now + once.cue(room, step.length), length }
      expect now + again.cue(room, step.length) == last.start
    }

    // Some of the pauses outlast their change.
    for _ in 0..(step.pause + rng.below(2) * 1000) / block {
      for _ in 0..rng.below(3) {
        expect again.resend(last, edit rng) == max(last.start - now, 0)
      }

      var expected = noise(block, now), heard = noise(block, now)
      expect again.process(edit heard) == once.process(edit expected)
      expect heard == expected
      now += block
    }
  }
}

test "a resent cue of either kind keeps its answer, and changes neither the sound nor the work" (
  block: SmallBlock,
  places: PlaceCount,
  steps: FewSteps,
) {
  setup = small_setup(block, 16, four_rooms(), places)
  var once = setup.start(0), again = setup.start(0)
  for step in steps {
    answer = give(edit once, step)
    expect give(edit again, step) == answer
    for played in 0..step.pause by block {
      expect give(edit again, step) == Cued { ..answer, wait: max(answer.wait - played, 0) }

      var expected = noise(block, played), heard = noise(block, played)
      expect again.process(edit heard) == once.process(edit expected)
      expect heard == expected
    }
  }
}

test "a cue for the room that's steady has a wait and can be repeated, but isn't heard" {
  var reverb = small_setup(64, 1024, [[0.5], []]).start(0)
  expect reverb.cue(0, 512) == 1024
  var output = play(edit reverb, ones(5 * 64))
  expect reverb.cue(0, 0) == 704
  output.append(play(edit reverb, ones(15 * 64)))
  expect reverb.cue(0, 512) == 0
  expect reverb.cue(0, 600) == 1792
  output.append(play(edit reverb, ones(4096)))
  expect output.all(sample => sample.is_near(0.5, 1e-6))
}
