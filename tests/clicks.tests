// Changing rooms never clicks, and the tick of an interrupted change stays faint.

import math { pi }
import ../reverb { small_setup }
import ../src/signals { convolved_at, echo, ones }
import ./measures { held_note_with_cues }
import ./shows { play }

test "a held note never clicks, however often the cues come" {
  // With a constant input, each room gives a constant, so any step in the output is from a change.
  rooms = [100, 7, 300].map(size => List.filled(size, F32(1) / F32(size)))

  // This one gives the opposite constant. Its delay keeps it from being turned down.
  opposite = List.filled(100, F32(0)) + rooms[2].map(sample => -sample)
  places = each(0, 1, 4)
  output = held_note_with_cues(ones(20_000), rooms + [opposite], each(1, 10, 40, 150), places)

  // Four gains that move a distance of 3 / 512 can move their sum by twice that. A share moves by
  // 1.5 / 512, and can do so between opposite rooms.
  step = 0.012 + 0.006 * F32(places)
  for time in 1..output.size { expect output[time].is_near(output[time - 1], step) }
  expect output.any(sample => sample < 0.99)
}

// A filter that keeps what's above 2 kHz at 48 kHz. It's a sinc in a Blackman window.
fn high_pass() -> List<F32> {
  List.filled_by(1001, tap => {
    from_middle = F64(tap - 500)
    angle = pi * from_middle / 500.0
    window = 0.42 + 0.5 * angle.cos() + 0.08 * (2.0 * angle).cos()
    low = if tap == 500 { 1.0 / 12.0 } else { (pi * from_middle / 12.0).sin() / (pi * from_middle) }
    F32(F64(Int(tap == 500)) - window * low)
  })
}

// Interrupts a change from room 0 to room 1 once it's `elapsed` samples old, at a crest of a 110 Hz
// tone. Returns how many decibels the peak above 2 kHz is below the tone.
fn tick_depth(rooms: [List<F32>], length: Int, elapsed: Size, next_room: Size) -> F64 {
  var reverb = small_setup(64, 1024, rooms).start(0)
  tick_at = reverb.cue(1, length) + elapsed
  step = 2.0 * pi * 110.0 / 48_000.0
  tone = List.filled_by(tick_at + 2048, time => F32((step * F64(time - tick_at)).cos()))
  var output = play(edit reverb, tone[..elapsed])
  expect elapsed + reverb.cue(next_room, length) == tick_at
  output.append(play(edit reverb, tone[elapsed..]))

  filter = high_pass()
  var peak = 0.0
  for time in tick_at..output.size { peak = max(peak, convolved_at(output, filter, time).abs()) }
  -20.0 * peak.log10()
}

test "the tick of an interrupted change gets no louder" {
  (length, elapsed, depth) = each((2048, 1024, 58.0), (32_768, 16_384, 82.0), (1700, 1024, 55.6))
  rooms: List<List<F32>> = each([echo(0), [], []], [[], echo(0), []])
  expect tick_depth(rooms, length, elapsed, each(0, 2)) >= depth
}

test "the tick gets no louder between rooms that return the tone in opposite phase" {
  (length, elapsed, depth) = each((2048, 1024, 51.9), (32_768, 16_384, 76.0), (1800, 1024, 51.5))
  expect tick_depth([echo(0), echo(218), []], length, elapsed, each(0, 2)) >= depth
}
