// Helpers that measure the sound through changes, for the tests of clicks, loudness and trims.

import random
import ../reverb { Setup, block_size_of, show_of, small_setup }
import ../src/budget { PlaceCount }
import ../src/signals { noise }
import ./shows { play }

// Plays a held note, and cues a random room every few blocks. With places, most cues are ring-outs.
pub fn held_note_with_cues(
  note: [F32],
  rooms: [List<F32>],
  longest_pause: Int,
  places: PlaceCount = 0,
) -> List<F32> {
  var reverb = small_setup(8, 32, rooms, places).start(0), rng = random.new(longest_pause)
  var output = play(edit reverb, note[..400])
  while output.size < note.size {
    (room, length) = (rng.below(rooms.size), rng.below(700))
    if places > 0 and rng.below(4) > 0 {
      _ = reverb.ring_out(room, length)
    } else {
      _ = reverb.cue(room, length)
    }

    end = min(output.size + 8 * (1 + rng.below(longest_pause)), note.size)
    output.append(play(edit reverb, note[output.size..end]))
  }

  output[400..]
}

// The power that white noise is expected to have at each sample of a change. That's the sum of the
// squares of what each earlier sample adds to it, and impulses that are a room apart give those one
// at a time, with no averaging that could hide a short dip.
pub fn expected_powers(setup: Setup, from: Size, to: Size, length: Int) -> List<F64> {
  spacing = max(show_of(setup).longest, 1)
  var powers = List.filled(length + 1, 0.0)
  for phase in 0..spacing {
    impulses = List.filled_by(length + 200, time => F32(Int(time % spacing == phase)))
    var reverb = setup.start(from)
    filled = play(edit reverb, impulses[..spacing.round_up(block_size_of(reverb))]).size
    wait = reverb.cue(to, length)
    output = play(edit reverb, impulses[filled..])
    for at in 0..powers.size { powers[at] += F64(output[wait + at]).powi(2) }
  }

  powers
}

// A room that's a mix of two responses, so that drawn rooms have every degree of likeness.
pub data Mixture { first: i8, second: i8 }

pub type ShortSize = Int where 1 <= it <= 4

pub fn Mixture.response(self, size: Size) -> List<F32> {
  (first, second) = (noise(size, 1), noise(size, 2))
  List.filled_by(size, at => F32(@first) * first[at] + F32(@second) * second[at])
}
