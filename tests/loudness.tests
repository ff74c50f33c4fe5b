// How far the sound can dip or swell during ordinary changes.

import math { pi }
import ../reverb { small_setup }
import ../src/signals { echo, noise, norm }
import ./measures { Mixture, ShortSize, expected_powers, held_note_with_cues }
import ./shows { ShortLength, SmallBlock, play }

// A held note's pitch, in radians a sample. It goes round once in 48 samples, so an echo turns its
// phase by 7.5 degrees for each sample of delay.
const pitch = pi / 24.0

// How loud a held note is at each sample, once the rooms have filled. Playing it as both a sine and
// a cosine gives that exactly, with no averaging that could hide a short dip.
fn held_note_amplitudes(sound_of: fn([F32]) -> List<F32>, size: Size) -> List<F64> {
  sine = sound_of(List.filled_by(size, time => F32((pitch * F64(time)).sin())))
  cosine = sound_of(List.filled_by(size, time => F32((pitch * F64(time)).cos())))
  List.filled_by(sine.size, time => norm([sine[time], cosine[time]]))
}

test "a held note's loudness at halfway depends only on how far apart the rooms' phases are" {
  apart = each(0, 6, 12, 16, 20, 24)
  setup = small_setup(8, 32, [echo(3), echo(291 + apart)])
  amplitudes = held_note_amplitudes(note => {
    var reverb = setup.start(0)
    _ = play(edit reverb, note[..416])
    wait = reverb.cue(1, 1000)
    play(edit reverb, note[416..])[wait..]
  }, 1600)

  // It swells if they're within 90 degrees, and dips if not. NOTES.md allows both.
  halfway = (1.0 + (pitch * F64(apart)).cos()).sqrt()
  expect amplitudes[500].is_near(halfway, 1e-5)
  expect amplitudes.all(
    amplitude => min(halfway, 1.0) - 1e-5 <= amplitude <= max(halfway, 1.0) + 1e-5
  )
  expect amplitudes[1000..].all(amplitude => amplitude.is_near(1.0, 1e-5))
}

test "a held note never dips below the quietest room, if no two are over 90 degrees apart" {
  rooms = [echo(0), echo(60, 0.5), echo(102), echo(300, 0.5)]
  longest_pause = each(1, 10, 40, 150)
  amplitudes = held_note_amplitudes(note => held_note_with_cues(note, rooms, longest_pause), 20_000)
  expect amplitudes.all(amplitude => amplitude >= 0.5 - 1e-5)
  expect amplitudes.any(amplitude => not amplitude.is_near(1.0, 0.01))
}

test "a direct sound that the rooms have in common never dips, and swells by at most their number's root" {
  count = each(2, 4, 9)

  // Each room's tail is a pair of echoes that cancel the note, which leaves just its direct sound.
  rooms = List.filled_by(count, room => echo(0) + echo(20 + 30 * room, 0.5) + echo(23, 0.5))
  longest_pause = each(1, 10, 40, 150)
  amplitudes = held_note_amplitudes(note => held_note_with_cues(note, rooms, longest_pause), 20_000)
  expect amplitudes.all(amplitude => 1.0 - 1e-5 <= amplitude <= F64(count).sqrt() + 1e-5)
  expect amplitudes.any(amplitude => amplitude > 1.1)
}

test "the loudness holds through changes between rooms that are equally loud" {
  rooms = [1, 2, 3].map(seed => noise(300, seed))
  output = held_note_with_cues(noise(20_000, 9), rooms, each(1, 10, 40, 150))

  // Each room gives an amplitude of 10 / sqrt(3), which wanders by some 5% over this many samples.
  for chunk in output.chunks(400) { expect (norm(chunk) / 20.0 / 5.77).is_near(1.0, 0.2) }
}

test "noise keeps its loudness between rooms with the same direct sound, apart from that swell" {
  // The direct sound has half of each room's power.
  rooms = [1, 2, 3].map(seed => echo(0, 10.0) + noise(300, seed))
  output = held_note_with_cues(noise(20_000, 9), rooms, each(1, 10, 40, 150))

  // Each room gives an amplitude of sqrt(200 / 3). Three direct sounds at once would double the
  // power.
  for chunk in output.chunks(400) { expect 0.8 <= norm(chunk) / 20.0 / 8.16 <= 1.2 * 2.0.sqrt() }
}

test "noise dips by 4 dB at a correlation of -0.6, and by 6 at the lowest that's accepted" {
  (correlation, dip) = each((F32(-0.6), 4.0), (F32(-0.7499), 6.0))
  opposed: List<F32> = [correlation, (1.0 - correlation * correlation).sqrt()]
  powers = expected_powers(small_setup(64, 64, [echo(0), opposed]), 0, 1, 1000)
  expect (10.0 * powers[500].log10()).is_near(-dip, 0.03) and powers.min() == powers[500]
}

test "no change between rooms that were let in takes noise 6.1 dB below the quieter one" (
  block: SmallBlock,
  size: ShortSize,
  mixtures: [Mixture; 3],
  length: ShortLength,
) {
  set_time_limit(120s)
  var setup = small_setup(block, 16, []), amplitudes = List<F64>()
  for extra, mixture in mixtures {
    response = mixture.response(size + extra)
    _ = setup.load(response) catch _ { continue }
    amplitudes.push(norm(response))
  }

  for from in 0..amplitudes.size {
    to = (from + 1) % amplitudes.size
    lowest = expected_powers(setup, from, to, 512 + length).min() else panic("no samples")
    expect lowest.sqrt() >= min(amplitudes[from], amplitudes[to]) * 10.0.pow(-6.1 / 20.0)
  }
}
