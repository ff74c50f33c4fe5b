// Helpers that draw a show's cues, and play them.

import ../reverb { Cued, Reverb, block_size_of }
import ../src/signals { noise }

pub type SmallBlock = Int where 1 <= it <= 20
pub type Kind = ordinary | ring_out
pub type RoomNumber = Int where 0 <= it < 4
pub type ShortLength = Int where 0 <= it <= 900
pub type Pause = Int where 0 <= it <= 1020

// A cue, and how many samples are played after it, which is rounded up to whole blocks.
pub data Step { kind: Kind = :ordinary, room: RoomNumber, length: ShortLength, pause: Pause }
pub type FewSteps = List<Step> where it.size <= 8

// The same cues, but all of one kind and at most 25 blocks apart, so that most interrupt another.
pub fn quick_cues(kind: Kind, steps: [Step], block: SmallBlock) -> List<Step> {
  steps.map(step => Step { ..step, kind, pause: step.pause % 26 * block })
}

// One is shorter than a period, one is silent, and two are several periods of different lengths.
pub fn four_rooms() -> List<List<F32>> { [noise(90, 1), noise(11, 2), noise(150, 3), []] }

// Enough noise for the steps, and for the last of them to end.
pub fn input_for(steps: [Step], block: SmallBlock) -> List<F32> {
  noise((steps.sum(step => step.pause.round_up(block)) + 1200).round_up(block), 9)
}

// Plays the input, padded with silence to a whole number of blocks.
pub fn play(edit reverb: Reverb, input: [F32]) -> List<F32> {
  block = block_size_of(reverb)
  var audio = copy input
  audio.grow_to(input.size.round_up(block), 0.0)
  for at in 0..audio.size by block { _ = reverb.process(edit audio[at..at + block]) }

  audio
}

pub fn give(edit reverb: Reverb, step: Step) -> Cued {
  match step.kind {
    :ordinary => Cued { wait: reverb.cue(step.room, step.length), rings_out: false }
    :ring_out => reverb.ring_out(step.room, step.length)
  }
}

// A cue's answer, with the sample at which it was told that it would start.
pub data Answer { start: Int, rings_out: Bool }

// Plays all of the input, and gives each step's cue on the way.
pub fn perform(edit reverb: Reverb, steps: [Step], input: [F32]) -> (List<F32>, List<Answer>) {
  var output = List<F32>(), answers = List<Answer>()
  for step in steps {
    (now, cued) = (output.size, give(edit reverb, step))
    answers.push(Answer { start: now + cued.wait, rings_out: cued.rings_out })
    output.append(play(edit reverb, input[now..now + step.pause.round_up(block_size_of(reverb))]))
  }

  output.append(play(edit reverb, input[output.size..]))
  (output, answers)
}
