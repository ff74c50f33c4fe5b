// A helper that follows single samples through a performer's rooms.

import ../reverb { Reverb, Setup, block_size_of }
import ./shows { play }

// A performer who sings single samples of 1, and all that they have played.
pub type Take { pub reverb: Reverb, sung_at: List<Int>, pub readonly output: List<F32> = [] }

pub fn Take.new(
  setup: Setup,
  room: Int,
  take sung_at: List<Int> = [0],
  is_sharing: Bool = false,
) -> Take {
  Take { reverb: if is_sharing { setup.start_sharing(room) } else { setup.start(room) }, sung_at }
}

pub fn Take.play(edit self, blocks: Size) {
  size = blocks * block_size_of(@reverb)
  input = List.filled_by(size, at => F32(Int(@sung_at.has(@output.size + at))))
  @output.append(play(edit @reverb, input))
}

// Plays on until all is quiet. The output is silent apart from these samples.
pub fn expect_output(take performer: Take, heard: [(Int, F64)]) {
  performer.play(400)
  for time, sample in performer.output {
    expected = heard.first_where(pair => pair.0 == time).map(pair => pair.1) else 0.0
    expect F64(sample).is_near(expected, 1e-6)
  }
}
