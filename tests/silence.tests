// When a mixer can call a channel idle.

import ../reverb { Setup, no_limit }
import ../src/signals { echo }
import ./shows { play }

// How many samples after a tail the output is promised to be exactly silent.
fn limit_for(block: Size) -> Size { max(16_384, 16 * block) }

test "rounding noise is over within the limit after a tail" {
  (block, echo_at, sung_at) = each((96, 8640, 5704), (205, 7380, 2480))
  var setup = Setup.new(block, no_limit)
  var reverb = setup.start(setup.load(echo(echo_at)))
  audio = play(edit reverb, echo(sung_at) + List.filled(60_000 - sung_at - 1, F32(0)))

  tail_end = sung_at + echo_at
  expect audio[tail_end].is_near(1.0, 1e-6)
  expect audio[tail_end + limit_for(block)..].all(sample => sample == 0.0)
}
