import ./layout { Layout }
import ./signals { noise, norm, times }

fn room_of(response: [F32], layout: Layout) -> Room {
  levels = layout.levels(response.size)
  Room.new(response, levels, levels.map(level => Frozen.of(Transform.new(level.bins))))
}

// The correlation, straight from its definition.
fn plain_correlation(first: [F32], second: [F32]) -> F64 {
  if norm(first) == 0.0 or norm(second) == 0.0 { return 0.0 }

  var sum = 0.0
  for at, sample in first { sum += F64(sample) * F64(second.get(at) else 0.0) }
  sum / (norm(first) * norm(second))
}

type SmallBlock = Int where 1 <= it <= 70
type ShortSize = Int where 0 <= it <= 1000

// These go from below the smallest float to about the loudest sample.
type Exponent = Int where -48 <= it <= 7

// A response that's its own noise, and so much of a noise that they all have in common.
data Drawn { size: ShortSize, common: i8, exponent: Exponent }

fn Drawn.response(self, seed: Int) -> List<F32> {
  (common, own, scale) = (noise(@size, 0), noise(@size, seed), 10.0.pow(F64(@exponent)))
  List.filled_by(@size, at => F32(scale * F64(F32(@common) * common[at] + 20.0 * own[at])))
}

test "the spectra give the samples' correlation, at any length, loudness and trim" (
  block: SmallBlock,
  drawn: [Drawn; 2],
  trims: [i8; 2],
) {
  (first, second, layout) = (drawn[0].response(1), drawn[1].response(2), Layout.new(block, 32))
  (ours, theirs) = (room_of(first, layout), room_of(second, layout))
  expect ours.correlation(theirs).is_near(plain_correlation(first, second), 1e-5)

  // Whole factors multiply even the smallest floats exactly.
  factors = trims.map(trim => F32(trim / 8))
  correlation = ours.trimmed(factors[0]).correlation(theirs.trimmed(factors[1]))
  expected = plain_correlation(times(first, factors[0]), times(second, factors[1]))
  expect correlation.is_near(expected, 1e-5)
}
