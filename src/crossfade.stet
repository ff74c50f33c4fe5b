// Applies a change's gains, or a ring-out's shares, to audio. They're those of `Change.gains` and
// `RingOut.share`, but worked out in single precision for many samples at a time.

part proofs/crossfade

import cpu/simd512
import ./fader { Change, Fraction, Gains, Length }
import ./places { RingOut }

// A smaller fraction of a change would give a gain below 1e-15, whose square could be subnormal.
const least_progress: F32 = 2e-8

// Mixes the old sound into the new one, for a block that starts `offset` samples into the period.
pub simd fn apply(change: Change, offset: Size, edit entering: [F32], leaving: [F32]) {
  require leaving.size == entering.size, offset + entering.size <= 1 << 20

  claim every at in 0..min(change.remaining - offset, entering.size) {
    is_mix(entering[at], change.gains(offset + at), (old entering)[at], leaving[at])
  }

  claim every at in max(change.remaining - offset, 0)..entering.size {
    identical(entering[at], (old entering)[at])
  }

  simd512.enable()
  left = change.remaining - offset
  if left <= 0 { return }

  (ramp, cross) = (Ramp.new(change.length, left), cross_of(change))
  for at in 0..min(left, entering.size) {
    proof follows_the_gains(change, offset, at, entering[at], leaving[at])
    entering[at] = ramp.mix(at, cross, entering[at], leaving[at])
  }
}

// Whether a sample is two sounds at these gains. In single precision, each may be out by 0.00003.
pub spec fn is_mix(sample: F32, gains: Gains, entering: F32, leaving: F32) -> Bool {
  opaque

  any weights: Weights {
    weights.are_near(gains)
      and identical(
        sample,
        weights.rising.mul_add(entering, weights.falling * leaving) / weights.amplitude,
      )
  }
}

// Leaves the new room's share of a block in `input`, and puts the rest of it in `rest`. The block
// starts `offset` samples into the period.
pub simd fn divide(ring_out: RingOut, offset: Size, edit input: [F32], edit rest: [F32]) {
  require rest.size == input.size, offset + input.size <= 1 << 20

  claim every at in 0..min(ring_out.remaining - offset, input.size) {
    is_divided((old input)[at], ring_out.share(offset + at), input[at], rest[at])
  }

  claim every at in max(ring_out.remaining - offset, 0)..input.size {
    identical(input[at], (old input)[at]) and rest[at] == 0.0
  }

  simd512.enable()
  rest.fill(0.0)
  if ring_out.remaining <= offset { return }

  left = ring_out.remaining - offset
  ramp = Ramp.new(ring_out.length, left)
  for at in 0..min(left, input.size) {
    sample = input[at]
    proof follows_the_share(ring_out, offset, at, sample)
    input[at] = sample * ramp.share(at)
    rest[at] = sample - input[at]
  }
}

// Whether one part is this share of a sample, to within 0.000002, and the other is what's left.
pub spec fn is_divided(sample: F32, share: F64, taken: F32, rest: F32) -> Bool {
  opaque

  identical(rest, sample - taken) and any single: F32 {
    0.0 <= single <= 1.0
      and (F64(single) - share).abs() <= 2e-6
      and identical(taken, sample * single)
  }
}

// Each side's gain is its weight over the amplitude.
data Weights { rising: F32, falling: F32, amplitude: F32 }

spec fn Weights.are_near(self, gains: Gains) -> Bool {
  0.7 <= @amplitude <= 1.001
    and (F64(@rising) / F64(@amplitude) - gains.entering).abs() <= 3e-5
    and (F64(@falling) / F64(@amplitude) - gains.leaving).abs() <= 3e-5
}

// The fractions of a change or a ring-out that are behind and ahead of a block's first sample, and
// the fraction that each sample takes.
data Ramp { done: F32, to_do: F32, stride: F32 }

inline fn Ramp.new(length: Length, left: Int) -> Ramp {
  require 0 < left <= length

  step = 1.0 / F64(length)
  Ramp { done: F32(F64(length - left) * step), to_do: F32(F64(left) * step), stride: F32(step) }
}

// What the product of the two sides' weights counts for in their power.
inline fn cross_of(change: Change) -> F32 { F32(2.0 * change.likeness) }

inline fn Ramp.mix(self, at: Int, cross: F32, entering: F32, leaving: F32) -> F32 {
  require 0 <= at <= 1 << 20

  moved = F32(i32(at)) * @stride
  (rising, falling) = (eased(@done + moved), eased(@to_do - moved))
  rising.mul_add(entering, falling * leaving) / amplitude(rising, falling, cross)
}

// Rounding can take the curve just past 1, which would make the loudest sample unplayable.
inline fn Ramp.share(self, at: Int) -> F32 {
  require 0 <= at <= 1 << 20

  min(eased(@done + F32(i32(at)) * @stride), 1.0)
}

inline fn eased(progress: F32) -> F32 {
  audible = if progress < least_progress { 0.0 } else { progress }
  audible * audible * audible.mul_add(-2.0, 3.0)
}

inline fn amplitude(rising: F32, falling: F32, cross: F32) -> F32 {
  rising.mul_add(falling.mul_add(cross, rising), falling * falling).sqrt()
}
