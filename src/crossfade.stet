// Applies a change's gains to audio. They're the gains of `Change.gains`, which the tests compare
// them with, but worked out in single precision for many samples at a time.

import cpu/simd512
import ./fader { Change }

// A smaller share of a change would give a gain below 1e-15, whose square could be subnormal.
const least_progress: F32 = 2e-8

// Mixes the old sound into the new one, for a block that starts `offset` samples into the period.
pub simd fn apply(change: Change, offset: Size, edit entering: [F32], leaving: [F32]) {
  require leaving.size == entering.size, entering.size <= 1 << 20

  simd512.enable()
  left = change.remaining - offset
  if left <= 0 { return }

  step = 1.0 / F64(change.length)
  (done, to_do) = (F32(F64(change.length - left) * step), F32(F64(left) * step))
  (stride, cross) = (F32(step), F32(2.0 * change.likeness))
  for at in 0..min(left, entering.size) {
    moved = F32(i32(at)) * stride
    (rising, falling) = (eased(done + moved), eased(to_do - moved))
    level = rising.mul_add(falling.mul_add(cross, rising), falling * falling).sqrt()
    entering[at] = rising.mul_add(entering[at], falling * leaving[at]) / level
  }
}

inline fn eased(progress: F32) -> F32 {
  audible = if progress < least_progress { 0.0 } else { progress }
  audible * audible * audible.mul_add(-2.0, 3.0)
}
