// Why single precision is enough. Each lemma bounds how far one stage is from the fader's.

part of crossfade

proof fn follows_the_gains(change: Change, offset: Size, at: Size, entering: F32, leaving: F32) {
  require offset + at < change.remaining, offset + at <= 1 << 20

  spec ramp = Ramp.new(change.length, change.remaining - offset)
  spec cross = cross_of(change)

  claim is_mix(ramp.mix(at, cross, entering, leaving), change.gains(offset + at), entering, leaving)

  progress: Fraction = F64(change.length - change.remaining + offset + at) / F64(change.length)
  moved = F32(i32(at)) * ramp.stride
  ramp_is_near(change.length, change.remaining - offset, at)
  cross_is_near(change)
  (a, b, k) = (fader.eased(1.0 - progress), fader.eased(progress), change.likeness)
  (falling, rising) = (eased(ramp.to_do - moved), eased(ramp.done + moved))
  easing_is_near(1.0 - progress, ramp.to_do - moved)
  easing_is_near(progress, ramp.done + moved)
  fader.eased_sides(progress)
  amplitude_is_near(a, b, k, falling, rising, cross)
  (l, m) = (fader.amplitude(a, b, k), amplitude(rising, falling, cross))
  weights = Weights { rising, falling, amplitude: m }
  weights_are_near(a, b, l, weights)
}

proof fn follows_the_share(ring_out: RingOut, offset: Size, at: Size, sample: F32) {
  require offset + at < ring_out.remaining, offset + at <= 1 << 20

  spec ramp = Ramp.new(ring_out.length, ring_out.remaining - offset)
  spec taken = sample * ramp.share(at)

  claim is_divided(sample, ring_out.share(offset + at), taken, sample - taken)

  progress: Fraction =
    F64(ring_out.length - ring_out.remaining + offset + at) / F64(ring_out.length)

  // A share follows the same ramp and curve as a change's entering side.
  ramp_is_near(ring_out.length, ring_out.remaining - offset, at)
  easing_is_near(progress, ramp.done + F32(i32(at)) * ramp.stride)
  share_is_near(fader.eased(progress), eased(ramp.done + F32(i32(at)) * ramp.stride))
  prove identical(ring_out.share(offset + at), fader.eased(progress))
}

proof fn share_is_near(exact: F64, single: F32) {
  require 0.0 <= exact <= 1.0 + 1e-9, 0.0 <= single <= 1.001, (F64(single) - exact).abs() <= 2e-6

  claim 0.0 <= min(single, 1.0) <= 1.0 and (F64(min(single, 1.0)) - exact).abs() <= 2e-6
}

proof fn ramp_is_near(length: Length, left: Int, at: Size) {
  require at < left <= length, at <= 1 << 20

  spec ramp = Ramp.new(length, left)
  spec progress = F64(length - left + at) / F64(length)
  spec moved = F32(i32(at)) * ramp.stride

  claim (F64(ramp.done + moved) - progress).abs() <= 1e-6
  claim (F64(ramp.to_do - moved) - (1.0 - progress)).abs() <= 1e-6
}

proof fn cross_is_near(change: Change) {
  spec cross = cross_of(change)

  claim 0.0 <= cross <= 2.0 and (F64(cross) - 2.0 * change.likeness).abs() <= 2e-7

  prove 0.0 <= change.likeness <= 1.0
}

proof fn easing_is_near(exact: F64, single: F32) {
  require 0.0 <= exact <= 1.0, (F64(single) - exact).abs() <= 1e-6

  claim 0.0 <= eased(single) <= 1.001 and (F64(eased(single)) - fader.eased(exact)).abs() <= 2e-6
}

spec fn is_side(exact: F64, single: F32) -> Bool {
  0.0 <= exact <= 1.001 and 0.0 <= single <= 1.001 and (F64(single) - exact).abs() <= 2e-6
}

proof fn amplitude_is_near(a: F64, b: F64, k: F64, falling: F32, rising: F32, cross: F32) {
  require fader.are_sides(a, b), is_side(a, falling), is_side(b, rising)
  require 0.0 <= k <= 1.0, 0.0 <= cross <= 2.0, (F64(cross) - 2.0 * k).abs() <= 2e-7

  claim 0.7 <= fader.amplitude(a, b, k) <= 1.001
    and 0.7 <= amplitude(rising, falling, cross) <= 1.001
  claim (F64(amplitude(rising, falling, cross)) - fader.amplitude(a, b, k)).abs() <= 8e-6

  single = rising.mul_add(falling.mul_add(cross, rising), falling * falling)
  exact = a * a + b * b + 2.0 * a * b * k
  prove 0.4999 <= exact <= 1.0001
  prove (F64(single) - exact).abs() <= 1e-5
  prove 0.499 <= single <= 1.001
}

proof fn weights_are_near(a: F64, b: F64, l: F64, weights: Weights) {
  require is_side(a, weights.falling), is_side(b, weights.rising)
  require 0.7 <= l <= 1.001,
    0.7 <= weights.amplitude <= 1.001,
    (F64(weights.amplitude) - l).abs() <= 8e-6

  claim weights.are_near(Gains { leaving: a / l, entering: b / l })
}
