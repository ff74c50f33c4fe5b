// Fourier transforms of real signals, arranged for convolution.
//
// A window of 2n samples is read as n complex numbers, with its first half as their real parts and
// its second half as their imaginary parts. That is the window's polynomial modulo x^n - i, and its
// spectrum is that polynomial's value at each of the n roots of x^n = i. Multiplying two spectra
// bin by bin convolves their windows, except that what runs off the end comes back negated at the
// start.
//
// Unlike the usual real transform, this needs no special bins for 0 Hz and the Nyquist frequency.
// The bins are left in a scrambled order, since a convolution doesn't care. A spectrum is stored
// like a window, as n real parts and then n imaginary parts.

import math { pi }
import ./samples { silence }

// The number of complex numbers in a spectrum.
pub type Bins = Int where 2 <= it <= 1 << 20

pub type Transform {
  pub readonly bins: Bins,
  pub readonly passes: Int where 0 <= it <= 20,
  // Each pass has bins / 2 cosines here, and then as many sines.
  twiddles: List<F32>,
  scratch: List<F32>,
} where twiddles.size == passes * bins and scratch.size == 2 * bins

pub fn Transform.new(bins: Bins) -> Transform {
  require bins.is_power_of_two()

  passes = bins.trailing_zeros()
  var twiddles = List<F32>()

  // Each pass splits every factor x^m - c into x^(m/2) - sqrt(c) and x^(m/2) + sqrt(c). This list
  // has the angle of each factor's c.
  var factors: List<F64> = [pi / 2.0]
  for _ in 0..passes {
    angles = List.filled_by(bins / 2, at => factors[at % factors.size] / 2.0)
    for angle in angles { twiddles.push(F32(angle.cos())) }
    for angle in angles { twiddles.push(F32(angle.sin())) }
    factors = factors.flat_map(angle => [angle / 2.0, angle / 2.0 + pi])
  }

  Transform { bins, passes, twiddles, scratch: silence(2 * bins) }
}

// Replaces a window with its spectrum.
pub fn Transform.forward(edit self, edit values: [F32]) {
  require values.size == 2 * @bins

  for pass in 0..@passes {
    twiddles = @twiddles[pass * @bins..(pass + 1) * @bins]
    if pass % 2 == 0 {
      split(values, twiddles, edit @scratch)
    } else {
      split(@scratch, twiddles, edit values)
    }
  }

  if @passes % 2 == 1 { values.copy_from(@scratch) }
}

// Replaces a spectrum with its window, multiplied by the number of bins.
pub fn Transform.inverse(edit self, edit values: [F32]) {
  require values.size == 2 * @bins

  if @passes % 2 == 1 { @scratch.copy_from(values) }
  for pass in reverse 0..@passes {
    twiddles = @twiddles[pass * @bins..(pass + 1) * @bins]
    if pass % 2 == 0 {
      join(@scratch, twiddles, edit values)
    } else {
      join(values, twiddles, edit @scratch)
    }
  }
}

// One pass of butterflies. Every pass reads and writes in the same pattern, so that even the last
// ones are a single long loop that vectorizes.
simd fn split(from: [F32], twiddles: [F32], edit to: [F32]) {
  require from.size == 2 * twiddles.size, to.size == from.size

  bins = twiddles.size
  half = bins / 2
  for at in 0..half {
    (cos, sin) = (twiddles[at], twiddles[half + at])
    (low_re, low_im) = (from[at], from[bins + at])
    (high_re, high_im) = (from[half + at], from[bins + half + at])
    (turned_re, turned_im) = (high_re * cos - high_im * sin, high_re * sin + high_im * cos)
    to[2 * at] = low_re + turned_re
    to[2 * at + 1] = low_re - turned_re
    to[bins + 2 * at] = low_im + turned_im
    to[bins + 2 * at + 1] = low_im - turned_im
  }
}

// Undoes `split`, apart from a factor of 2.
simd fn join(from: [F32], twiddles: [F32], edit to: [F32]) {
  require from.size == 2 * twiddles.size, to.size == from.size

  bins = twiddles.size
  half = bins / 2
  for at in 0..half {
    (cos, sin) = (twiddles[at], twiddles[half + at])
    (even_re, even_im) = (from[2 * at], from[bins + 2 * at])
    (odd_re, odd_im) = (from[2 * at + 1], from[bins + 2 * at + 1])
    (turned_re, turned_im) = (even_re - odd_re, even_im - odd_im)
    to[at] = even_re + odd_re
    to[bins + at] = even_im + odd_im
    to[half + at] = turned_re * cos + turned_im * sin
    to[bins + half + at] = turned_im * cos - turned_re * sin
  }
}

// Adds the product of two spectra to `sum`, bin by bin.
pub simd fn add_product(edit sum: [F32], a: [F32], b: [F32]) {
  require a.size == sum.size, b.size == sum.size

  bins = sum.size / 2
  for at in 0..bins {
    (a_re, a_im) = (a[at], a[bins + at])
    (b_re, b_im) = (b[at], b[bins + at])
    sum[at] += a_re * b_re - a_im * b_im
    sum[bins + at] += a_re * b_im + a_im * b_re
  }
}
