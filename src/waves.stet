// Complex numbers, sixteen at a time. It's all inline, so that they stay in vector registers.

import ./samples

// How many floats a row, a wave and a leaf are stored in. A row has a slot for each, and fills one
// of the widest vector registers, or one line of the cache.
pub const row_size = 16
pub const wave_size = 2 * row_size
pub const leaf_size = 4 * wave_size

pub type Row = [F32; row_size]
pub data Wave { re: Row, im: Row }

// The most of a spectrum that's worked on in registers, which is 64 bins.
pub type Leaf = [Wave; 4]

pub const leaf_bins = 64

pub inline fn Wave.of(re: F32, im: F32) -> Wave { Wave { re: [re; row_size], im: [im; row_size] } }

pub inline fn silent_wave() -> Wave { Wave.of(0.0, 0.0) }

pub inline fn silent_leaf() -> Leaf { [silent_wave(); 4] }

pub inline fn load_row(values: [F32], at: Int) -> Row {
  require 0 <= at, at + row_size <= values.size

  var row = [F32(0); row_size]
  for slot in 0..row_size { row[slot] = values[at + slot] }
  row
}

pub inline fn store_row(edit values: [F32], at: Int, row: Row) {
  require 0 <= at, at + row_size <= values.size

  for slot in 0..row_size { values[at + slot] = row[slot] }
}

// A wave is stored as its real parts and then its imaginary parts.
pub inline fn load_wave(values: [F32], at: Int) -> Wave {
  require 0 <= at, at + wave_size <= values.size

  Wave { re: load_row(values, at), im: load_row(values, at + row_size) }
}

pub inline fn store_wave(edit values: [F32], at: Int, wave: Wave) {
  require 0 <= at, at + wave_size <= values.size

  store_row(edit values, at, wave.re)
  store_row(edit values, at + row_size, wave.im)
}

pub inline fn load_leaf(values: [F32], at: Int) -> Leaf {
  require 0 <= at, at + leaf_size <= values.size

  var leaf = silent_leaf()
  for each in 0..4 { leaf[each] = load_wave(values, at + wave_size * each) }
  leaf
}

pub inline fn store_leaf(edit values: [F32], at: Int, leaf: Leaf) {
  require 0 <= at, at + leaf_size <= values.size

  for each in 0..4 { store_wave(edit values, at + wave_size * each, leaf[each]) }
}

// Returns `self + a * b`.
pub inline fn Wave.plus_product(self, a: Wave, b: Wave) -> Wave {
  var re = [F32(0); row_size], im = [F32(0); row_size]
  for slot in 0..row_size {
    re[slot] = a.re[slot].mul_add(b.re[slot], (-a.im[slot]).mul_add(b.im[slot], @re[slot]))
    im[slot] = a.re[slot].mul_add(b.im[slot], a.im[slot].mul_add(b.re[slot], @im[slot]))
  }

  Wave { re, im }
}

// Returns `self + wave * gain`.
inline fn Wave.plus_scaled(self, wave: Wave, gain: F32) -> Wave {
  var re = [F32(0); row_size], im = [F32(0); row_size]
  for slot in 0..row_size {
    re[slot] = wave.re[slot].mul_add(gain, @re[slot])
    im[slot] = wave.im[slot].mul_add(gain, @im[slot])
  }

  Wave { re, im }
}

pub inline fn add_scaled(edit sum: Leaf, leaf: Leaf, gain: F32) {
  for each in 0..4 { sum[each] = sum[each].plus_scaled(leaf[each], gain) }
}

// Adds the product of two leaves to `sum`, bin by bin.
pub inline fn add_product(edit sum: Leaf, a: Leaf, b: Leaf) {
  for each in 0..4 { sum[each] = sum[each].plus_product(a[each], b[each]) }
}

// Adds one wave of a partition to several hops' sums, while it's in registers.
pub inline fn add_products<n>(edit sums: [Wave; n], heard: [Wave; n], partition: Wave) {
  for hop in 0..n { sums[hop] = sums[hop].plus_product(heard[hop], partition) }
}

// How many waves a call has added to a sum so far. The claims about work count these calls, so that
// a price is held against what the code really does.
pub spec fn added() -> Int {
  4 * add_product.calls.size + 4 * add_scaled.calls.size + add_products.calls.size
}

pub inline fn flushed(leaf: Leaf) -> Leaf {
  [leaf[0].flushed(), leaf[1].flushed(), leaf[2].flushed(), leaf[3].flushed()]
}

inline fn Wave.flushed(self) -> Wave {
  var re = [F32(0); row_size], im = [F32(0); row_size]
  for slot in 0..row_size {
    (re[slot], im[slot]) = (samples.flushed(@re[slot]), samples.flushed(@im[slot]))
  }

  Wave { re, im }
}

pub inline fn Wave.times_i(self) -> Wave {
  var re = [F32(0); row_size]
  for slot in 0..row_size { re[slot] = -@im[slot] }
  Wave { re, im: @re }
}

// Returns `low + twiddle * high` and `low - twiddle * high`.
pub inline fn butterfly(low: Wave, high: Wave, twiddle: Wave) -> (Wave, Wave) {
  sum = low.plus_product(high, twiddle)
  var re = [F32(0); row_size], im = [F32(0); row_size]
  for slot in 0..row_size {
    re[slot] = low.re[slot].mul_add(2.0, -sum.re[slot])
    im[slot] = low.im[slot].mul_add(2.0, -sum.im[slot])
  }

  (sum, Wave { re, im })
}

// Undoes `butterfly`, apart from a factor of 2.
pub inline fn inverse_butterfly(sum: Wave, difference: Wave, twiddle: Wave) -> (Wave, Wave) {
  var low = silent_wave(), high = silent_wave()
  for slot in 0..row_size {
    (re, im) = (sum.re[slot] - difference.re[slot], sum.im[slot] - difference.im[slot])
    low.re[slot] = sum.re[slot] + difference.re[slot]
    low.im[slot] = sum.im[slot] + difference.im[slot]
    high.re[slot] = re.mul_add(twiddle.re[slot], im * twiddle.im[slot])
    high.im[slot] = (-re).mul_add(twiddle.im[slot], im * twiddle.re[slot])
  }

  (low, high)
}

// Deals a leaf's bins out so that neighbors come from its four waves in turn. That brings bins that
// were 4, 8 and 12 slots apart into the same slot of different waves.
pub inline fn dealt(leaf: Leaf) -> Leaf {
  (a, c) = zip(leaf[0], leaf[2])
  (b, d) = zip(leaf[1], leaf[3])
  (first, second) = zip(a, b)
  (third, fourth) = zip(c, d)
  [first, second, third, fourth]
}

// Undoes `dealt`.
pub inline fn collected(leaf: Leaf) -> Leaf {
  (a, b) = unzip(leaf[0], leaf[1])
  (c, d) = unzip(leaf[2], leaf[3])
  (first, third) = unzip(a, c)
  (second, fourth) = unzip(b, d)
  [first, second, third, fourth]
}

inline fn zip(even: Wave, odd: Wave) -> (Wave, Wave) {
  low = Wave { re: zip_row(even.re, odd.re, 0), im: zip_row(even.im, odd.im, 0) }
  (
    low,
    Wave { re: zip_row(even.re, odd.re, row_size / 2), im: zip_row(even.im, odd.im, row_size / 2) },
  )
}

inline fn zip_row(even: Row, odd: Row, first: Size) -> Row {
  require first <= row_size / 2

  var row = [F32(0); row_size]
  for slot in 0..row_size {
    row[slot] = if slot % 2 == 0 { even[first + slot / 2] } else { odd[first + slot / 2] }
  }

  row
}

inline fn unzip(low: Wave, high: Wave) -> (Wave, Wave) {
  even = Wave { re: unzip_row(low.re, high.re, 0), im: unzip_row(low.im, high.im, 0) }
  (even, Wave { re: unzip_row(low.re, high.re, 1), im: unzip_row(low.im, high.im, 1) })
}

inline fn unzip_row(low: Row, high: Row, first: Size) -> Row {
  require first <= 1

  var row = [F32(0); row_size]
  for slot in 0..row_size {
    row[slot] = if slot < row_size / 2 {
      low[2 * slot + first]
    } else {
      high[2 * slot - row_size + first]
    }
  }

  row
}
