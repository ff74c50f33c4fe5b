// Fourier transforms of real signals, arranged for convolution.
//
// A window of 2n samples is read as n complex numbers, with its first half as their real parts and
// its second half as their imaginary parts. That is the window's polynomial modulo x^n - i, and its
// spectrum is that polynomial's value at each of the n roots of x^n = i. Multiplying two spectra
// bin by bin convolves their windows, except that what runs off the end comes back negated at the
// start.
//
// Unlike the usual real transform, this needs no special bins for 0 Hz and the Nyquist frequency.
// The bins are left in a scrambled order, since a convolution doesn't care.
//
// The transform goes down a tree of factors, splitting each x^m - c into x^(m/2) - sqrt(c) and
// x^(m/2) + sqrt(c). The root is node 1, and node k's children are 2k and 2k + 1. It's done in
// pieces, so that a caller can spread it over time, and use each leaf while it's in registers:
// first `begin` for every column, and then `split_leaf` for every leaf in order. The inverse is
// `join_leaf` for every leaf in order, and then `finish` for every column.

import math { pi }
import cpu/simd512
import ./ring { Ring }
import ./waves { Leaf, Row, Wave, leaf_bins, leaf_size, row_size, wave_size }

// The number of complex numbers in a spectrum.
pub type Bins = Int where leaf_bins <= it <= 1 << 22

// The twiddles for two depths of the tree: a node's own, and its first child's. The second child's
// is always i times the first's.
data Twiddles { own: Wave, child: Wave }

// A complex number of length 1.
data Turn { re: F32, im: F32 }

// The twiddles of the nodes two and four depths below a leaf, which differ from slot to slot.
data LeafTwiddles { upper: [[F32; 4]; 4], lower: Twiddles }

pub type Transform {
  pub readonly bins: Bins,
  // How many parts the first pass splits the root into, which is 1, 2, 4 or 8.
  radix: Size,
  // How many leaves each of those parts has.
  part_leaves: Size,
  // Each node's twiddle, down to the leaves' children.
  turns: List<Turn>,
  leaf_twiddles: List<LeafTwiddles>,
}
  claim @bins.is_power_of_two() and @part_leaves.is_power_of_two()
  claim (@radix is 1 | 2 | 4 and @part_leaves == 1 and @bins == @radix * leaf_bins)
    or (@radix == 8 and @bins == 8 * @part_leaves * leaf_bins)
  claim @turns.size == 4 * @leaves() and @leaf_twiddles.size == @leaves()

pub fn radix_for(bins: Bins) -> Size { min(bins / leaf_bins, 8) }

// How many pieces the first and last passes come in. Each is a wave from every part.
pub fn columns_for(bins: Bins) -> Size { max(bins / row_size / 8, 4) }

pub fn Transform.new(bins: Bins) -> Transform {
  require bins.is_power_of_two()

  leaves = bins / leaf_bins
  Transform {
    bins,
    radix: radix_for(bins),
    part_leaves: leaves / radix_for(bins),
    turns: List.filled_by(4 * leaves, node => turn_of(max(node, 1))),
    leaf_twiddles: List.filled_by(leaves, leaf => leaf_twiddles_of(leaves + leaf)),
  }
}

// The square root of a node's c.
fn turn_of(node: Size) -> Turn {
  var angle = pi / 4.0
  for depth in reverse 0..node.bit_width() - 1 {
    angle = (angle + pi * F64((node >> depth) & 1)) / 2.0
  }

  Turn { re: F32(angle.cos()), im: F32(angle.sin()) }
}

fn leaf_twiddles_of(node: Size) -> LeafTwiddles {
  var upper = [[F32(0); 4]; 4]
  for slot in 0..4 {
    (own, child) = (turn_of(4 * node + slot), turn_of(2 * (4 * node + slot)))
    (upper[0][slot], upper[1][slot]) = (own.re, own.im)
    (upper[2][slot], upper[3][slot]) = (child.re, child.im)
  }

  var lower = Twiddles { own: waves.silent_wave(), child: waves.silent_wave() }
  for slot in 0..row_size {
    (own, child) = (turn_of(row_size * node + slot), turn_of(2 * (row_size * node + slot)))
    (lower.own.re[slot], lower.own.im[slot]) = (own.re, own.im)
    (lower.child.re[slot], lower.child.im[slot]) = (child.re, child.im)
  }

  LeafTwiddles { upper, lower }
}

pub fn Transform.leaves(self) -> Size { @bins / leaf_bins }

// Does some columns of the first pass, from the window at `start` in the input into its spectrum.
pub inline fn Transform.begin(
  self,
  input: Ring,
  start: Size,
  edit spectrum: [F32],
  first: Size,
  end: Size,
) {
  @begin_from(at => input.row(start + at), edit spectrum, first, end)
}

simd fn Transform.begin_from(
  self,
  row_at: fn(Size) -> Row,
  edit spectrum: [F32],
  first: Size,
  end: Size,
) {
  simd512.enable()
  match @radix {
    1 => @begin_parts<1>(row_at, edit spectrum, first, end)
    2 => @begin_parts<2>(row_at, edit spectrum, first, end)
    4 => @begin_parts<4>(row_at, edit spectrum, first, end)
    else => @begin_parts<8>(row_at, edit spectrum, first, end)
  }
}

inline fn Transform.begin_parts<n>(
  self,
  row_at: fn(Size) -> Row,
  edit spectrum: [F32],
  first: Size,
  end: Size,
) {
  stride = @part_leaves * leaf_bins
  turns = @turns_below<n>(1)
  for column in first..end {
    var parts = [waves.silent_wave(); n]
    for part in 0..n {
      at = row_size * column + part * stride
      parts[part] = Wave { re: row_at(at), im: row_at(@bins + at) }
    }

    split(edit parts, turns)
    for part in 0..n {
      waves.store_wave(edit spectrum, 2 * (row_size * column + part * stride), parts[part])
    }
  }
}

// Finishes the transform of one leaf.
pub inline fn Transform.split_leaf(self, edit spectrum: [F32], leaf: Size) {
  if leaf % 2 == 0 and @part_leaves > 1 { @split_above(edit spectrum, leaf) }

  at = leaf * leaf_size
  waves.store_leaf(edit spectrum, at, @split_within(leaf, waves.load_leaf(spectrum, at)))
}

// The whole transform of the window at `start` in the input, if it has only one leaf.
pub inline fn Transform.forward_single(self, input: Ring, start: Size) -> Leaf {
  var bins = waves.silent_leaf()
  for each in 0..4 {
    at = start + row_size * each
    bins[each] = Wave { re: input.row(at), im: input.row(at + leaf_bins) }
  }

  @split_within(0, bins)
}

// How many leaves a call has transformed so far, in either direction.
pub spec fn transformed() -> Int {
  Transform.split_within.calls.size + Transform.join_within.calls.size
}

// Goes down the last six depths of the tree, and flushes tiny numbers to zero.
inline fn Transform.split_within(self, leaf: Size, given: Leaf) -> Leaf {
  var bins = given
  split_twice(edit bins, @own_twiddles(leaf))
  bins = waves.dealt(bins)
  split_twice(edit bins, @leaf_twiddles[leaf].upper_twiddles())
  bins = waves.dealt(bins)
  split_twice(edit bins, @leaf_twiddles[leaf].lower)
  waves.flushed(bins)
}

// Splits each node that starts with this leaf. Going depth first keeps them in the cache.
simd fn Transform.split_above(self, edit spectrum: [F32], leaf: Size) {
  require leaf < @leaves(), 2 * @bins <= spectrum.size

  claim never panics

  simd512.enable()
  var span = @part_leaves
  while span > 1 {
    invariant span <= @part_leaves and (span <= 1 or span.is_power_of_two())

    if leaf & (span - 1) == 0 {
      proof whole_spans(@leaves(), span, leaf)
      match span {
        2 => @split_node<2>(edit spectrum, leaf, span)
        4 => @split_node<4>(edit spectrum, leaf, span)
        else => @split_node<8>(edit spectrum, leaf, span)
      }
    }

    span /= 8
  }
}

proof fn whole_spans(leaves: Size, span: Size, leaf: Size) {
  require leaves.is_power_of_two(), span.is_power_of_two(), 2 <= span <= leaves <= 1 << 16
  require leaf <= leaves, leaf & (span - 1) == 0

  claim span == 2 or span == 4 or span >= 8
  claim leaf == 0 or span <= leaf
  claim leaf == leaves or leaf + span <= leaves by bits
}

// Whether the `span` leaves from `first` on can be split into this many parts.
spec fn Transform.has_node(self, first: Int, span: Int, parts: Int) -> Bool {
  span.is_power_of_two() and 2 <= parts <= span and first + span <= @leaves()
}

inline fn Transform.node_of(self, first: Size, span: Size) -> Size {
  proved require @has_node(first, span, 2)

  claim result < @leaves()

  (@leaves() + first) >> span.trailing_zeros()
}

// Splits the node that has `span` leaves from `first` on into n parts.
inline fn Transform.split_node<n>(self, edit spectrum: [F32], first: Size, span: Size) {
  proved require @has_node(first, span, n), 2 * @bins <= spectrum.size

  claim never panics

  turns = @turns_below<n>(@node_of(first, span))
  stride = span / n * leaf_size
  edit node = spectrum[first * leaf_size..first * leaf_size + n * stride]
  for at in 0..stride by wave_size {
    var parts = [waves.silent_wave(); n]
    for part in 0..n { parts[part] = waves.load_wave(node, at + part * stride) }
    split(edit parts, turns)
    for part in 0..n { waves.store_wave(edit node, at + part * stride, parts[part]) }
  }
}

// Starts the inverse transform of one leaf, in the window that it will end in.
pub inline fn Transform.join_leaf(self, edit window: [F32], leaf: Size, spectrum: Leaf) {
  bins = @join_within(leaf, spectrum)
  for each in 0..4 {
    @store(edit window, leaf * leaf_bins + row_size * each, bins[each])
  }

  if leaf % 2 == 1 and @part_leaves > 1 { @join_above(edit window, leaf + 1) }
}

// The whole inverse, if it has only one leaf. It writes what `finish` would.
pub inline fn Transform.inverse_single(self, edit window: [F32], spectrum: Leaf) {
  bins = @join_within(0, spectrum)
  for each in 0..4 {
    waves.store_row(edit window, leaf_bins + row_size * each, bins[each].im)
  }
}

inline fn Transform.join_within(self, leaf: Size, spectrum: Leaf) -> Leaf {
  var bins = spectrum
  join_twice(edit bins, @leaf_twiddles[leaf].lower)
  bins = waves.collected(bins)
  join_twice(edit bins, @leaf_twiddles[leaf].upper_twiddles())
  bins = waves.collected(bins)
  join_twice(edit bins, @own_twiddles(leaf))
  bins
}

// Joins each node whose last leaf is the one before `end`.
simd fn Transform.join_above(self, edit window: [F32], end: Size) {
  require 0 < end <= @leaves(), 2 * @bins <= window.size

  claim never panics

  simd512.enable()
  for eights in reverse 0..(@part_leaves.trailing_zeros() + 2) / 3 {
    span = @part_leaves >> (3 * eights)
    prove 2 <= span <= @part_leaves and span.is_power_of_two()
    if end & (span - 1) != 0 { return }
    proof whole_spans(@leaves(), span, end)
    match span {
      2 => @join_node<2>(edit window, end - span, span)
      4 => @join_node<4>(edit window, end - span, span)
      else => @join_node<8>(edit window, end - span, span)
    }
  }
}

// Undoes `split_node`, in a window.
inline fn Transform.join_node<n>(self, edit window: [F32], first: Size, span: Size) {
  proved require @has_node(first, span, n), 2 * @bins <= window.size

  claim never panics

  turns = @turns_below<n>(@node_of(first, span))
  (start, stride) = (first * leaf_bins, span / n * leaf_bins)
  for column in 0..span / n * 4 {
    at = start + row_size * column
    var parts = [waves.silent_wave(); n]
    for part in 0..n { parts[part] = @load(window, at + part * stride) }
    join(edit parts, turns)
    for part in 0..n { @store(edit window, at + part * stride, parts[part]) }
  }
}

// Does some columns of the inverse's last pass. That only works out the window's second half, which
// is all that a convolution keeps, and leaves it multiplied by the number of bins.
pub simd fn Transform.finish(self, edit window: [F32], first: Size, end: Size) {
  simd512.enable()
  match @radix {
    1 => {}
    2 => @finish_parts<2>(edit window, first, end)
    4 => @finish_parts<4>(edit window, first, end)
    else => @finish_parts<8>(edit window, first, end)
  }
}

inline fn Transform.finish_parts<n>(self, edit window: [F32], first: Size, end: Size) {
  stride = @part_leaves * leaf_bins
  turns = @turns_below<n>(1)
  for column in first..end {
    var parts = [waves.silent_wave(); n]
    for part in 0..n {
      parts[part] = @load(window, row_size * column + part * stride)
    }

    join(edit parts, turns)
    for part in 0..n {
      waves.store_row(edit window, @bins + row_size * column + part * stride, parts[part].im)
    }
  }
}

inline fn Transform.load(self, window: [F32], at: Size) -> Wave {
  Wave { re: waves.load_row(window, at), im: waves.load_row(window, @bins + at) }
}

inline fn Transform.store(self, edit window: [F32], at: Size, wave: Wave) {
  waves.store_row(edit window, at, wave.re)
  waves.store_row(edit window, @bins + at, wave.im)
}

// The twiddles that split a node into n parts: its own, its first child's, and the first child's of
// each of its children.
inline fn Transform.turns_below<n>(self, node: Size) -> [Wave; 4] {
  var turns = [waves.silent_wave(); 4]
  if n >= 2 { turns[0] = @turn(node) }
  if n >= 4 { turns[1] = @turn(2 * node) }
  if n >= 8 {
    (turns[2], turns[3]) = (@turn(4 * node), @turn(4 * node + 2))
  }

  turns
}

inline fn Transform.turn(self, node: Size) -> Wave { Wave.of(@turns[node].re, @turns[node].im) }

inline fn Transform.own_twiddles(self, leaf: Size) -> Twiddles {
  node = @leaves() + leaf
  Twiddles { own: @turn(node), child: @turn(2 * node) }
}

inline fn LeafTwiddles.upper_twiddles(self) -> Twiddles {
  Twiddles {
    own: Wave { re: repeated(@upper[0]), im: repeated(@upper[1]) },
    child: Wave { re: repeated(@upper[2]), im: repeated(@upper[3]) },
  }
}

inline fn repeated(four: [F32; 4]) -> Row {
  var row = [F32(0); row_size]
  for slot in 0..row_size { row[slot] = four[slot % 4] }
  row
}

inline fn split_twice(edit bins: Leaf, twiddles: Twiddles) {
  split(edit bins, [twiddles.own, twiddles.child, twiddles.own, twiddles.own])
}

inline fn join_twice(edit bins: Leaf, twiddles: Twiddles) {
  join(edit bins, [twiddles.own, twiddles.child, twiddles.own, twiddles.own])
}

// Goes down as many depths of the tree as it takes to make n parts.
inline fn split<n>(edit parts: [Wave; n], turns: [Wave; 4]) {
  for depth in 0..3 {
    gap = n >> (depth + 1)
    for low in 0..n {
      if gap == 0 or low & gap != 0 { continue }
      twiddle = twiddle_of(turns, (n + low) / (2 * gap))
      (parts[low], parts[low + gap]) = waves.butterfly(parts[low], parts[low + gap], twiddle)
    }
  }
}

// Undoes `split`, apart from a factor of n.
inline fn join<n>(edit parts: [Wave; n], turns: [Wave; 4]) {
  for height in 0..3 {
    gap = 1 << height
    for low in 0..n {
      if gap >= n or low & gap != 0 { continue }
      twiddle = twiddle_of(turns, (n + low) / (2 * gap))
      (parts[low], parts[low + gap]) =
        waves.inverse_butterfly(parts[low], parts[low + gap], twiddle)
    }
  }
}

// The twiddle of a node from 1 to 7, counting from the one that `turns` were taken below.
inline fn twiddle_of(turns: [Wave; 4], node: Size) -> Wave {
  if node == 1 or node % 2 == 0 { turns[node / 2] } else { turns[node / 2].times_i() }
}

// The whole transform at once.
pub simd fn Transform.forward(self, window: [F32]) -> List<F32> {
  require window.size == 2 * @bins

  claim result.size == window.size
  claim never panics
  claim terminates

  simd512.enable()
  var spectrum = List.filled(window.size, F32(0))
  @begin_from(at => waves.load_row(window, at), edit spectrum, 0, columns_for(@bins))
  for leaf in 0..@leaves() { @split_leaf(edit spectrum, leaf) }
  spectrum
}
