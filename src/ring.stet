// The latest samples of a performer's input, which every level takes its windows from.

import ./samples { silence }
import ./waves { Row, row_size }

pub type Ring {
  pub readonly size: Size,
  pub readonly block: Size,
  // The first row is repeated after the end, so that a row can start anywhere.
  samples: List<F32>,
  next: Size = 0,
  // The rows that start from `next` up to here have been forgotten, and are read as silence.
  forgotten_end: Size = 0,
}
  claim @samples.size == @size + 16 and 0 < @block and @next + @block <= @size

  // One NaN or infinity here would ruin a whole tail.
  claim every sample in @samples { sample.abs() <= 4_294_967_296.0 }

// It keeps at least `size` samples, and takes them in blocks of `block`.
pub fn Ring.new(size: Size, block: Size) -> Ring {
  require 0 < block <= size

  claim result.size >= size and result.block == block

  Ring { size: size.round_up(block), block, samples: silence(size.round_up(block) + row_size) }
}

pub inline fn Ring.push(edit self, block: [F32]) {
  require block.size == @block
  proved require every sample in block { sample.abs() <= 4_294_967_296.0 }

  claim every at, sample in block { identical(@pushed_after(old self, at), sample) }

  edit target = @samples[@next..@next + block.size]
  for at in 0..block.size { target[at] = block[at] }
  if @next < row_size { @samples.copy_items(0, @size, row_size) }
  @next = if @next + 2 * @block <= @size { @next + @block } else { 0 }
  if @next == 0 { @forgotten_end = 0 }
}

// Makes it silent, without the work of clearing it.
pub fn Ring.forget(edit self) {
  @next = 0

  // A row that starts any later wraps around to new samples, so it has to be read.
  @forgotten_end = max(@size - row_size, 0)
  @samples[@forgotten_end..].fill(0.0)
}

// A sample of the first block that has been pushed since it was `before`.
pub spec fn Ring.pushed_after(self, before: Ring, at: Int) -> F32 {
  @samples.get(before.next + at) else F32.nan()
}

// The position of the sample that came `count` samples ago.
pub inline fn Ring.back(self, count: Size) -> Size { @wrapped(@next + @size - count) }

// The row at a position, which may be up to a lap past the end.
pub inline fn Ring.row(self, position: Size) -> Row {
  at = @wrapped(position)
  if at < @forgotten_end and at >= @next { return [0.0; row_size] }
  waves.load_row(@samples, at)
}

inline fn Ring.wrapped(self, position: Size) -> Size {
  if position < @size { position } else { position - @size }
}
