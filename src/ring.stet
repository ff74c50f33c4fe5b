// The latest samples of a performer's input, which every level takes its windows from.

import ./samples { silence }
import ./waves { Row }

pub type Ring {
  size: Size,
  // The first row is repeated after the end, so that a row can start anywhere.
  samples: List<F32>,
  next: Size = 0,
}

// It keeps at least `size` samples, and takes them in blocks of `block`.
pub fn Ring.new(size: Size, block: Size) -> Ring {
  Ring { size: size.round_up(block), samples: silence(size.round_up(block) + 16) }
}

pub inline fn Ring.push(edit self, block: [F32]) {
  edit slot = @samples[@next..@next + block.size]
  for at in 0..block.size { slot[at] = block[at] }
  if @next < 16 { @samples.copy_items(0, @size, 16) }
  @next = @wrapped(@next + block.size)
}

// The position of the sample that came `count` samples ago.
pub inline fn Ring.back(self, count: Size) -> Size { @wrapped(@next + @size - count) }

// The row at a position, which may be up to a lap past the end.
pub inline fn Ring.row(self, position: Size) -> Row { waves.load_row(@samples, @wrapped(position)) }

inline fn Ring.wrapped(self, position: Size) -> Size {
  if position < @size { position } else { position - @size }
}
