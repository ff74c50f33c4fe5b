// Lays buffers out in one list, so that their rows line up with the processor's cache lines. A row
// that straddles two lines takes twice as long to fetch.
//
// Stet can't ask for an alignment. But glibc starts a large block 16 bytes into a page, so skipping
// 48 bytes usually gets one. With any other allocator, this only affects speed.

import ./samples { silence }
import ./waves { row_size }

// Where the first buffer starts.
pub const skew = 12

pub type Arena { pub readonly size: Size = skew }

pub fn Arena.new() -> Arena { Arena {} }

// Returns where a buffer of this size will start.
pub fn Arena.reserve(edit self, size: Size) -> Size {
  at = @size
  @size += size.round_up(row_size)
  at
}

// The list that has all the buffers, filled with silence.
pub fn Arena.allocate(self) -> List<F32> { silence(@size) }
