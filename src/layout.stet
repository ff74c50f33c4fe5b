// How a response is cut into partitions.
//
// The head of a response is cut into partitions of one block, so that its sound comes back in the
// same block. The tail is cut into partitions of one period, which is a whole number of blocks. A
// period's input is gathered, convolved a share at a time during the next period, and played in the
// one after. So the head has to cover the first two periods.

import ./convolver { Hop }

// Longer periods make a tail cheaper, but a cue has to wait for up to two of them.
const usual_period = 1024

pub type Layout {
  pub readonly block: Hop,
  pub readonly blocks_per_period: Hop,
  pub readonly period: Hop,
} where period == block * blocks_per_period

// A period has as many blocks as fit in `wanted_period`, and at least one.
pub fn Layout.new(block: Hop, wanted_period: Hop = usual_period) -> Layout {
  blocks_per_period = max(1, wanted_period / block)
  Layout { block, blocks_per_period, period: block * blocks_per_period }
}

// How many samples of a response belong to its head.
pub fn Layout.head_size(self, response_size: Size) -> Size { min(response_size, 2 * @period) }

// The range of the tail's partitions that are convolved in one block of a period.
pub fn Layout.share(self, partitions: Size, block: Size) -> (Size, Size) {
  require block < @blocks_per_period

  most = partitions.ceil_div(@blocks_per_period)
  first = min(block * most, partitions)
  (first, min(first + most, partitions))
}

// How many samples are played between a cue and the start of its change, if the cue comes just
// before this block of a period. It waits for a period to start, and its tail then takes that
// period.
pub fn Layout.cue_delay(self, block: Size) -> Size {
  require block < @blocks_per_period

  if block == 0 { @period } else { 2 * @period - block * @block }
}
