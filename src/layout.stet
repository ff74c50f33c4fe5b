// How a response is cut into partitions.
//
// A partition costs the same for each sample played whatever its size, so they grow along the
// response, in levels. The first level's partitions are one block, so that its sound comes back in
// the same block. Time is also counted in periods, which are a whole number of blocks, and changes
// start only between them.
//
// A near level's partitions divide a period, and it's convolved in one go whenever it has a hop of
// new input. The far level's partitions are several periods. It's convolved a share at a time
// during the period after its input is complete, so it has to start a period further into the
// response.

import ./fft { Bins }
import ./waves { leaf_bins }

// A number of samples, up to the largest block.
pub type Span = Int where 1 <= it <= 1 << 20

// The size of a level's partitions, which is also how many samples go in and come out at a time.
pub type Hop = Int where 1 <= it <= 1 << 22

// Longer periods spread the work more evenly, but a cue has to wait for up to two of them.
const usual_period = 1024

// How many hops a level's partitions are fetched for at once.
pub const batch = 4

pub type Layout {
  pub readonly block: Span,
  pub readonly blocks_per_period: Span,
  pub readonly period: Span,
} where period == block * blocks_per_period

pub data Level {
  hop: Hop,
  bins: Bins,
  is_far: Bool,
  // Where in a response its first partition starts.
  start: Size,
  // How many partitions the longest room has here.
  partitions: Int where 1 <= it <= 1 << 48,
} where hop <= bins and partitions * bins <= 1 << 54

// A period has as many blocks as fit in `wanted_period`, and at least one.
pub fn Layout.new(block: Span, wanted_period: Span = usual_period) -> Layout {
  blocks_per_period = max(1, wanted_period / block)
  Layout { block, blocks_per_period, period: block * blocks_per_period }
}

// A level's transforms cost about as much as twenty partitions, so the hops are few and far apart.
fn Layout.hops(self) -> List<Hop> {
  var hops: List<Hop> = [@block], per_period = @blocks_per_period
  while per_period >= 4 {
    var factor = min(8, per_period)
    while per_period % factor != 0 {
      decreases per_period - factor

      factor += 1
    }

    per_period /= factor
    hops.push(@period / per_period)
  }

  // The largest transforms have to fit in one period, which is easier the more blocks it has.
  hops.push(@period * if @blocks_per_period >= 4 { 8 } else { 4 })
  hops
}

// Where the level with this hop starts in a response.
fn Layout.start_of(self, hop: Hop) -> Size {
  if hop == @block { 0 } else if hop <= @period { hop } else { hop + @period }
}

// The levels that a response of this size reaches. A longer one only adds to them.
pub fn Layout.levels(self, size: Size) -> List<Level> {
  hops = @hops()
  var levels = List<Level>()
  for index, hop in hops {
    start = @start_of(hop)
    if start >= size { break }

    end = if hops.get(index + 1) is some(next) { min(@start_of(next), size) } else { size }
    bins = max(leaf_bins, 1 << (hop - 1).bit_width())
    partitions = (end - start).ceil_div(hop)
    levels.push(Level { hop, bins, is_far: hop > @period, start, partitions })
  }

  levels
}

pub fn Level.leaves(self) -> Size { @bins / leaf_bins }

// A hop's work is a series of steps. They begin the input's transform for each of its columns, then
// convolve each leaf, and then finish the sound's transform for each column.
pub data Progress { begun: Size, convolved: Size, finished: Size }

pub fn Level.columns(self) -> Size { fft.columns_for(@bins) }

pub fn Level.steps(self) -> Size { 2 * @columns() + @leaves() }

// How far each stage has got after this many steps.
pub inline fn Level.progress(self, steps: Size) -> Progress {
  columns = @columns()
  Progress {
    begun: min(steps, columns),
    convolved: (steps - columns).clamp(0, @leaves()),
    finished: (steps - columns - @leaves()).clamp(0, columns),
  }
}

// A level that's only a few leaves in all is cheaper to fetch for every hop.
pub fn Level.is_batched(self) -> Bool {
  if @bins > leaf_bins { @partitions >= batch } else { @partitions > 16 }
}

// How many floats the spectra of all its partitions take.
pub fn Level.spectra_size(self) -> Size { @partitions * (2 * @bins) }

// How many samples are played between a cue and the start of its change, if the cue comes just
// before this block of a period. It waits for a period to start, and the far level then takes that
// period.
pub fn Layout.cue_delay(self, block: Size) -> Size {
  require block < @blocks_per_period

  if block == 0 { @period } else { 2 * @period - block * @block }
}

// A hop that starts within a whole number of hops also ends within them.
pub proof fn whole_hops(total: Int, hop: Int, offset: Int) {
  require 0 < hop, 0 <= offset < total, total % hop == 0, offset % hop == 0

  claim offset + hop <= total

  prove offset / hop < total / hop
}
