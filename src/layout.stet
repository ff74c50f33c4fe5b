// How a response is cut into partitions.
//
// A partition costs the same for each sample played whatever its size, so they grow along the
// response, in levels. The first level's partitions are one block, so that its sound comes back in
// the same block. Time is also counted in periods, which are a whole number of blocks, and changes
// start only between them.
//
// A near level's partitions divide a period, and it's convolved in one go whenever it has a hop of
// new input. The far level's partitions are several periods. It's convolved a part at a time
// during the period after its input is complete, so it has to start a period further into the
// response.

import ./fft { Bins }
import ./waves { leaf_bins, leaf_size, wave_size }

// A number of samples, up to the largest block.
pub type Span = Int where 1 <= it <= 1 << 20

// The size of a level's partitions, which is also how many samples go in and come out at a time.
pub type Hop = Int where 1 <= it <= 1 << 22

// How many floats it is from one of a level's spectra to the next.
pub type Width = Int where leaf_size <= it <= (1 << 23) + wave_size

// How many samples a response has. No list can hold more.
pub type ResponseSize = Int where 0 <= it <= 1 << 48

// Longer periods spread the work more evenly, but a cue has to wait for up to two of them.
const usual_period = 1024

// How many hops a level's partitions are fetched for at once.
pub const batch = 4

pub type Layout {
  pub readonly block: Span,
  pub readonly blocks_per_period: Span,
  pub readonly period: Span,
} where period == block * blocks_per_period and (blocks_per_period == 1 or period <= usual_period)

pub data Level {
  hop: Hop,
  bins: Bins,
  is_far: Bool,
  // Where in a response its first partition starts.
  start: Size,
  // How many partitions the longest room has here.
  partitions: Int where 1 <= it <= 1 << 48,
} where hop <= bins and partitions * bins <= 1 << 54

// A period has as many blocks as fit in `wanted_period`, and at least one.
pub fn Layout.new(block: Span, wanted_period: Span = usual_period) -> Layout {
  require wanted_period <= usual_period

  blocks_per_period = max(1, wanted_period / block)
  Layout { block, blocks_per_period, period: block * blocks_per_period }
}

// A level's transforms cost about as much as twenty partitions, so the hops are few and far apart.
fn Layout.hops(self) -> List<Hop> {
  claim never panics
  claim terminates
  claim result.size >= 2 and result[0] == @block
  claim every at in 0..result.size - 1 { @period % result[at] == 0 and result[at] % @block == 0 }
  claim every at in 1..result.size {
    result[at - 1] < result[at] and result[at] % result[at - 1] == 0
  }

  claim result[result.size - 1] == 4 * @period or result[result.size - 1] == 8 * @period
  claim every hop in result { hop <= max(8192, 4 * @block) }

  var hops: List<Hop> = [@block], per_period = @blocks_per_period
  while per_period >= 4 {
    invariant hops[hops.size - 1] * per_period == @period
    decreases per_period

    var factor = min(8, per_period)
    while per_period % factor != 0 {
      invariant 4 <= factor <= per_period
      decreases per_period - factor

      factor += 1
    }

    hop = hops[hops.size - 1]

    // The factor divides what's left of the period, so the next hop divides the period too.
    proof next_hop(@block, hop, factor, per_period)
    per_period /= factor
    hops.push(hop * factor)
  }

  // The largest transforms have to fit in one period, which is easier the more blocks it has.
  hops.push(@period * if @blocks_per_period >= 4 { 8 } else { 4 })
  hops
}

// A hop that grows by such a factor is still whole blocks, and still divides the period.
proof fn next_hop(block: Int, hop: Int, factor: Int, per_period: Int) {
  require 0 < block, 0 < hop, hop % block == 0, 1 < factor <= per_period, per_period % factor == 0

  claim hop * factor * (per_period / factor) == hop * per_period
  claim hop < hop * factor <= hop * per_period and 1 <= per_period / factor < per_period
  claim hop * per_period % (hop * factor) == 0 and hop * factor % hop == 0
  claim hop * factor % block == 0
}

// Where the level with this hop starts in a response.
fn Layout.start_of(self, hop: Hop) -> Size {
  if hop == @block { 0 } else if hop <= @period { hop } else { hop + @period }
}

// The levels that a response of this size reaches. A longer one only adds to them.
pub fn Layout.levels(self, size: ResponseSize) -> List<Level> {
  claim @covers(result, size)
  claim result.size <= @hops().size and every index, level in result { level.hop == @hops()[index] }
  claim every level in result { level.start == @start_of(level.hop) and level.start < size }
  claim result.size == @hops().size or @start_of(@hops()[result.size]) >= size

  // Rounding noise can outlast a tail for as long as its input is still in a level's window.
  claim every level in result { 2 * level.bins <= max(16_384, 16 * @block) }

  hops = @hops()
  var levels = List<Level>()
  for index, hop in hops {
    invariant levels.size == index and every at, level in levels { level.hop == hops[at] }
    invariant every at, level in levels {
      @is_in_time(level, at) and level.start < size and level.end() - level.hop < size
    }

    invariant every at in 0..min(index, hops.size - 1) { not levels[at].is_far }
    invariant if index == 0 {
      true
    } else if index == hops.size or @start_of(hops[index]) >= size {
      levels[index - 1].end() >= size
    } else {
      levels[index - 1].end() == @start_of(hops[index])
    }

    start = @start_of(hop)
    if start >= size { break }

    end = if hops.get(index + 1) is some(next) { min(@start_of(next), size) } else { size }
    prove if index + 1 < hops.size {
      start < @start_of(hops[index + 1]) and (@start_of(hops[index + 1]) - start) % hop == 0
    }

    levels.push(@level(hop, start, end))
  }

  levels
}

// A room's levels are cut just as the longest room's are, so one convolver can play either.
pub proof fn levels_agree(layout: Layout, shorter: ResponseSize, longer: ResponseSize) {
  require shorter <= longer

  claim layout.levels(shorter).size <= layout.levels(longer).size
  claim every index, level in layout.levels(shorter) {
    level.hop == layout.levels(longer)[index].hop
      and level.start == layout.levels(longer)[index].start
  }
}

// The level that has enough partitions of `hop` samples to go from `start` to `end`.
fn Layout.level(self, hop: Hop, start: Size, end: ResponseSize) -> Level {
  require start < end

  claim result.hop == hop and result.start == start and result.is_far == (hop > @period)
  claim result.end() - hop < end <= result.end()
  claim if (end - start) % hop == 0 { result.end() == end }
  claim result.bins <= if hop <= 8192 { 8192 } else { 2 * hop }

  bins = max(leaf_bins, 1 << (hop - 1).bit_width())
  Level { hop, bins, is_far: hop > @period, start, partitions: (end - start).ceil_div(hop) }
}

// Where in a response its last partition ends.
pub spec fn Level.end(self) -> Int { @start + @partitions * @hop }

// Whether each sample of a response is in exactly one partition, which is played on time, and no
// partition is past the response's end.
pub spec fn Layout.covers(self, levels: [Level], size: Int) -> Bool {
  (if levels.size == 0 { size == 0 } else { levels[levels.size - 1].end() >= size })
    and (every at in 1..levels.size {
      levels[at].start == levels[at - 1].end() and not levels[at - 1].is_far
    })
    and (every at, level in levels { @is_in_time(level, at) and level.end() - level.hop < size })
}

// Whether a level starts as far into the response as its sound is delayed. The first has no delay,
// another near one waits for a hop of input, and the far one then takes a period more.
pub spec fn Layout.is_in_time(self, level: Level, index: Int) -> Bool {
  if level.is_far {
    index > 0
      and level.hop > @period
      and level.hop % @period == 0
      and level.start == level.hop + @period
  } else if index == 0 {
    level.hop == @block and @period % level.hop == 0 and level.start == 0
  } else {
    level.hop % @block == 0 and @period % level.hop == 0 and level.start == level.hop
  }
}

pub fn Level.leaves(self) -> Size { @bins / leaf_bins }

// A hop's work is a series of steps. They begin the input's transform for each of its columns, then
// convolve each leaf, and then finish the sound's transform for each column.
pub data Progress { begun: Size, convolved: Size, finished: Size }

pub fn Level.columns(self) -> Size { fft.columns_for(@bins) }

pub fn Level.steps(self) -> Size { 2 * @columns() + @leaves() }

// How far each stage has got after this many steps.
pub inline fn Level.progress(self, steps: Size) -> Progress {
  columns = @columns()
  Progress {
    begun: min(steps, columns),
    convolved: (steps - columns).clamp(0, @leaves()),
    finished: (steps - columns - @leaves()).clamp(0, columns),
  }
}

// A level that's only a few leaves in all is cheaper to fetch for every hop.
pub fn Level.is_batched(self) -> Bool {
  if @bins > leaf_bins { @partitions >= batch } else { @partitions > 16 }
}

// How many zeros follow each of its spectra. The far level reads a wave from each of many in turn,
// and if they were a power of two apart, they would compete for the same few lines of a cache.
pub fn Level.gap(self) -> Size {
  if @is_far { wave_size } else { 0 }
}

// How many floats a spectrum takes, with its gap.
pub fn Level.width(self) -> Width { 2 * @bins + @gap() }

// How many floats the spectra of all its partitions take.
pub fn Level.spectra_size(self) -> Size { @partitions * @width() }

// How many samples are played between a cue and the start of its change, if the cue comes after
// this many blocks of a period. It waits for a period to start, and the far level then takes that
// period.
pub fn Layout.cue_delay(self, played: Size) -> Size {
  require played <= @blocks_per_period

  2 * @period - played * @block
}

// A hop that starts within a whole number of hops also ends within them.
pub proof fn whole_hops(total: Int, hop: Int, offset: Int) {
  require 0 < hop, 0 <= offset < total, total % hop == 0, offset % hop == 0

  claim offset + hop <= total
}
