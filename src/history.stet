// A ring with a spectrum of the input for each partition of a level. All the rooms use it, so any
// of them can join in with its whole tail already ringing.
//
// A filter here is the spectra of some partitions, end to end. A hop's sound is the sum of each
// partition times the input that's as many hops old.

import ./arena { Arena }
import ./layout { Level, Width, batch }
import ./waves { Leaf, leaf_size, row_size, wave_size }

// How many floats ahead the far level asks for its spectra. A batch reads one wave of each
// partition in a pass, and asks for the pass after next, so that a short pass still leaves time
// for it to arrive. Anything from one wave to eight timed about the same.
const batch_prefetch_distance = 2 * wave_size

// A resumed product reads a whole leaf at once, so it asks for the leaf that comes next.
const resumed_prefetch_distance = leaf_size

pub type History {
  // How many floats a spectrum takes.
  pub readonly width: Width,
  is_far: Bool,
  // Where the spectra are in the performer's memory.
  at: Size,
  pub readonly size: Size,
  // Where the newest spectrum starts among them. Older ones follow it.
  newest: Size = 0,
  // How many floats from there on are remembered. Older ones are read as silence.
  remembered: Size,
}
  claim @newest + @width <= @size and @remembered <= @size

// Whether it's inside this much memory. The spectra are followed by a leaf that stays silent.
pub spec fn History.fits(self, memory_size: Int) -> Bool { @at + @size + leaf_size <= memory_size }

// Whether one leaf of a filter's sound can be worked out.
spec fn History.can_multiply(self, memory: [F32], filter: [F32], leaf: Size) -> Bool {
  @fits(memory.size) and filter.size <= @size and (leaf + 1) * leaf_size <= @width
}

// How many partitions start within this many floats of a filter.
pub spec fn History.partitions_in(self, floats: Int) -> Int {
  claim 0 <= result and (result - 1) * @width < max(floats, 0) <= result * @width

  max(floats, 0).ceil_div(@width)
}

pub fn History.new(level: Level, edit arena: Arena) -> History {
  size = level.spectra_size()
  at = arena.reserve(size + leaf_size)
  History { width: level.width(), is_far: level.is_far, at, size, remembered: size }
}

// Makes it silent, without the work of clearing it.
pub fn History.forget(edit self) { @remembered = 0 }

// Whether it has had no input since it forgot.
pub inline fn History.is_empty(self) -> Bool { @remembered == 0 }

// Makes the oldest spectrum the newest, ready to be replaced.
pub inline fn History.turn(edit self) {
  @newest = (if @newest < @width { @size } else { @newest }) - @width
  @remembered = min(@remembered + @width, @size)
}

pub inline fn History.newest_at(self) -> Size { @at + @newest }

// Where the input is that's multiplied by this place in a filter.
inline fn History.heard_at(self, place: Int) -> Int {
  @at + if @newest + place < @size { @newest + place } else { @newest + place - @size }
}

// The same, or where the silent leaf is if that input has been forgotten.
inline fn History.remembered_at(self, place: Int) -> Int {
  if place < @remembered { @heard_at(place) } else { @at + @size }
}

// Adds one leaf of a filter's sound to `start`, leaving out its first `skipped` floats.
pub inline fn History.product(
  self,
  memory: [F32],
  filter: [F32],
  skipped: Size,
  leaf: Size,
  start: Leaf,
) -> Leaf {
  proved require @can_multiply(memory, filter, leaf)

  claim never panics
  claim waves.added() <= 4 * @partitions_in(filter.size - skipped)

  spec var done = 0
  end = min(filter.size, @remembered)
  var sum = start, at = skipped + leaf * leaf_size
  while at + leaf_size <= end {
    invariant waves.added() == 4 * done and at >= skipped + done * @width

    spec done += 1
    heard = waves.load_leaf(memory, @heard_at(at))
    waves.add_product(edit sum, heard, waves.load_leaf(filter, at))
    at += @width
  }

  sum
}

// Returns one leaf of a filter's sound. Fetching its partitions takes far longer than multiplying
// them, so this also writes at `ahead_at` what the input so far adds to each of the next three
// hops.
pub inline fn History.batch_product(
  self,
  edit memory: [F32],
  filter: [F32],
  leaf: Size,
  ahead_at: Size,
) -> Leaf {
  proved require @can_multiply(memory, filter, leaf), ahead_at + (batch - 1) * @width <= memory.size

  claim waves.added() <= 4 * @partitions_in(filter.size)

  var sound = waves.silent_leaf()
  for wave in 0..4 {
    invariant waves.added() <= wave * @partitions_in(filter.size)

    spec earlier = waves.added()

    // A hop that's further ahead multiplies each partition by input that's newer by as much.
    var sums = [waves.silent_wave(); batch], heard = [waves.silent_wave(); batch]
    var at = leaf * leaf_size + wave_size * wave
    while at + wave_size <= filter.size {
      invariant at >= (waves.added() - earlier) * @width
      invariant waves.added() - earlier <= @partitions_in(filter.size)

      heard = [waves.load_wave(memory, @remembered_at(at)), heard[0], heard[1], heard[2]]
      partition = waves.load_wave(filter, at)
      if @is_far {
        // These are too many streams for the processor to follow by itself.
        for line in 0..wave_size / row_size {
          memory.prefetch(@heard_at(at) + batch_prefetch_distance + row_size * line)
          filter.prefetch(at + batch_prefetch_distance + row_size * line)
        }
      }

      waves.add_products(edit sums, heard, partition)
      at += @width
    }

    sound[wave] = sums[0]
    for hop in 1..batch {
      waves.store_wave(
        edit memory,
        ahead_at + (hop - 1) * @width + leaf * leaf_size + wave_size * wave,
        sums[hop],
      )
    }
  }

  sound
}

// Returns one leaf of a filter's sound, some hops after its `batch_product`.
pub inline fn History.resumed_product(
  self,
  memory: [F32],
  filter: [F32],
  leaf: Size,
  ahead_at: Size,
  hops: Size,
) -> Leaf {
  proved require @can_multiply(memory, filter, leaf), ahead_at + (batch - 1) * @width <= memory.size
  proved require 0 < hops < batch, batch * @width <= filter.size

  claim waves.added() <= 4 * hops

  at = ahead_at + (hops - 1) * @width + leaf * leaf_size
  if @is_far {
    for line in 0..leaf_size / row_size {
      memory.prefetch(at + resumed_prefetch_distance + row_size * line)
      filter.prefetch(leaf * leaf_size + resumed_prefetch_distance + row_size * line)
    }
  }

  @product(memory, filter[..hops * @width], 0, leaf, waves.load_leaf(memory, at))
}
