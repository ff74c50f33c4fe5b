// A ring with a spectrum of the input for each partition of a level. All the rooms share it, so any
// of them can join in with its whole tail already ringing.
//
// A filter here is the spectra of some partitions, end to end. A hop's sound is the sum of each
// partition times the input that's as many hops old.

import ./layout { Level, batch }
import ./samples { silence }
import ./waves { Leaf, leaf_size }

pub type History {
  // How many floats a spectrum takes.
  width: Size,
  is_far: Bool,
  spectra: List<F32>,
  // Where the newest spectrum starts. Older ones follow it.
  newest: Size = 0,
}

pub fn History.new(level: Level) -> History {
  History { width: 2 * level.bins, is_far: level.is_far, spectra: silence(level.spectra_size()) }
}

// Makes the oldest spectrum the newest, ready to be replaced.
pub inline fn History.turn(edit self) {
  @newest = (if @newest == 0 { @spectra.size } else { @newest }) - @width
}

pub inline fn History.latest(edit self) -> edit [F32] { @spectra[@newest..@newest + @width] }

inline fn History.wrapped(self, at: Int) -> Int {
  if at < @spectra.size { at } else { at - @spectra.size }
}

// Adds one leaf of a filter's sound to `start`, leaving out its first `skipped` partitions.
pub inline fn History.product(self, filter: [F32], skipped: Size, leaf: Size, start: Leaf) -> Leaf {
  var sum = start, at = skipped * @width + leaf * leaf_size
  while at < filter.size {
    heard = waves.load_leaf(@spectra, @wrapped(@newest + at))
    waves.add_product(edit sum, heard, waves.load_leaf(filter, at))
    at += @width
  }

  sum
}

// Returns one leaf of a filter's sound. Fetching its partitions takes far longer than multiplying
// them, so this also writes to `ahead` what the input so far adds to each of the next three hops.
pub inline fn History.batch_product(self, filter: [F32], leaf: Size, edit ahead: [F32]) -> Leaf {
  var sound = waves.silent_leaf()
  for wave in 0..4 {
    // A hop that's further ahead multiplies each partition by input that's newer by as much.
    var sums = [waves.silent_wave(); batch], heard = [waves.silent_wave(); batch]
    var at = leaf * leaf_size + 32 * wave
    while at < filter.size {
      heard = [waves.load_wave(@spectra, @wrapped(@newest + at)), heard[0], heard[1], heard[2]]
      partition = waves.load_wave(filter, at)
      if @is_far {
        // These are too many streams for the processor to follow by itself.
        for line in 0..2 {
          @spectra.prefetch(@wrapped(@newest + at) + 64 + 16 * line)
          filter.prefetch(at + 64 + 16 * line)
        }
      }

      for hop in 0..batch { sums[hop] = sums[hop].plus_product(heard[hop], partition) }
      at += @width
    }

    sound[wave] = sums[0]
    for hop in 1..batch {
      waves.store_wave(edit ahead, (hop - 1) * leaf_size + 32 * wave, sums[hop])
    }
  }

  sound
}
