// The prices in which work is counted. A unit is about one complex multiply-add on numbers that
// have to be fetched, and the other prices are set by how long they take beside that.

import ./fft
import ./layout { Level }

// Reading or writing one leaf of one partition. Multiplying two leaves is two of these. A small
// level is used so often that it stays in the cache.
pub fn leaf_move(level: Level) -> Int {
  if level.leaves() * level.partitions <= 128 { 8 } else { 30 }
}

// One leaf's share of a transform, apart from its columns.
pub fn leaf_transform(level: Level) -> Int { 44 + 4 * level.leaves().bit_width() }

// One column of a transform's outermost pass.
pub fn column(level: Level) -> Int { 16 * (fft.radix_for(level.bins) - 1) }

// Adding some samples of one level's sound to the others'.
pub fn delivery(samples: Size) -> Int { samples / 4 }

// Checking a sample on its way in, and writing its sound on the way out.
pub const sample = 2

// Working out a sample's gains during a change.
pub const crossfade = 1

// Updating one room's gain when a change starts.
pub const room_gain = 1
