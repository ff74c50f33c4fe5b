// The prices in which work is counted. A unit is about one complex multiply-add on numbers that
// have to be fetched, and the other prices are set by how long they take beside that.

import ./fft
import ./layout { Level }
import ./waves

// What one level can do in a hop. Its spectra have to fit in memory.
pub type Work = Int where 0 <= it <= 1 << 58

// Reading or writing one leaf of one partition. Multiplying two leaves is two of these. A small
// level is used so often that it stays in the cache.
pub fn leaf_move(level: Level) -> Int {
  if level.leaves() * level.partitions <= 128 { 8 } else { 30 }
}

// One leaf's part of a transform, apart from its columns.
pub fn leaf_transform(level: Level) -> Int { 44 + 4 * level.leaves().bit_width() }

// Whether a count covers all the leaves that a call has transformed or multiplied so far, in any
// levels, at the lowest of those prices. Multiplying one takes four waves and 4/3 of a move.
pub spec fn covers_calls(counted: Int) -> Bool {
  3 * 48 * fft.transformed() + 8 * waves.added() <= 3 * counted
}

// One column of a transform's outermost pass.
pub fn column(level: Level) -> Int { 16 * (fft.radix_for(level.bins) - 1) }

// Adding some samples of one level's sound to the others'.
pub fn delivery(samples: Size) -> Int { samples / 4 }

// Checking a sample on its way in, and writing its sound on the way out.
pub const sample = 2

// Working out a sample's gains during a change.
pub const crossfade = 1

// Working out a sample's share in a ring-out, and adding its place's sound to the others'.
pub const share = 1

// Updating one room's gain when a change starts.
pub const room_gain = 1

// The most that a level's steps from `first` up to `end` can cost. A voice that's a room moves two
// leaves for each partition, and one that's a blend moves four.
pub fn most_for_steps(level: Level, first: Size, end: Size, can_overlap: Bool) -> Int {
  claim result == steps_limit(level, first, end, can_overlap)

  (voices, moves) = if can_overlap { (2, 6) } else { (1, 2) }
  leaf = (1 + voices) * leaf_transform(level) + moves * level.partitions * leaf_move(level)
  (from, to) = (level.progress(first), level.progress(end))
  columns = to.begun - from.begun + voices * (to.finished - from.finished)
  columns * column(level) + (to.convolved - from.convolved) * leaf
}

// The same for the claims, stage by stage.
pub spec fn steps_limit(level: Level, first: Size, end: Size, can_overlap: Bool) -> Int {
  claim if first <= end { 0 <= result <= 1 << 58 }

  (from, to) = (level.progress(first), level.progress(end))
  (to.begun - from.begun) * column(level)
    + (to.convolved - from.convolved) * leaf_limit(level, can_overlap)
    + (if can_overlap { 2 } else { 1 }) * ((to.finished - from.finished) * column(level))
}

pub spec fn leaf_limit(level: Level, can_overlap: Bool) -> Int {
  claim 0 <= result and level.leaves() * result <= 1 << 57

  steady = 2 * leaf_transform(level) + 2 * level.partitions * leaf_move(level)
  if can_overlap {
    steady + leaf_transform(level) + 4 * level.partitions * leaf_move(level)
  } else {
    steady
  }
}
