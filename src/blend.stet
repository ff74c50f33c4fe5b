// One level of the response that an interrupted change leaves behind, which is a mix of rooms.
//
// Its first partitions are stored, so that its cost doesn't grow with the number of rooms. But few
// rooms reach the later partitions, which are most of the memory. Those are left to the rooms' own
// spectra, and only each room's gain is kept.

import ./fader { Fold, Gains }
import ./layout { Level }
import ./samples { flushed, silence }
import ./waves { leaf_size }

// A room that's longer than what's stored.
pub data Strand { room: Size, gain: F32 = 0.0 }

pub type Blend {
  // How many partitions are stored.
  pub readonly stored: Size,
  // Their spectra, in the order of a room's.
  spectra: List<F32>,
  pub readonly strands: List<Strand>,
}

// Takes the number of partitions that each room has in the level.
pub fn Blend.new(level: Level, partitions: [Size]) -> Blend {
  stored = stored_for(level.partitions, partitions)
  var strands = List<Strand>()
  for room, count in partitions {
    if count > stored { strands.push(Strand { room }) }
  }

  Blend { stored, spectra: silence(stored * level.leaves() * leaf_size), strands }
}

// The fewest partitions that can be stored for no more work than storing all of them. Folding and
// multiplying a stored partition moves three spectra, and a strand's partition moves one.
fn stored_for(longest: Size, partitions: [Size]) -> Size {
  var stored = 0
  while partitions.sum(count => max(count - stored, 0)) > 3 * (longest - stored) { stored += 1 }
  stored
}

// One leaf of each stored partition.
pub inline fn Blend.leaves(self, leaf: Size) -> [F32] {
  @spectra[leaf * @stored * leaf_size..(leaf + 1) * @stored * leaf_size]
}

// Folds a room into the strands. If `alone` is given, the blend first becomes just that room.
pub fn Blend.fold_strands(edit self, alone: Size?, fold: Fold) {
  for edit strand in @strands {
    before = if alone is some(room) { F64(Int(strand.room == room)) } else { F64(strand.gain) }
    added = if strand.room == fold.room { fold.gains.entering } else { 0.0 }
    strand.gain = flushed(F32(before * fold.gains.leaving + added))
  }
}

// Makes one leaf of each stored partition the same as a room's.
pub fn Blend.set_leaves(edit self, leaf: Size, room: [F32]) {
  edit leaves = @spectra[leaf * @stored * leaf_size..(leaf + 1) * @stored * leaf_size]
  shared = min(room.size, leaves.size)
  leaves[..shared].copy_from(room[..shared])
  leaves[shared..].fill(0.0)
}

// Folds a room into one leaf of each stored partition.
pub simd fn Blend.fold_leaves(edit self, leaf: Size, room: [F32], gains: Gains) {
  edit leaves = @spectra[leaf * @stored * leaf_size..(leaf + 1) * @stored * leaf_size]
  shared = min(room.size, leaves.size)
  (leaving, entering) = (F32(gains.leaving), F32(gains.entering))
  for at in 0..shared {
    leaves[at] = flushed(leaving * leaves[at] + entering * room[at])
  }

  for at in shared..leaves.size { leaves[at] = flushed(leaving * leaves[at]) }
}
