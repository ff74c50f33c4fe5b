// One level of the response that an interrupted change leaves behind, which is a mix of rooms.
//
// Its first partitions are stored, so that its cost doesn't grow with the number of rooms. But few
// rooms reach the later partitions, which are most of the memory. Those are left to the rooms' own
// spectra, and only each room's gain is kept.

import ./fader { Fold, Gains }
import ./layout { Level, Width }
import ./samples { flushed, silence }
import ./waves { Leaf, leaf_size }

// A room that's longer than what's stored, by this many partitions.
pub data Strand { room: Size, partitions: Size, gain: F32 = 0.0 }

pub type Blend {
  // How many partitions are stored.
  pub readonly stored: Size,
  // How many floats each one's spectrum takes.
  pub readonly width: Width,
  pub readonly spectra: List<F32>,
  pub readonly strands: List<Strand>,
}
  claim @spectra.size == @stored * @width
  claim every strand in @strands { strand.partitions > 0 }

// How many passes over a spectrum it takes to fold a room into the blend and then play it.
pub spec fn Blend.passes(self) -> Int {
  3 * @stored + @strands.sum(strand => strand.partitions + 2)
}

// Takes the number of partitions that each room has in the level.
pub fn Blend.new(level: Level, partitions: [Size]) -> Blend {
  require partitions.all(count => count <= level.partitions)

  claim result.width == level.width() and result.stored <= level.partitions
  claim result.passes() <= 3 * level.partitions
  claim every strand in result.strands {
    strand.room < partitions.size and result.stored + strand.partitions == partitions[strand.room]
  }

  stored = stored_for(level.partitions, partitions)
  var strands = List<Strand>()
  for room, count in partitions {
    if count > stored { strands.push(Strand { room, partitions: count - stored }) }
  }

  Blend { stored, width: level.width(), spectra: silence(stored * level.width()), strands }
}

// The fewest partitions that can be stored for no more work than storing all of them. Folding and
// multiplying a stored partition takes three passes over a spectrum.
fn stored_for(longest: Size, partitions: [Size]) -> Size {
  claim result <= longest
  claim if partitions.all(count => count <= longest) {
    3 * result + partitions.sum(count => strand_passes(count, result)) <= 3 * longest
  }

  for stored in 0..longest {
    if partitions.sum(count => strand_passes(count, stored)) <= 3 * (longest - stored) {
      return stored
    }
  }

  longest
}

// A room with more partitions than are stored takes a pass for each of the rest, and two more to
// flush their sum and give it its gain.
fn strand_passes(count: Size, stored: Size) -> Int {
  if count > stored { count - stored + 2 } else { 0 }
}

// Folds a room into the strands. If `alone` is given, the blend first becomes just that room.
pub fn Blend.fold_strands(edit self, alone: Size?, fold: Fold) {
  claim @passes() == (old self).passes()

  for edit strand in @strands {
    before = if alone is some(room) { F64(Int(strand.room == room)) } else { F64(strand.gain) }
    added = if strand.room == fold.room { fold.gains.entering } else { 0.0 }
    strand.gain = flushed(F32(before * fold.gains.leaving + added))
  }
}

// Makes one leaf of each stored partition the same as a room's.
pub simd fn Blend.set_leaf(edit self, leaf: Size, filter: [F32]) {
  require (leaf + 1) * leaf_size <= @width

  for partition in 0..@stored {
    at = partition * @width + leaf * leaf_size
    waves.store_leaf(edit @spectra, at, leaf_or_silence(filter, at))
  }
}

// Folds a room into one leaf of each stored partition.
pub simd fn Blend.fold_leaf(edit self, leaf: Size, filter: [F32], gains: Gains) {
  require (leaf + 1) * leaf_size <= @width

  claim waves.added() <= 8 * @stored

  (leaving, entering) = (F32(gains.leaving), F32(gains.entering))
  for partition in 0..@stored {
    at = partition * @width + leaf * leaf_size
    var mixed = waves.silent_leaf()
    waves.add_scaled(edit mixed, waves.load_leaf(@spectra, at), leaving)
    waves.add_scaled(edit mixed, leaf_or_silence(filter, at), entering)
    waves.store_leaf(edit @spectra, at, waves.flushed(mixed))
  }
}

// A room may end before the blend does.
inline fn leaf_or_silence(filter: [F32], at: Size) -> Leaf {
  if at + leaf_size <= filter.size { waves.load_leaf(filter, at) } else { waves.silent_leaf() }
}
