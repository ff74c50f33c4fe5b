// A response that has been cut into partitions and transformed, once for all the performers.

import ./arena
import ./fft { Transform }
import ./layout { Level }

pub type Room {
  // How many samples the response has.
  pub readonly size: Size,
  // How many partitions it has in each level that it reaches.
  partitions: List<Size>,
  // Each partition's spectrum, end to end.
  spectra: List<F32>,
}

// Takes the levels that the response reaches, and a transform for each.
pub fn Room.new(response: [F32], levels: [Level], transforms: [Frozen<Transform>]) -> Room {
  var spectra = List.filled(arena.skew + levels.sum(level => level.spectra_size()), F32(0))
  for index, level in levels {
    width = 2 * level.bins
    var window = List.filled(width, F32(0))
    for partition in 0..level.partitions {
      part = response[level.start + partition * level.hop..].first_items(level.hop)
      window[..part.size].copy_from(part)
      window[part.size..level.hop].fill(0.0)
      at = level.spectra_at + partition * width
      transforms[index].forward(window, edit spectra[at..at + width])
    }
  }

  Room { size: response.size, partitions: levels.map(level => level.partitions), spectra }
}

pub fn Room.partitions_in(self, level: Size) -> Size {
  if level < @partitions.size { @partitions[level] } else { 0 }
}

// The spectra of the room's partitions in a level, where it has this many.
pub inline fn Room.filter(self, level: Level, partitions: Size) -> [F32] {
  from self

  if partitions == 0 { return [] }
  @spectra[level.spectra_at..level.spectra_at + partitions * 2 * level.bins]
}
