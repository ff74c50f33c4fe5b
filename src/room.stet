// A response that has been cut into partitions and transformed, once for all the performers.

import ./fft { Transform }
import ./layout { Level }
import ./waves { leaf_size }

pub type Room {
  // How many samples the response has.
  pub readonly size: Size,
  // How many partitions it has in each level that it reaches.
  partitions: List<Size>,
  // A level has the first leaf of each of its partitions, then the second of each, and so on.
  // That's the order in which they're multiplied.
  spectra: List<F32>,
}

// Takes the levels that the response reaches, and a transform for each.
pub fn Room.new(response: [F32], levels: [Level], transforms: [Frozen<Transform>]) -> Room {
  var spectra = List.filled(levels.sum(level => level.spectra_size()), F32(0))
  for index, level in levels {
    var window = List.filled(2 * level.bins, F32(0)), spectrum = List.filled(2 * level.bins, F32(0))
    for partition in 0..level.partitions {
      part = response[level.start + partition * level.hop..].first_items(level.hop)
      window[..part.size].copy_from(part)
      window[part.size..level.hop].fill(0.0)
      transforms[index].forward(window, edit spectrum)
      for leaf in 0..level.leaves() {
        at = level.spectra_at + (leaf * level.partitions + partition) * leaf_size
        spectra[at..at + leaf_size].copy_from(spectrum[leaf * leaf_size..(leaf + 1) * leaf_size])
      }
    }
  }

  Room { size: response.size, partitions: levels.map(level => level.partitions), spectra }
}

pub fn Room.partitions_in(self, level: Size) -> Size {
  if level < @partitions.size { @partitions[level] } else { 0 }
}

// One leaf of each of the room's partitions in a level.
pub inline fn Room.leaves_of(self, level: Level, partitions: Size, leaf: Size) -> [F32] {
  from self

  if partitions == 0 { return [] }
  at = level.spectra_at + leaf * partitions * leaf_size
  @spectra[at..at + partitions * leaf_size]
}
