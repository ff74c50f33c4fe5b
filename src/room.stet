// A response that has been cut into partitions and transformed, once for all the performers.

import ./arena
import ./fft { Transform }
import ./layout { Level }

// The spectra of a room's partitions in one level, end to end.
pub type Filter {
  pub readonly partitions: Size,
  // All the room's levels share a list, so that it's large enough to be aligned.
  shared_spectra: Frozen<List<F32>>,
  start: Size,
  end: Size,
} where start <= end <= shared_spectra.size

pub inline fn Filter.spectra(self) -> [F32] { @shared_spectra.value[@start..@end] }

pub type Room {
  // How many samples the response has.
  pub readonly size: Size,
  // One for each level that it reaches.
  filters: List<Filter>,
}

// Takes the levels that the response reaches, and a transform for each.
pub fn Room.new(response: [F32], levels: [Level], transforms: [Frozen<Transform>]) -> Room {
  claim result.size == response.size

  var spectra = List.filled(arena.skew + levels.sum(level => level.spectra_size()), F32(0))
  var starts: List<Size> = [arena.skew]
  for index, level in levels {
    (start, end) = (starts[index], starts[index] + level.spectra_size())
    transform_partitions(response, level, transforms[index].value, edit spectra[start..end])
    starts.push(end)
  }

  shared_spectra = Frozen.of(spectra)
  filters = List.filled_by(levels.size, index => Filter {
    partitions: levels[index].partitions,
    shared_spectra,
    start: starts[index],
    end: starts[index + 1],
  })

  Room { size: response.size, filters }
}

fn transform_partitions(response: [F32], level: Level, transform: Transform, edit spectra: [F32]) {
  width = 2 * level.bins
  var window = List.filled(width, F32(0))
  for partition in 0..level.partitions {
    part = response[level.start + partition * level.hop..].first_items(level.hop)
    window[..part.size].copy_from(part)
    window[part.size..level.hop].fill(0.0)
    transform.forward(window, edit spectra[partition * width..(partition + 1) * width])
  }
}

// It's empty if the room ends before this level.
pub fn Room.filter(self, level: Size) -> Filter {
  if level < @filters.size { return @filters[level] }
  Filter { partitions: 0, shared_spectra: Frozen.of([]), start: 0, end: 0 }
}
