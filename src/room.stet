// A response that has been cut into partitions and transformed, once for all the performers.

import ./arena
import ./fft { Transform }
import ./layout { Level }

// The spectra of a room's partitions in one level, end to end.
pub type Filter {
  pub readonly partitions: Size,
  // All the room's levels share a list, so that it's large enough to be aligned.
  shared_spectra: Frozen<List<F32>>,
  start: Size,
  end: Size,
} where start <= end <= shared_spectra.size

pub inline fn Filter.spectra(self) -> [F32] { @shared_spectra.value[@start..@end] }

pub type Room {
  // How many samples the response has.
  pub readonly size: Size,
  // One for each level that it reaches.
  filters: List<Filter>,
}

// Takes the levels that the response reaches, and a transform for each.
pub fn Room.new(response: [F32], levels: [Level], transforms: [Frozen<Transform>]) -> Room {
  claim result.is_made_of(response, levels, transforms)

  var spectra = List.filled(arena.skew, F32(0)), starts: List<Size> = [arena.skew]
  spectra.reserve(levels.sum(level => level.spectra_size()))
  for index, level in levels {
    invariant starts.size == index + 1
      and starts[index] == spectra.size
      and index <= transforms.size
    invariant every at in 0..index {
      starts[at] <= starts[at + 1] <= spectra.size
        and is_transformed(
          spectra[starts[at]..starts[at + 1]],
          response,
          levels[at],
          transforms[at].value,
        )
    }

    add_partitions(response, level, transforms[index].value, edit spectra)
    starts.push(spectra.size)
  }

  shared_spectra = Frozen.of(spectra)
  filters = List.filled_by(levels.size, index => Filter {
    partitions: levels[index].partitions,
    shared_spectra,
    start: starts[index],
    end: starts[index + 1],
  })

  Room { size: response.size, filters }
}

fn add_partitions(response: [F32], level: Level, transform: Transform, edit spectra: List<F32>) {
  require transform.bins == level.bins

  claim spectra.size >= (old spectra).size
    and identical(spectra[..(old spectra).size], (old spectra)[..])
  claim is_transformed(spectra[(old spectra).size..], response, level, transform)

  var window = List.filled(2 * level.bins, F32(0))
  for partition in 0..level.partitions {
    invariant identical(
      spectra[..],
      (old spectra)[..] + spectra_of(response, level, transform, partition),
    )
    invariant window.size == 2 * level.bins
      and every at in level.hop..window.size { identical(window[at], F32(0)) }

    part = response[level.start + partition * level.hop..].first_items(level.hop)
    window[..part.size].copy_from(part)
    window[part.size..level.hop].fill(0.0)
    spectra.append(transform.forward(window))
  }
}

// It's empty if the room ends before this level.
pub fn Room.filter(self, level: Size) -> Filter {
  claim @has_filter(level, result)

  if level < @filters.size { return @filters[level] }
  Filter { partitions: 0, shared_spectra: Frozen.of([]), start: 0, end: 0 }
}

// The rest of this file is for the claims.

// Whether it has the transform of each of the response's partitions, in order, and nothing else.
pub spec fn Room.is_made_of(
  self,
  response: [F32],
  levels: [Level],
  transforms: [Frozen<Transform>],
) -> Bool {
  @size == response.size
    and @filters.size == levels.size <= transforms.size
    and every index, filter in @filters {
      filter.partitions == levels[index].partitions
        and is_transformed(filter.spectra(), response, levels[index], transforms[index].value)
    }
}

pub spec fn Room.has_filter(self, level: Int, filter: Filter) -> Bool {
  if 0 <= level < @filters.size {
    identical(filter, @filters[level])
  } else {
    filter.partitions == 0
  }
}

spec fn is_transformed(
  spectra: [F32],
  response: [F32],
  level: Level,
  transform: Transform,
) -> Bool {
  transform.bins == level.bins
    and identical(spectra, spectra_of(response, level, transform, level.partitions))
}

// The spectra of a level's first `count` partitions.
spec fn spectra_of(response: [F32], level: Level, transform: Transform, count: Int) -> [F32] {
  if count <= 0 { return [] }
  window = padded(response, level.start + (count - 1) * level.hop, level.hop, 2 * transform.bins)
  spectra_of(response, level, transform, count - 1) + transform.forward(window)
}

// Up to `count` samples of a response from `start` on, and then silence.
spec fn padded(response: [F32], start: Int, count: Int, size: Size) -> [F32] {
  claim result.size == size

  range_list(0, size).map(at => if at < count and 0 <= start + at < response.size {
    response[start + at]
  } else {
    F32(0)
  })
}
