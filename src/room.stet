// A response that has been cut into partitions and transformed, once, as it was loaded.
//
// A transform keeps sums of products, apart from a factor of its number of bins. So two rooms'
// correlation is worked out from their spectra, and their samples needn't be kept as well.

import math
import ./arena
import ./fft { Transform }
import ./layout { Level }
import ./samples { flushed }

// A change between rooms with this correlation takes noise up to 6 dB below the quieter one.
const least_correlation = -0.75

// The transform flushes tiny numbers to zero. Above this norm, that's lost in its rounding.
const faint_norm = 1e-6

// The spectra of a room's partitions in one level, each followed by the level's gap.
pub type Filter {
  pub readonly partitions: Size,
  bins: Size,
  // One list has the spectra of all the room's levels, so that it's large enough to be aligned.
  storage: Frozen<List<F32>>,
  start: Size,
  end: Size,
} where start <= end <= storage.size

pub inline fn Filter.spectra(self) -> [F32] { @storage.value[@start..@end] }

// The sum of the products of two rooms' samples in one level.
simd fn Filter.product(self, other: Filter) -> F64 {
  (ours, theirs) = (@spectra(), other.spectra())
  size = min(ours.size, theirs.size)

  // A longer sum in single precision could overflow, or drift.
  var sum = 0.0
  for start in 0..size by 1024 {
    end = min(start + 1024, size)
    sum += F64(math.dot(ours[start..end], theirs[start..end]))
  }

  sum / F64(@bins)
}

// A response's filters, one for each level that it reaches. It's all that a performer needs of a
// room.
pub type FilterBank { filters: List<Filter> }
  claim every filter in @filters { identical(filter.storage, @filters[0].storage) }

// It's empty if the response ends before this level.
pub fn FilterBank.filter(self, level: Size) -> Filter {
  claim @has_filter(level, result)

  if level < @filters.size { return @filters[level] }
  Filter { partitions: 0, bins: 0, storage: Frozen.of([]), start: 0, end: 0 }
}

// A copy that has memory of its own, which a plain copy would share.
pub fn FilterBank.unshared(self) -> FilterBank {
  claim identical(result, self)

  @with_values(copy @values())
}

// The filters of the response times `gain`, flushed as a transform's spectra are.
fn FilterBank.scaled(self, gain: F64) -> FilterBank {
  claim result.is_scaled(self, gain)

  @with_values(@values().map(value => flushed(F32(F64(value) * gain))))
}

// All that's in the filters' storage.
fn FilterBank.values(self) -> [F32] {
  if @filters.is_empty() { [] } else { @filters[0].storage.value }
}

// The same filters, with these values in a storage of their own.
fn FilterBank.with_values(self, take values: List<F32>) -> FilterBank {
  require values.size == @values().size

  storage = Frozen.of(values)
  FilterBank { filters: @filters.map(filter => Filter { ..filter, storage }) }
}

// The sum of the products of two responses' samples.
fn FilterBank.product(self, other: FilterBank) -> F64 {
  var sum = 0.0

  // The shorter one is silent in any later levels.
  for level in 0..min(@filters.size, other.filters.size) {
    sum += @filters[level].product(other.filters[level])
  }

  sum
}

// A trim is worked into filters of its own, so that playing costs no more.
type Trim { factor: F32, bank: FilterBank }

// What a room is compared and trimmed by, which is its response as it was loaded, divided by
// `scale`.
type Master {
  bank: FilterBank,
  scale: F64,
  // The square root of the sum of the squares of those divided samples.
  norm: F64,
}

// It's usually just the filters that were loaded. But a faint room's have lost too much, so it gets
// those of a louder copy.
fn Master.new(
  response: [F32],
  loaded: FilterBank,
  levels: [Level],
  transforms: [Frozen<Transform>],
) -> Master {
  norm = math.sum_of(response, sample => F64(sample) * F64(sample)).sqrt()
  if not 0.0 < norm < faint_norm { return Master { bank: loaded, scale: 1.0, norm } }

  louder = response.map(sample => F32(F64(sample) / norm))
  Master { bank: FilterBank.new(louder, levels, transforms), scale: norm, norm: 1.0 }
}

fn Master.correlation(self, other: Master) -> F64 {
  if @norm == 0.0 or other.norm == 0.0 { return 0.0 }

  @bank.product(other.bank) / (@norm * other.norm)
}

pub type Room {
  // How many samples the response has.
  pub readonly size: Size,
  loaded: FilterBank,
  master: Master,
  // It has none while its factor is 1.
  trim: Frozen<Trim>? = none,
}
  // Only a faint room has a master that differs from what was loaded.
  claim 0.0 < @master.scale < 1e-6 or (@master.scale == 1.0 and identical(@master.bank, @loaded))

// Takes the levels that the response reaches, and a transform for each.
pub fn Room.new(response: [F32], levels: [Level], transforms: [Frozen<Transform>]) -> Room {
  claim result.is_made_of(response, levels, transforms)

  loaded = FilterBank.new(response, levels, transforms)
  Room { size: response.size, loaded, master: Master.new(response, loaded, levels, transforms) }
}

fn FilterBank.new(response: [F32], levels: [Level], transforms: [Frozen<Transform>]) -> FilterBank {
  claim are_made_of(result.filters, response, levels, transforms)

  var spectra = List.filled(arena.skew, F32(0)), starts: List<Size> = [arena.skew]
  spectra.reserve(levels.sum(level => level.spectra_size()))
  for index, level in levels {
    invariant starts.size == index + 1
      and starts[index] == spectra.size
      and index <= transforms.size
    invariant every at in 0..index {
      starts[at] <= starts[at + 1] <= spectra.size
        and is_transformed(
          spectra[starts[at]..starts[at + 1]],
          response,
          levels[at],
          transforms[at].value,
        )
    }

    add_partitions(response, level, transforms[index].value, edit spectra)
    starts.push(spectra.size)
  }

  storage = Frozen.of(spectra)
  filters = List.filled_by(levels.size, index => Filter {
    partitions: levels[index].partitions,
    bins: levels[index].bins,
    storage,
    start: starts[index],
    end: starts[index + 1],
  })

  FilterBank { filters }
}

fn add_partitions(response: [F32], level: Level, transform: Transform, edit spectra: List<F32>) {
  require transform.bins == level.bins

  claim spectra.size >= (old spectra).size
    and identical(spectra[..(old spectra).size], (old spectra)[..])
  claim is_transformed(spectra[(old spectra).size..], response, level, transform)

  var window = List.filled(2 * level.bins, F32(0))
  for partition in 0..level.partitions {
    invariant identical(
      spectra[..],
      (old spectra)[..] + spectra_of(response, level, transform, partition),
    )
    invariant window.size == 2 * level.bins
      and every at in level.hop..window.size { identical(window[at], F32(0)) }

    part = response[level.start + partition * level.hop..].first_items(level.hop)
    window[..part.size].copy_from(part)
    window[part.size..level.hop].fill(0.0)
    spectra.append(transform.forward(window))
    spectra.append(List.filled(level.gap(), F32(0)))
  }
}

pub fn Room.factor(self) -> F32 {
  if @trim is some(trim) { trim.factor } else { 1.0 }
}

// What a performer who starts now gets.
pub fn Room.played(self) -> read FilterBank {
  if @trim is some(trim) { trim.bank } else { @loaded }
}

// The room with this trim in place of its last one. It leaves that one's filters as they are, for
// any performers who share them.
pub fn Room.trimmed(self, factor: F32) -> Room {
  claim result.is_trim_of(self, factor)

  if factor == 1.0 { return Room { ..self, trim: none } }

  bank = @master.bank.scaled(F64(factor) * @master.scale)
  Room { ..self, trim: Frozen.of(Trim { factor, bank }) }
}

// Whether a change between the two would drop out. They have to be cut by the same layout.
pub fn Room.cancels(self, other: Room) -> Bool {
  claim result == (@correlation(other) < -0.75)

  @correlation(other) < least_correlation
}

// Only the trims' signs matter. So this goes by the rooms as they were loaded, and a trim's
// rounding can't take them over the limit.
fn Room.correlation(self, other: Room) -> F64 {
  if @factor() == 0.0 or other.factor() == 0.0 { return 0.0 }

  loaded = @master.correlation(other.master)
  if (@factor() < 0.0) == (other.factor() < 0.0) { loaded } else { -loaded }
}

// The rest of this file is for the claims.

// Whether it has the transform of each of the response's partitions, in order, and nothing else. It
// has no trim, and those are what's played.
pub spec fn Room.is_made_of(
  self,
  response: [F32],
  levels: [Level],
  transforms: [Frozen<Transform>],
) -> Bool {
  @size == response.size
    and are_made_of(@loaded.filters, response, levels, transforms)
    and @trim is none
    and identical(@played(), @loaded)
}

// Whether it keeps all that the other was loaded with, and plays that times the factor, whatever
// trim the other had. With a factor of 1, it's just the room that was loaded.
pub spec fn Room.is_trim_of(self, other: Room, factor: F32) -> Bool {
  identical(self, Room { ..other, trim: @trim })
    and identical(@factor(), factor)
    and if factor == 1.0 {
      @trim is none and identical(@played(), other.loaded)
    } else {
      @played().is_scaled(other.master.bank, F64(factor) * other.master.scale)
    }
}

// Whether it has the other's partitions, with each number times the gain, or 0 if that's too faint.
spec fn FilterBank.is_scaled(self, other: FilterBank, gain: F64) -> Bool {
  @filters.size == other.filters.size and every level, filter in @filters {
    filter.partitions == other.filters[level].partitions
      and filter.spectra().size == other.filters[level].spectra().size
      and every at, value in other.filters[level].spectra() {
        is_product(filter.spectra()[at], value, gain)
      }
  }
}

spec fn is_product(kept: F32, value: F32, gain: F64) -> Bool {
  product = F32(F64(value) * gain)
  if product.abs() < 1e-15 { kept == 0.0 } else { identical(kept, product) }
}

spec fn are_made_of(
  filters: [Filter],
  response: [F32],
  levels: [Level],
  transforms: [Frozen<Transform>],
) -> Bool {
  filters.size == levels.size <= transforms.size and every index, filter in filters {
    filter.partitions == levels[index].partitions
      and is_transformed(filter.spectra(), response, levels[index], transforms[index].value)
  }
}

pub spec fn FilterBank.has_filter(self, level: Int, filter: Filter) -> Bool {
  if 0 <= level < @filters.size {
    identical(filter, @filters[level])
  } else {
    filter.partitions == 0
  }
}

spec fn is_transformed(
  spectra: [F32],
  response: [F32],
  level: Level,
  transform: Transform,
) -> Bool {
  transform.bins == level.bins
    and identical(spectra, spectra_of(response, level, transform, level.partitions))
}

// The spectra of a level's first `count` partitions.
spec fn spectra_of(response: [F32], level: Level, transform: Transform, count: Int) -> [F32] {
  if count <= 0 { return [] }
  window = padded(response, level.start + (count - 1) * level.hop, level.hop, 2 * transform.bins)
  spectra_of(response, level, transform, count - 1)
    + transform.forward(window)
    + List.filled(level.gap(), F32(0))
}

// Up to `count` samples of a response from `start` on, and then silence.
spec fn padded(response: [F32], start: Int, count: Int, size: Size) -> [F32] {
  claim result.size == size

  range_list(0, size).map(at => if at < count and 0 <= start + at < response.size {
    response[start + at]
  } else {
    F32(0)
  })
}
