// Convolves a stream with one level of each room's response, by overlap-save. The work for one hop
// is `plan`, then `run` for all of its steps in order, and then `deliver`. A caller may spread
// those calls over several blocks. Each returns the work that it did.
//
// A hop that's partly played can be planned again without new input, which is how a room joins in
// without waiting for the next one.

import cpu/simd512
import ./arena { Arena }
import ./blend { Blend }
import ./fader { Fold, Scene }
import ./fft { Transform }
import ./history { History }
import ./layout { Level, batch }
import ./ring { Ring }
import ./room { Filter }
import ./waves { Leaf, leaf_size }
import ./work { Work }

// What a voice is convolved with. The blend is what's left behind by an interrupted change.
type Source = room(Size) | blend

// One of the two convolutions.
type Voice {
  source: Source = :blend,
  // Whether it's in use, and its source reaches this level.
  is_heard: Bool = false,
  // Whether it's being worked out now.
  is_due: Bool = false,
  // How many hops it has had this source for before this one, up to a batch.
  age: Size = 0,
  // Where its window is. The hop's sound ends up at the end of that. If the level is batched, the
  // window is followed by a spectrum for each of the hops that a batch works ahead on.
  at: Size,
}

// A voice that has just entered a room, and has its window at `at`.
inline fn Voice.in_room(room: Size, filters: [Filter], at: Size) -> Voice {
  require room < filters.size

  Voice { source: :room(room), is_heard: filters[room].partitions > 0, at }
}

const entering = 0
const leaving = 1

// Says to fold a room into the blend, which first becomes the room `alone` if there is one.
data Refold { alone: Size?, fold: Fold }

pub type Convolver {
  pub readonly level: Level,
  pub readonly transform: Frozen<Transform>,
  // One for each room.
  pub readonly filters: List<Filter>,
  history: History,
  // Counts the hops of a batch.
  beat: Int where 0 <= it < batch = 0,
  // Where the window of new input starts, if the hop has one to transform.
  pub readonly input_at: Size? = none,
  blend: Blend,
  refold: Refold? = none,
  voices: [Voice; 2],
  // How much of the performer's memory it needs, counting from the start.
  pub readonly memory_size: Size,
  // How many steps have been done since the latest plan. Only the claims read it.
  steps_done: Size = 0,
}
  claim @transform.bins == @level.bins and @history.width == @level.width()
  claim @history.size == @level.spectra_size() and @history.fits(@memory_size)
  claim every filter in @filters { suits(filter, @level) }
  claim @blend.width == @level.width() and @blend.stored <= @level.partitions
  claim @blend.passes() <= 3 * @level.partitions
  claim every strand in @blend.strands {
    strand.room < @filters.size
      and @blend.stored + strand.partitions == @filters[strand.room].partitions
  }

  claim if @refold is not none {
    @voices[leaving].is_due and @voices[leaving].source is :blend
  }
  claim if @refold is some(refold) {
    refold.fold.room < @filters.size and if refold.alone is some(room) { room < @filters.size }
  }

  claim every voice in @voices {
    voice.at + voice_size(@level) <= @memory_size
      and if voice.source is :room(room) { room < @filters.size }
  }

  claim @voices[entering].source is :room(room)
    and room < @filters.size
    and @voices[entering].is_heard == (@filters[room].partitions > 0)
  claim @filters.size > 1 or not (@voices[leaving].is_heard or @voices[leaving].is_due)

fn suits(filter: Filter, level: Level) -> Bool {
  filter.partitions <= level.partitions
    and filter.spectra().size == filter.partitions * level.width()
}

fn voice_size(level: Level) -> Size {
  level.width() * if level.is_batched() { batch } else { 1 }
}

pub fn Convolver.rooms(self) -> Size { @filters.size }

// Whether this is the room that's steady, or being entered.
pub spec fn Convolver.is_in(self, room: Int) -> Bool {
  @voices[entering].source is :room(entered) and entered == room
}

pub spec fn Convolver.has_rooms_of(self, other: Convolver) -> Bool {
  identical(@filters, other.filters) and identical(@transform, other.transform)
}

// Takes each room's filter for the level, and starts in `room`.
pub fn Convolver.new(
  level: Level,
  take transform: Frozen<Transform>,
  take filters: List<Filter>,
  room: Size,
  edit arena: Arena,
) -> Convolver {
  require transform.bins == level.bins, room < filters.size
  require filters.all(filter => suits(filter, level))

  claim result.level == level and result.rooms() == filters.size and not result.is_busy()
  claim identical(result.filters, old filters) and identical(result.transform, old transform)
  claim result.is_in(room)
  claim (old arena).size <= result.memory_size == arena.size

  history = History.new(level, edit arena)
  blend = Blend.new(level, filters.map(filter => filter.partitions))
  at = arena.reserve(voice_size(level))
  steady = Voice.in_room(room, filters, at)

  // One room alone never uses the second voice.
  unused = Voice { at: if filters.size > 1 { arena.reserve(voice_size(level)) } else { at } }
  Convolver {
    level,
    transform,
    filters,
    history,
    blend,
    voices: [steady, unused],
    memory_size: arena.size,
  }
}

// Forgets all of its input and any work that's planned, and is then steady in `room`.
pub fn Convolver.restart(edit self, room: Size) {
  proved require room < @rooms()

  claim @is_in(room) and not @is_busy() and @input_at is none

  @history.forget()
  @input_at = none
  @refold = none
  @voices[entering] = Voice.in_room(room, @filters, @voices[entering].at)
  @voices[leaving] = Voice { at: @voices[leaving].at }
}

// Settles what has to be worked out for a scene. `input_at` is where a new hop's window starts, and
// `fold` is the scene's, if it hasn't been planned for yet.
pub inline fn Convolver.plan(edit self, scene: Scene, fold: Fold?, input_at: Size?) {
  proved require scene.is_among(@rooms()), fold is none or identical(fold, scene.fold)
  proved require @is_finished(), fold is not none or @is_in(scene.room)

  claim @input_at == input_at and @has_done(0) and @is_in(scene.room)

  @steps_done = 0
  is_new = input_at is not none
  @input_at = input_at
  @refold = none
  if is_new {
    if not @history.is_empty() {
      for voice in 0..2 { @voices[voice].age = min(@voices[voice].age, batch - 1) + 1 }
    }

    @history.turn()
    @beat = (@beat + 1) % batch
  }

  if fold is some(given) { @start_change(given, scene.room) }
  if scene.change is none { @voices[leaving].is_heard = false }
  @voices[entering].is_due = @voices[entering].is_heard and (is_new or fold is not none)
  @voices[leaving].is_due = @voices[leaving].is_heard and (is_new or @refold is not none)
}

fn Convolver.start_change(edit self, fold: Fold, room: Size) {
  require @rooms() > 1, fold.room < @rooms(), room < @rooms()
  proved require @refold is none

  if fold.gains.leaving == 0.0 {
    // A steady room is left behind as it is, with all that has been worked out for it.
    (@voices[entering], @voices[leaving]) = (@voices[leaving], @voices[entering])
  } else {
    alone: Size? = if @voices[leaving].source is :room(left) { left } else { none }
    @blend.fold_strands(alone, fold)
    @refold = Refold { alone, fold }
    @voices[leaving] = Voice {
      source: :blend,
      is_heard: true,
      is_due: true,
      at: @voices[leaving].at,
    }
  }

  @voices[entering] = Voice.in_room(room, @filters, @voices[entering].at)
}

// Whether the latest plan has any work in it.
pub inline fn Convolver.is_busy(self) -> Bool {
  @input_at is not none or @voices[entering].is_due or @voices[leaving].is_due
}

// Whether the latest plan has got just this far, unless there's nothing to do for it.
pub spec fn Convolver.has_done(self, steps: Int) -> Bool { not @is_busy() or @steps_done == steps }

pub spec fn Convolver.is_finished(self) -> Bool { @has_done(@level.steps()) }

// Whether the planned window is inside this input.
pub spec fn Convolver.can_hear(self, input: Ring) -> Bool {
  2 * @level.bins <= input.size and if @input_at is some(at) { at < input.size }
}

// Does the hop's steps from `first` up to `end`.
pub fn Convolver.run(edit self, edit memory: [F32], input: Ring, first: Size, end: Size) -> Work {
  proved require @memory_size <= memory.size, @can_hear(input), first <= end, @has_done(first)

  claim @has_done(end)
  claim 0 <= result <= work.steps_limit(@level, first, end, @rooms() > 1)
  claim @has_paid(result)
  claim never panics

  @steps_done = end
  (from, to) = (@level.progress(first), @level.progress(end))
  var done = @begin(edit memory, input, from.begun, to.begun)
  done += @convolve(edit memory, from.convolved, to.convolved)
  done + @finish(edit memory, from.finished, to.finished)
}

// Does all of a hop's steps.
pub inline fn Convolver.run_all(edit self, edit memory: [F32], input: Ring) -> Work {
  proved require @memory_size <= memory.size, @can_hear(input), @has_done(0)

  claim @is_finished()
  claim 0 <= result <= work.steps_limit(@level, 0, @level.steps(), @rooms() > 1)
  claim @has_paid(result)
  claim never panics

  if @level.leaves() > 1 { return @run(edit memory, input, 0, @level.steps()) }
  @steps_done = @level.steps()
  @run_single(edit memory, input)
}

// A transform of one leaf never leaves the registers.
inline fn Convolver.run_single(edit self, edit memory: [F32], input: Ring) -> Work {
  proved require @memory_size <= memory.size, @can_hear(input), @level.leaves() == 1

  claim 0 <= result <= work.leaf_limit(@level, @rooms() > 1)
  claim @has_paid(result)

  if @input_at is some(at) {
    waves.store_leaf(edit memory, @history.newest_at(), @transform.forward_single(input, at))
  }

  if @refold is some(refold) { @fold(refold, 0) }
  for voice in @voices {
    if not voice.is_due { continue }
    sound = @sound_of(edit memory, voice, 0)
    @transform.inverse_single(edit memory[voice.at..], sound)
  }

  @leaf_work()
}

// Whether this much work covers the leaves that a call has transformed so far, and the waves that
// it has multiplied.
pub spec fn Convolver.has_paid(self, counted: Int) -> Bool {
  @price(fft.transformed(), waves.added()) <= 3 * counted
}

// This is in thirds of a unit. Three passes over a leaf's four waves take one fetch of the input,
// and so cost four moves.
pub spec fn Convolver.price(self, transforms: Int, added: Int) -> Int {
  3 * transforms * work.leaf_transform(@level) + added * work.leaf_move(@level)
}

spec fn Convolver.leaf_transforms(self) -> Int {
  Int(@input_at is not none) + Int(@voices[entering].is_due) + Int(@voices[leaving].is_due)
}

// The most waves that are multiplied for one leaf.
spec fn Convolver.leaf_waves(self) -> Int {
  (if @refold is none { 0 } else { 8 * @blend.stored })
    + (if @voices[entering].is_due { @voice_waves(@voices[entering]) } else { 0 })
    + (if @voices[leaving].is_due { @voice_waves(@voices[leaving]) } else { 0 })
}

spec fn Convolver.voice_waves(self, voice: Voice) -> Int {
  match voice.source {
    :room(room) => 4 * (if room < @filters.size { @filters[room].partitions } else { 0 })
    :blend => 4 * @blend.passes() - 8 * @blend.stored
  }
}

// A leaf is priced as if it started a batch, and a blend as if it were all stored and being folded.
// So the count doesn't depend on where in a batch the hop is.
inline fn Convolver.leaf_work(self) -> Work {
  claim 0 <= result <= work.leaf_limit(@level, @rooms() > 1)
  claim @price(@leaf_transforms(), @leaf_waves()) <= 3 * result

  hearing = if @input_at is none { 0 } else { work.leaf_transform(@level) }
  hearing + @voice_work(@voices[entering]) + @voice_work(@voices[leaving])
}

inline fn Convolver.voice_work(self, voice: Voice) -> Int {
  if not voice.is_due { return 0 }
  moves = match voice.source {
    :room(room) => 2 * @filters[room].partitions
    :blend => 4 * @level.partitions
  }

  moves * work.leaf_move(@level) + work.leaf_transform(@level)
}

inline fn Convolver.begin(self, edit memory: [F32], input: Ring, first: Size, end: Size) -> Int {
  proved require @memory_size <= memory.size, @can_hear(input), first <= end <= @level.columns()

  claim 0 <= result <= (end - first) * work.column(@level)

  input_at = @input_at else return 0
  @transform.begin(input, input_at, edit memory[@history.newest_at()..], first, end)
  (end - first) * work.column(@level)
}

// Each leaf goes from the input's transform to the voices' inverses while it's in the cache.
simd fn Convolver.convolve(edit self, edit memory: [F32], first: Size, end: Size) -> Int {
  proved require @memory_size <= memory.size, first <= end <= @level.leaves()

  claim 0 <= result <= (end - first) * work.leaf_limit(@level, @rooms() > 1)
  claim @has_paid(result)
  claim never panics

  simd512.enable()
  for leaf in first..end {
    invariant @has_paid((leaf - first) * @leaf_work())

    @convolve_leaf(edit memory, leaf)
  }

  (end - first) * @leaf_work()
}

inline fn Convolver.convolve_leaf(edit self, edit memory: [F32], leaf: Size) {
  proved require @memory_size <= memory.size, leaf < @level.leaves()

  claim @leaf_work() == (old self).leaf_work()
  claim if succeeds { fft.transformed() <= (old self).leaf_transforms() }
  claim if succeeds { waves.added() <= (old self).leaf_waves() }
  claim never panics

  if @input_at is not none {
    @transform.split_leaf(edit memory[@history.newest_at()..], leaf)
  }

  prove @blend.passes() >= 3 * @blend.stored
  prove @voice_waves(@voices[entering]) >= 0 and @voice_waves(@voices[leaving]) >= 0
  if @refold is some(refold) { @fold(refold, leaf) }
  for voice in @voices {
    if not voice.is_due { continue }
    sound = @sound_of(edit memory, voice, leaf)
    @transform.join_leaf(edit memory[voice.at..], leaf, sound)
  }
}

// One leaf of the spectrum of a voice's sound.
inline fn Convolver.sound_of(self, edit memory: [F32], voice: Voice, leaf: Size) -> Leaf {
  proved require @memory_size <= memory.size, leaf < @level.leaves(), @voices.has(voice)

  claim waves.added() <= @voice_waves(voice)

  :room(room) = voice.source else return @blend_sound(memory, leaf)
  filter = @filters[room].spectra()
  if @filters[room].partitions >= batch and @level.is_batched() {
    // Each quarter of the leaves starts its batches in a different hop, which evens out the work.
    hops = (@beat + ((batch * leaf) >> @level.leaves().trailing_zeros())) % batch
    ahead_at = voice.at + @level.width()
    if hops == 0 {
      return @history.batch_product(edit memory, filter, leaf, ahead_at)
    }

    if hops <= voice.age {
      return @history.resumed_product(memory, filter, leaf, ahead_at, hops)
    }
  }

  @history.product(memory, filter, 0, leaf, waves.silent_leaf())
}

inline fn Convolver.blend_sound(self, memory: [F32], leaf: Size) -> Leaf {
  proved require @memory_size <= memory.size, leaf < @level.leaves()

  claim waves.added() <= 4 * @blend.passes() - 8 * @blend.stored

  var sum = @history.product(memory, @blend.spectra, 0, leaf, waves.silent_leaf())
  for index, strand in @blend.strands {
    invariant waves.added()
      <= 4 * @blend.stored + 4 * @blend.strands[..index].sum(each => each.partitions + 2)

    if strand.gain == 0.0 { continue }
    filter = @filters[strand.room].spectra()
    prove filter.size - @blend.spectra.size == strand.partitions * @history.width
    prove @history.partitions_in(filter.size - @blend.spectra.size) == strand.partitions
    part = @history.product(memory, filter, @blend.spectra.size, leaf, waves.silent_leaf())
    waves.add_scaled(edit sum, waves.flushed(part), strand.gain)
  }

  sum
}

fn Convolver.fold(edit self, refold: Refold, leaf: Size) {
  proved require identical(@refold, refold), leaf < @level.leaves()

  claim waves.added() <= 8 * @blend.stored

  if refold.alone is some(room) { @blend.set_leaf(leaf, @filters[room].spectra()) }
  @blend.fold_leaf(leaf, @filters[refold.fold.room].spectra(), refold.fold.gains)
}

inline fn Convolver.finish(self, edit memory: [F32], first: Size, end: Size) -> Int {
  proved require @memory_size <= memory.size, first <= end <= @level.columns()

  claim 0 <= result <= (if @rooms() > 1 { 2 } else { 1 }) * ((end - first) * work.column(@level))

  for voice in @voices {
    if voice.is_due { @transform.finish(edit memory[voice.at..], first, end) }
  }

  (Int(@voices[entering].is_due) + Int(@voices[leaving].is_due))
    * ((end - first) * work.column(@level))
}

// Adds each voice's sound, from `offset` samples into the hop.
pub inline fn Convolver.deliver(
  self,
  memory: [F32],
  offset: Size,
  edit new_sound: [F32],
  edit old_sound: [F32],
) -> Work {
  proved require @memory_size <= memory.size, @is_finished()
  require offset + new_sound.size <= @level.hop, old_sound.size == new_sound.size

  claim 0 <= result <= (if @rooms() > 1 { 2 } else { 1 }) * work.delivery(new_sound.size)
  claim never panics

  // The voices' windows still have the sound from before a restart.
  if @history.is_empty() { return 0 }

  @voices[entering].deliver(memory, @level, offset, edit new_sound)
    + @voices[leaving].deliver(memory, @level, offset, edit old_sound)
}

inline fn Voice.deliver(self, memory: [F32], level: Level, offset: Size, edit sound: [F32]) -> Int {
  if not @is_heard { return 0 }
  start = @at + 2 * level.bins - level.hop + offset
  (own, scale) = (memory[start..start + sound.size], 1.0 / F32(level.bins))
  for at in 0..sound.size { sound[at] = own[at].mul_add(scale, sound[at]) }
  work.delivery(sound.size)
}
