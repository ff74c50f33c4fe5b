// Convolves a stream with one level of each room's response, by overlap-save. The work for one hop
// is `plan`, then `run` for all of its steps in order, and then `deliver`. A caller may spread
// those calls over several blocks. Each returns the work that it did.
//
// A hop that's partly played can be planned again without new input, which is how a room joins in
// without waiting for the next one.

import cpu/simd512
import ./arena { Arena }
import ./blend { Blend }
import ./fader { Fold, Scene }
import ./fft { Transform }
import ./history { History }
import ./layout { Level, batch }
import ./ring { Ring }
import ./room { Room }
import ./waves { Leaf, leaf_size }
import ./work

// What a voice is convolved with. The blend is what's left behind by an interrupted change.
type Source = room(Size) | blend

// One of the two convolutions.
type Voice {
  source: Source = :blend,
  // How many partitions the source has here. With none, the window isn't used.
  partitions: Size = 0,
  // Whether it's being worked out now.
  is_due: Bool = false,
  // How many hops it has had this source for before this one, up to a batch.
  age: Size = 0,
  // Where its window is. The hop's sound ends up at the end of that.
  window_at: Size = 0,
  // Where it keeps what a batch works out for the hops after it, which is a spectrum for each.
  ahead_at: Size = 0,
}

const entering = 0
const leaving = 1

// Says to fold a room into the blend, which first becomes the room `alone` if there is one.
data Refold { alone: Size?, fold: Fold }

pub type Convolver {
  pub readonly level: Level,
  index: Size,
  transform: Frozen<Transform>,
  history: History,
  // Counts the hops of a batch.
  beat: Size = 0,
  // How far into its hop the latest stretch of sound starts.
  offset: Size,
  // Where the window of new input starts, if the hop has one to transform.
  input_at: Size? = none,
  blend: Blend,
  refold: Refold? = none,
  voices: [Voice; 2],
}

// Starts in `room`. `index` is the level's place among the levels, and `stretch` is how far it will
// advance at a time.
pub fn Convolver.new(
  level: Level,
  index: Size,
  take transform: Frozen<Transform>,
  rooms: [Frozen<Room>],
  room: Size,
  stretch: Size,
  edit arena: Arena,
) -> Convolver {
  var steady = Voice.new(level, edit arena)
  steady.start(:room(room), rooms[room].partitions_in(index))
  Convolver {
    level,
    index,
    transform,
    history: History.new(level, edit arena),
    offset: level.hop - stretch,
    blend: Blend.new(level, rooms.map(each => each.partitions_in(index))),
    voices: [steady, if rooms.size > 1 { Voice.new(level, edit arena) } else { Voice {} }],
  }
}

fn Voice.new(level: Level, edit arena: Arena) -> Voice {
  hops_ahead = if level.is_batched() { batch - 1 } else { 0 }
  Voice {
    window_at: arena.reserve(2 * level.bins),
    ahead_at: arena.reserve(hops_ahead * 2 * level.bins),
  }
}

// Moves on to the next stretch of sound, and returns whether that starts a new hop.
pub inline fn Convolver.advance(edit self, stretch: Size) -> Bool {
  @offset = if @offset + stretch == @level.hop { 0 } else { @offset + stretch }
  @offset == 0
}

// Settles what has to be worked out for a scene. `input_at` is where a new hop's window starts, and
// `fold` is the scene's, if it hasn't been planned for yet.
pub inline fn Convolver.plan(
  edit self,
  scene: Scene,
  fold: Fold?,
  input_at: Size?,
  rooms: [Frozen<Room>],
) {
  is_new = input_at is not none
  @input_at = input_at
  @refold = none
  if is_new {
    @history.turn()
    @beat = (@beat + 1) % batch
    for edit voice in @voices { voice.age = min(voice.age + 1, batch) }
  }

  if fold is some(given) { @start_change(given, scene.room, rooms) }
  if scene.change is none { @voices[leaving].partitions = 0 }
  @voices[entering].is_due = @voices[entering].partitions > 0 and (is_new or fold is not none)
  @voices[leaving].is_due = @voices[leaving].partitions > 0 and (is_new or @refold is not none)
}

fn Convolver.start_change(edit self, fold: Fold, room: Size, rooms: [Frozen<Room>]) {
  if fold.gains.leaving == 0.0 {
    // A steady room is left behind as it is, with all that has been worked out for it.
    @voices.swap(entering, leaving)
  } else {
    alone: Size? = if @voices[leaving].source is :room(left) { left } else { none }
    @blend.fold_strands(alone, fold)
    @refold = Refold { alone, fold }
    @voices[leaving].start(:blend, @level.partitions)
  }

  @voices[entering].start(:room(room), rooms[room].partitions_in(@index))
}

fn Voice.start(edit self, source: Source, partitions: Size) {
  (@source, @partitions, @age) = (source, partitions, 0)
}

// Whether the latest plan has any work in it.
pub inline fn Convolver.is_busy(self) -> Bool {
  @input_at is not none or @voices[entering].is_due or @voices[leaving].is_due
}

// Does the hop's steps from `first` up to `end`.
pub fn Convolver.run(
  edit self,
  edit memory: [F32],
  first: Size,
  end: Size,
  input: Ring,
  rooms: [Frozen<Room>],
) -> Int {
  (from, to) = (@level.progress(first), @level.progress(end))
  @begin(edit memory, input, from.begun, to.begun)
    + @convolve(edit memory, rooms, from.convolved, to.convolved)
    + @finish(edit memory, from.finished, to.finished)
}

// Does all of a hop's steps.
pub inline fn Convolver.run_all(
  edit self,
  edit memory: [F32],
  input: Ring,
  rooms: [Frozen<Room>],
) -> Int {
  if @level.leaves() == 1 {
    @run_single(edit memory, input, rooms)
  } else {
    @run(edit memory, 0, @level.steps(), input, rooms)
  }
}

// A transform of one leaf never leaves the registers.
inline fn Convolver.run_single(
  edit self,
  edit memory: [F32],
  input: Ring,
  rooms: [Frozen<Room>],
) -> Int {
  var done = 0
  if @input_at is some(at) {
    waves.store_leaf(edit memory[@history.newest_at()..], 0, @transform.forward_single(input, at))
    done += work.leaf_transform(@level)
  }

  if @refold is some(refold) { @fold(refold, rooms, 0) }
  for voice in 0..2 {
    if not @voices[voice].is_due { continue }
    (sound, moves) = @sound_of(edit memory, @voices[voice], rooms, 0)
    @transform.inverse_single(edit memory[@voices[voice].window_at..], sound)
    done += moves * work.leaf_move(@level) + work.leaf_transform(@level)
  }

  done
}

inline fn Convolver.begin(self, edit memory: [F32], input: Ring, first: Size, end: Size) -> Int {
  input_at = @input_at else return 0
  @transform.begin(input, input_at, edit memory[@history.newest_at()..], first, end)
  (end - first) * work.column(@level)
}

// Each leaf goes from the input's transform to the voices' inverses while it's in the cache.
simd fn Convolver.convolve(
  edit self,
  edit memory: [F32],
  rooms: [Frozen<Room>],
  first: Size,
  end: Size,
) -> Int {
  simd512.enable()
  var moves = 0, transforms = 0
  for leaf in first..end {
    if @input_at is not none {
      @transform.split_leaf(edit memory[@history.newest_at()..], leaf)
      transforms += 1
    }

    if @refold is some(refold) { @fold(refold, rooms, leaf) }
    for voice in 0..2 {
      if not @voices[voice].is_due { continue }
      (sound, moved) = @sound_of(edit memory, @voices[voice], rooms, leaf)
      @transform.join_leaf(edit memory[@voices[voice].window_at..], leaf, sound)
      (moves, transforms) = (moves + moved, transforms + 1)
    }
  }

  moves * work.leaf_move(@level) + transforms * work.leaf_transform(@level)
}

// One leaf of the spectrum of a voice's sound, and how many leaves were moved for it. A blend is
// priced as if it were being folded.
inline fn Convolver.sound_of(
  self,
  edit memory: [F32],
  voice: Voice,
  rooms: [Frozen<Room>],
  leaf: Size,
) -> (Leaf, Int) {
  :room(room) = voice.source else return (@blend_sound(memory, rooms, leaf), 4 * @level.partitions)
  filter = rooms[room].filter(@level, voice.partitions)
  if voice.partitions < batch or not @level.is_batched() {
    return (@history.product(memory, filter, 0, leaf, waves.silent_leaf()), 2 * voice.partitions)
  }

  // Each quarter of the leaves starts its batches in a different hop, which evens out the work.
  since_batch = (@beat + ((batch * leaf) >> @level.leaves().trailing_zeros())) % batch
  if since_batch == 0 {
    return (@history.batch_product(edit memory, filter, leaf, voice.ahead_at), 2 * voice.partitions)
  }

  if since_batch > voice.age {
    return (@history.product(memory, filter, 0, leaf, waves.silent_leaf()), 2 * voice.partitions)
  }

  (@history.resumed_product(memory, filter, leaf, voice.ahead_at, since_batch), 2 * since_batch + 1)
}

inline fn Convolver.blend_sound(self, memory: [F32], rooms: [Frozen<Room>], leaf: Size) -> Leaf {
  var sum = @history.product(memory, @blend.spectra, 0, leaf, waves.silent_leaf())
  for strand in @blend.strands {
    if strand.gain == 0.0 { continue }
    filter = @filter_of(rooms[strand.room])
    part = waves.flushed(@history.product(memory, filter, @blend.stored, leaf, waves.silent_leaf()))
    waves.add_scaled(edit sum, part, strand.gain)
  }

  sum
}

inline fn Convolver.filter_of(self, room: Frozen<Room>) -> [F32] {
  from room

  room.filter(@level, room.partitions_in(@index))
}

fn Convolver.fold(edit self, refold: Refold, rooms: [Frozen<Room>], leaf: Size) {
  if refold.alone is some(room) { @blend.set_leaf(leaf, @filter_of(rooms[room])) }
  @blend.fold_leaf(leaf, @filter_of(rooms[refold.fold.room]), refold.fold.gains)
}

inline fn Convolver.finish(self, edit memory: [F32], first: Size, end: Size) -> Int {
  var done = 0
  for voice in @voices {
    if not voice.is_due { continue }
    @transform.finish(edit memory[voice.window_at..], first, end)
    done += (end - first) * work.column(@level)
  }

  done
}

// Adds each voice's sound, from the start of the latest stretch.
pub inline fn Convolver.deliver(
  self,
  memory: [F32],
  edit new_sound: [F32],
  edit old_sound: [F32],
) -> Int {
  @voices[entering].deliver(memory, @level, @offset, edit new_sound)
    + @voices[leaving].deliver(memory, @level, @offset, edit old_sound)
}

inline fn Voice.deliver(self, memory: [F32], level: Level, offset: Size, edit sound: [F32]) -> Int {
  if @partitions == 0 { return 0 }
  start = @window_at + 2 * level.bins - level.hop + offset
  (own, scale) = (memory[start..start + sound.size], 1.0 / F32(level.bins))
  for at in 0..sound.size { sound[at] = own[at].mul_add(scale, sound[at]) }
  work.delivery(sound.size)
}
