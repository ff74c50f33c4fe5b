// Convolves a stream with one level of each room's response, by overlap-save. The work for one hop
// is `plan`, then every step of each stage in order, and then `deliver`. A caller may spread those
// calls over several blocks. Each returns the work that it did.
//
// A hop that's partly played can be planned again without new input, which is how a room joins in
// without waiting for the next one.

import cpu/simd512
import ./blend { Blend }
import ./fader { Fold, Scene }
import ./fft { Transform }
import ./layout { Level }
import ./ring { Ring }
import ./room { Room }
import ./samples { silence }
import ./waves { Leaf, leaf_size }
import ./work

// The first and last go through the transform's columns, and the middle one through its leaves.
pub type Stage = begin | convolve | finish

pub fn Stage.steps(self, level: Level) -> Size {
  if self is :convolve { level.leaves() } else { fft.columns_for(level.bins) }
}

// What a voice is convolved with. The blend is what's left behind by an interrupted change.
type Source = room(Size) | blend

// One of the two convolutions.
type Voice {
  source: Source = :blend,
  // How many partitions the source has here. With none, the window isn't used.
  partitions: Size = 0,
  // Whether it's being worked out now.
  is_due: Bool = false,
  // The hop's sound ends up at the end of this.
  window: List<F32>,
}

// Says to fold a room into the blend, which first becomes the room `alone` if there is one.
data Refold { alone: Size?, fold: Fold }

pub type Convolver {
  pub readonly level: Level,
  index: Size,
  transform: Frozen<Transform>,
  // A ring with a spectrum of the input for each partition. All the rooms share it, so any of them
  // can join in with its whole tail already ringing.
  history: List<F32>,
  newest: Size = 0,
  // How far into its hop the latest stretch of sound starts.
  offset: Size,
  // Where the window of new input starts, if the hop has one to transform.
  input_at: Size? = none,
  blend: Blend,
  refold: Refold? = none,
  entering: Voice,
  leaving: Voice,
}

// `index` is the level's place among the levels, and `stretch` is how far it will advance at a
// time.
pub fn Convolver.new(
  level: Level,
  index: Size,
  take transform: Frozen<Transform>,
  rooms: [Frozen<Room>],
  stretch: Size,
) -> Convolver {
  Convolver {
    level,
    index,
    transform,
    offset: level.hop - stretch,
    history: silence(level.spectra_size()),
    blend: Blend.new(level, rooms.map(room => room.partitions_in(index))),
    entering: Voice { window: silence(2 * level.bins) },
    leaving: Voice { window: silence(if rooms.size > 1 { 2 * level.bins } else { 0 }) },
  }
}

// Moves on to the next stretch of sound, and returns whether that starts a new hop.
pub inline fn Convolver.advance(edit self, stretch: Size) -> Bool {
  @offset = if @offset + stretch == @level.hop { 0 } else { @offset + stretch }
  @offset == 0
}

// Settles what has to be worked out for a scene. `input_at` is where a new hop's window starts, and
// `fold` is the scene's, if it hasn't been planned for yet.
pub inline fn Convolver.plan(
  edit self,
  scene: Scene,
  fold: Fold?,
  input_at: Size?,
  rooms: [Frozen<Room>],
) {
  is_new = input_at is not none
  @input_at = input_at
  @refold = none
  if is_new {
    @newest = (if @newest == 0 { @level.partitions } else { @newest }) - 1
  }

  if fold is some(given) {
    if given.gains.leaving == 0.0 {
      // A steady room is left behind as it is, with the sound that has been worked out for it.
      swap(edit @entering.window, edit @leaving.window)
      @leaving.source = :room(given.room)
      @leaving.partitions = rooms[given.room].partitions_in(@index)
    } else {
      alone: Size? = if @leaving.source is :room(room) { room } else { none }
      @blend.fold_strands(alone, given)
      @refold = Refold { alone, fold: given }
      @leaving.source = :blend
      @leaving.partitions = @level.partitions
    }
  }

  @entering.source = :room(scene.room)
  @entering.partitions = rooms[scene.room].partitions_in(@index)
  @entering.is_due = @entering.partitions > 0 and (is_new or fold is not none)
  if scene.change is none { @leaving.partitions = 0 }
  @leaving.is_due = @leaving.partitions > 0 and (is_new or @refold is not none)
}

// Does a stage's steps from `first` up to `end`.
pub inline fn Convolver.run(
  edit self,
  stage: Stage,
  first: Size,
  end: Size,
  input: Ring,
  rooms: [Frozen<Room>],
) -> Int {
  match stage {
    :begin => @begin(input, first, end)
    :convolve => @convolve(rooms, first, end)
    :finish => @finish(first, end)
  }
}

// Does all of a hop's steps.
pub inline fn Convolver.run_all(edit self, input: Ring, rooms: [Frozen<Room>]) -> Int {
  if @level.leaves() == 1 { return @run_single(input, rooms) }
  columns = @transform.columns()
  @begin(input, 0, columns) + @convolve(rooms, 0, @level.leaves()) + @finish(0, columns)
}

// A transform of one leaf never leaves the registers.
inline fn Convolver.run_single(edit self, input: Ring, rooms: [Frozen<Room>]) -> Int {
  if @input_at is some(at) {
    waves.store_leaf(edit @history, @newest * leaf_size, @transform.forward_single(input, at))
  }

  if @refold is some(refold) { @fold(refold, rooms, 0) }
  if @entering.is_due {
    sum = @sound_of(@entering, rooms, 0)
    @transform.inverse_single(edit @entering.window, sum)
  }

  if @leaving.is_due {
    sum = @sound_of(@leaving, rooms, 0)
    @transform.inverse_single(edit @leaving.window, sum)
  }

  @leaf_work()
}

inline fn Convolver.begin(edit self, input: Ring, first: Size, end: Size) -> Int {
  input_at = @input_at else return 0
  width = 2 * @level.bins
  @transform.begin(
    input,
    input_at,
    edit @history[@newest * width..(@newest + 1) * width],
    first,
    end,
  )
  (end - first) * work.column(@transform.radix)
}

// Each leaf goes from the input's transform to the voices' inverses while it's in the cache.
simd fn Convolver.convolve(edit self, rooms: [Frozen<Room>], first: Size, end: Size) -> Int {
  simd512.enable()
  if @input_at is none and not @entering.is_due and not @leaving.is_due { return 0 }

  width = 2 * @level.bins
  for leaf in first..end {
    if @input_at is not none {
      @transform.split_leaf(edit @history[@newest * width..(@newest + 1) * width], leaf)
    }

    if @refold is some(refold) { @fold(refold, rooms, leaf) }
    if @entering.is_due {
      sum = @sound_of(@entering, rooms, leaf)
      @transform.join_leaf(edit @entering.window, leaf, sum)
    }

    if @leaving.is_due {
      sum = @sound_of(@leaving, rooms, leaf)
      @transform.join_leaf(edit @leaving.window, leaf, sum)
    }
  }

  (end - first) * @leaf_work()
}

inline fn Convolver.leaf_work(self) -> Int {
  hearing = if @input_at is none { 0 } else { work.leaf_transform(@level) }
  hearing + @entering.leaf_work(@level) + @leaving.leaf_work(@level)
}

// A blend is priced as if it were being folded.
inline fn Voice.leaf_work(self, level: Level) -> Int {
  if not @is_due { return 0 }
  moves = @partitions * if @source is :blend { 3 } else { 2 }
  moves * work.leaf_move(level) + work.leaf_transform(level)
}

// One leaf of the spectrum of a voice's sound.
inline fn Convolver.sound_of(self, voice: Voice, rooms: [Frozen<Room>], leaf: Size) -> Leaf {
  if voice.source is :room(room) {
    return @product(rooms[room].leaves_of(@level, voice.partitions, leaf), 0, leaf)
  }

  var sum = @product(@blend.leaves(leaf), 0, leaf)
  for strand in @blend.strands {
    if strand.gain == 0.0 { continue }
    part = waves.flushed(@product(@leaves_of(rooms[strand.room], leaf), @blend.stored, leaf))
    for each in 0..4 { sum[each] = sum[each].plus_scaled(part[each], strand.gain) }
  }

  sum
}

inline fn Convolver.leaves_of(self, room: Frozen<Room>, leaf: Size) -> [F32] {
  from room

  room.leaves_of(@level, room.partitions_in(@index), leaf)
}

// Multiplies a leaf of each partition from `first` on by the input that's as old as it, and adds
// them up.
inline fn Convolver.product(self, filter: [F32], first: Size, leaf: Size) -> Leaf {
  width = 2 * @level.bins
  var sum = waves.silent_leaf(), heard = (@newest + first) * width + leaf * leaf_size
  for at in first * leaf_size..filter.size by leaf_size {
    if heard >= @history.size { heard -= @history.size }
    waves.add_product(edit sum, waves.load_leaf(@history, heard), waves.load_leaf(filter, at))
    heard += width
  }

  sum
}

fn Convolver.fold(edit self, refold: Refold, rooms: [Frozen<Room>], leaf: Size) {
  if refold.alone is some(room) { @blend.set_leaves(leaf, @leaves_of(rooms[room], leaf)) }
  @blend.fold_leaves(leaf, @leaves_of(rooms[refold.fold.room], leaf), refold.fold.gains)
}

inline fn Convolver.finish(edit self, first: Size, end: Size) -> Int {
  if @entering.is_due { @transform.finish(edit @entering.window, first, end) }
  if @leaving.is_due { @transform.finish(edit @leaving.window, first, end) }
  (Int(@entering.is_due) + Int(@leaving.is_due)) * (end - first) * work.column(@transform.radix)
}

// Adds each voice's sound, from the start of the latest stretch.
pub inline fn Convolver.deliver(self, edit entering: [F32], edit leaving: [F32]) -> Int {
  @entering.deliver(@level, @offset, edit entering)
    + @leaving.deliver(@level, @offset, edit leaving)
}

inline fn Voice.deliver(self, level: Level, offset: Size, edit sound: [F32]) -> Int {
  if @partitions == 0 { return 0 }
  start = @window.size - level.hop + offset
  (own, scale) = (@window[start..start + sound.size], 1.0 / F32(level.bins))
  for at in 0..sound.size { sound[at] = own[at].mul_add(scale, sound[at]) }
  work.delivery(sound.size)
}
