// A convolution reverb that moves from one room to another without a click.
//
// Before the show, load each room into a Setup. Then start a Reverb for each performer, and call
// `process` for each block and `cue` for each change of room.

import cpu/simd512
import ./src/arena { Arena }
import ./src/budget { Show }
import ./src/convolver { Convolver }
import ./src/crossfade
import ./src/fader { Cue, Fader }
import ./src/fft { Transform }
import ./src/layout { Layout, Span }
import ./src/ring { Ring }
import ./src/room { Room }
import ./src/samples
import ./src/work

// The largest block, in samples.
export const max_block_size = 1 << 20

// A change that's asked to be quicker takes this many samples, since it would click otherwise.
export const shortest_change = fader.shortest_change

// Why a call was refused. A call that's refused changes nothing.
pub type Refusal =
  // The block size isn't the one that was set up, or isn't from 1 to max_block_size.
  | bad_block_size
  // No room was loaded with this number.
  | unknown_room
  // A change can't take a negative number of samples.
  | negative_length
  // The response's sample at this index is a NaN, an infinity, or beyond 2^32 either way.
  | bad_sample(Size)
  // With this room, a block could take this much work, which is more than the budget.
  | over_budget(Int)

// What happened in a block.
pub data Played {
  // The work that it took, which is never more than the budget.
  work: Int,
  // How many of its samples were played as silence, being NaNs, infinities, or beyond 2^32.
  silenced: Size,
}

// The rooms of a show.
pub type Setup {
  layout: Layout,
  budget: Int,
  rooms: List<Frozen<Room>> = [],
  longest: Size = 0,
  // One for each level that the longest room reaches.
  transforms: List<Frozen<Transform>> = [],
}
  claim every room in @rooms { room.size <= @longest }
  claim @longest == 0 or any room in @rooms { room.size == @longest }
  claim @rooms.is_empty() or @show().peak_work() <= @budget

fn Setup.show(self) -> Show { Show.new(@layout, @longest, @rooms.size) }

// `budget` is the most work that one performer's block may take. A unit of work is about one
// complex multiply-add.
export fn Setup.new(block_size: Int, budget: Int) -> Setup fails Refusal {
  claim succeeds == (1 <= block_size <= max_block_size)
  claim if succeeds {
    result.layout.block == block_size and result.budget == budget
  }

  block = Span.of(block_size) else fail :bad_block_size
  Setup { layout: Layout.new(block), budget }
}

// Copies in a room's impulse response, and returns the room's number. They count up from 0. The
// room is turned down if some series of cues among it and the earlier rooms could break the budget.
export fn Setup.load(edit self, response: [F32]) -> Int fails Refusal {
  spec before = old self
  spec with_it = Show.new(before.layout, max(before.longest, response.size), before.rooms.size + 1)

  claim succeeds
    == (response.all(sample => sample.abs() <= 4_294_967_296.0) and with_it.peak_work() <= @budget)
  claim if fails { identical(self, before) }
  claim @budget == before.budget and @layout == before.layout
  claim if succeeds { result == before.rooms.size and @rooms.size == result + 1 }

  claim if succeeds {
    identical(@rooms[..result], before.rooms[..]) and @rooms[result].size == response.size
  }

  if response.find_where(sample => not samples.is_playable(sample)) is some(at) {
    fail :bad_sample(at)
  }

  longest = max(@longest, response.size)
  needed = Show.new(@layout, longest, @rooms.size + 1).peak_work()
  if needed > @budget { fail :over_budget(needed) }

  levels = @layout.levels(response.size)
  for level in levels[min(@transforms.size, levels.size)..] {
    @transforms.push(Frozen.of(Transform.new(level.bins)))
  }

  @rooms.push(Frozen.of(Room.new(response, levels, @transforms)))
  @longest = longest
  @rooms.size - 1
}

// The most work that a block can take with the rooms that are loaded, whatever the cues.
export fn Setup.peak_work(self) -> Int { @show().peak_work() }

// One performer's reverberation. It doesn't depend on the Setup that started it.
pub type Reverb {
  layout: Layout,
  budget: Int,
  rooms: List<Frozen<Room>>,
  fader: Fader,
  input: Ring,
  // The convolvers' buffers.
  memory: List<F32>,
  near: List<Convolver>,
  far: Convolver?,
  // How many of the far level's steps are done before each block of a period, and at its end.
  schedule: List<Size>,
  // Each level adds its part of this period's sound to these.
  entering: List<F32>,
  leaving: List<F32>,
  // Which block of the period comes next.
  block_index: Size = 0,
}
  claim @rooms.size == @fader.rooms() and @block_index < @layout.blocks_per_period
  claim every method { @budget == old @budget and @layout == old @layout }

// Starts a reverb in the given room, in silence. This allocates all the memory that it will need.
export fn Setup.start(self, room: Int) -> Reverb fails Refusal {
  claim succeeds == (0 <= room < @rooms.size)
  claim if succeeds { result.budget == @budget and result.layout == @layout }
  claim if succeeds { result.fader.rooms() == @rooms.size }

  if not 0 <= room < @rooms.size { fail :unknown_room }

  show = @show()
  widest = show.levels.map(level => 2 * level.bins).max() else 0
  var near = List<Convolver>(), far: Convolver? = none, arena = Arena.new()
  for index, level in show.levels {
    stretch = if level.is_far { @layout.period } else { @layout.block }
    convolver = Convolver.new(level, index, @transforms[index], @rooms, room, stretch, edit arena)
    if level.is_far { far = convolver } else { near.push(convolver) }
  }

  Reverb {
    layout: @layout,
    budget: @budget,
    rooms: @rooms,
    fader: Fader.new(@rooms.size, room),
    input: Ring.new(widest + @layout.period, @layout.block),
    memory: arena.allocate(),
    near,
    far,
    schedule: show.schedule(),
    entering: samples.silence(@layout.period),
    leaving: samples.silence(@layout.period),
  }
}

// Changes to a room over `length` samples, starting from whatever can be heard, even in the middle
// of another change. Returns how many more samples will be played before the change starts.
export fn Reverb.cue(edit self, room: Int, length: Int) -> Int fails Refusal {
  claim succeeds == (0 <= room < @fader.rooms() and length >= 0)
  claim if fails { identical(self, old self) }
  claim if succeeds {
    @fader.waiting is some(cue) and cue.room == room and cue.length == max(length, 512)
  }

  claim never panics
  claim terminates
  claim never allocates
  claim never frees

  if not 0 <= room < @fader.rooms() { fail :unknown_room }
  if length < 0 { fail :negative_length }

  @fader.cue(Cue { room, length: max(length, shortest_change) })
  @layout.cue_delay(@block_index)
}

// Replaces a block of audio with its reverberation, with no delay and none of the dry signal.
export fn Reverb.process(edit self, edit block: [F32]) -> Played fails Refusal {
  claim fails == (block.size != @layout.block)
  claim if succeeds { result.work <= @budget }
  claim never panics
  claim terminates
  claim never allocates
  claim never frees

  if block.size != @layout.block { fail :bad_block_size }

  @play_block(edit block)
}

simd fn Reverb.play_block(edit self, edit block: [F32]) -> Played {
  simd512.enable()
  var done = if @block_index == 0 { @start_period() } else { 0 }

  // Refusing the block would make one bad sample into a dropout.
  silenced = samples.clean(edit block)
  @input.push(block)

  offset = @block_index * block.size
  done += @convolve_near(offset)
  done += @mix(edit block, offset)
  if edit @far is some(far) and far.is_busy() {
    done += far.run(
      edit @memory,
      @schedule[@block_index],
      @schedule[@block_index + 1],
      @input,
      @rooms,
    )
  }

  @block_index = if offset + block.size == @layout.period { 0 } else { @block_index + 1 }
  Played { work: done, silenced }
}

// Takes this period's sound from the far level, and plans the next one's. This and the helpers
// below return the work that they did.
simd fn Reverb.start_period(edit self) -> Int {
  simd512.enable()
  period = @layout.period
  @fader.start_period(period)
  @entering.fill(0.0)
  if @fader.playing.change is not none { @leaving.fill(0.0) }

  upcoming = @fader.upcoming
  var done = if upcoming.fold is none { 0 } else { @fader.rooms() * work.room_gain }
  edit far = @far else return done
  done += far.deliver(@memory, edit @entering, edit @leaving)
  input_at: Size? = if far.advance(period) { @input.back(2 * far.level.bins) } else { none }
  far.plan(upcoming, upcoming.fold, input_at, @rooms)
  done
}

// Convolves each near level whose hop starts with this block, which is `offset` samples into the
// period.
inline fn Reverb.convolve_near(edit self, offset: Size) -> Int {
  var done = 0
  for edit convolver in @near {
    if not convolver.advance(@layout.block) { continue }

    // Only the first level hears the block that's being played.
    (hop, lag) = (convolver.level.hop, if convolver.level.start == 0 { 0 } else { @layout.block })
    fold = if offset == 0 { @fader.playing.fold } else { none }
    convolver.plan(@fader.playing, fold, @input.back(2 * convolver.level.bins + lag), @rooms)
    done += convolver.run_all(edit @memory, @input, @rooms)
    done += convolver.deliver(
      @memory,
      edit @entering[offset..offset + hop],
      edit @leaving[offset..offset + hop],
    )
  }

  done
}

// Writes the sound of the block that starts `offset` samples into the period.
inline fn Reverb.mix(self, edit block: [F32], offset: Size) -> Int {
  sound = @entering[offset..offset + block.size]
  for at in 0..block.size { block[at] = sound[at] }

  change = @fader.playing.change else return block.size * work.sample
  crossfade.apply(change, offset, edit block, @leaving[offset..offset + block.size])
  block.size * (work.sample + work.crossfade)
}
