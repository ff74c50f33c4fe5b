// A convolution reverb that moves from one room to another without a click.
//
// Before the show, load each room into a Setup. Then start a Reverb for each performer, and call
// `process` for each block and `cue` for each change of room.

import ./src/budget { Show }
import ./src/convolver { Convolver, Filter, Hop }
import ./src/crossfade
import ./src/fader { Cue, Fader }
import ./src/layout { Layout }
import ./src/samples
import ./src/work

// The largest block, in samples.
export const max_block_size = 1 << 20

// A change that's asked to be quicker takes this many samples, since it would click otherwise.
export const shortest_change = fader.shortest_change

// Why a call was refused. A call that's refused changes nothing.
pub type Refusal =
  // The block size isn't the one that was set up, or isn't from 1 to max_block_size.
  | bad_block_size
  // No room was loaded with this number.
  | unknown_room
  // A change can't take a negative number of samples.
  | negative_length
  // The response's sample at this index is a NaN, an infinity, or beyond 2^32 either way.
  | bad_sample(Size)
  // With this room, a block could take this much work, which is more than the budget.
  | over_budget(Int)

// What happened in a block.
pub data Played {
  // The work that it took, which is never more than the budget.
  work: Int,
  // How many of its samples were played as silence, being NaNs, infinities, or beyond 2^32.
  silenced: Size,
}

// A response of `size` samples, transformed once for all the performers.
type LoadedRoom { size: Size, head: Filter, tail: Filter }

// The rooms of a show.
pub type Setup { layout: Layout, budget: Int, rooms: List<LoadedRoom> = [], longest: Size = 0 }
  claim every room in @rooms { room.size <= @longest }
  claim @longest == 0 or any room in @rooms { room.size == @longest }
  claim @rooms.is_empty() or @show().most_work() <= @budget

spec fn Setup.show(self) -> Show {
  Show { layout: @layout, longest: @longest, rooms: @rooms.size }
}

// `budget` is the most work that one performer's block may take. A unit of work is about one
// complex multiply-add.
export fn Setup.new(block_size: Int, budget: Int) -> Setup fails Refusal {
  claim succeeds == (1 <= block_size <= max_block_size)
  claim if succeeds {
    result.layout.block == block_size and result.budget == budget
  }

  block = Hop.of(block_size) else fail :bad_block_size
  Setup { layout: Layout.new(block), budget }
}

// Copies in a room's impulse response, and returns the room's number. They count up from 0. The
// room is turned down if some series of cues among it and the earlier rooms could break the budget.
export fn Setup.load(edit self, response: [F32]) -> Int fails Refusal {
  spec before = old self
  spec with_it = Show {
    ..before.show(),
    longest: max(before.longest, response.size),
    rooms: before.rooms.size + 1,
  }

  claim succeeds
    == (response.all(sample => sample.abs() <= 4_294_967_296.0) and with_it.most_work() <= @budget)
  claim if fails { identical(self, before) }
  claim @budget == before.budget and @layout == before.layout
  claim if succeeds { result == before.rooms.size and @rooms.size == result + 1 }

  claim if succeeds {
    identical(@rooms[..result], before.rooms[..]) and @rooms[result].size == response.size
  }

  if response.find_where(sample => not samples.is_playable(sample)) is some(at) {
    fail :bad_sample(at)
  }

  longest = max(@longest, response.size)
  needed = budget.peak_work(@layout, longest, @rooms.size + 1)
  if needed > @budget { fail :over_budget(needed) }

  head_size = @layout.head_size(response.size)
  @rooms.push(LoadedRoom {
    size: response.size,
    head: convolver.filter_of(response[..head_size], @layout.block),
    tail: convolver.filter_of(response[head_size..], @layout.period),
  })

  @longest = longest
  @rooms.size - 1
}

// The most work that a block can take with the rooms that are loaded, whatever the cues.
export fn Setup.peak_work(self) -> Int { budget.peak_work(@layout, @longest, @rooms.size) }

// One performer's reverberation. It doesn't depend on the Setup that started it.
pub type Reverb {
  layout: Layout,
  budget: Int,
  longest: Size,
  fader: Fader,
  head: Convolver,
  tail: Convolver,
  // This period's input, which the tail hears when the next one starts.
  gathered: List<F32>,
  // The sound that a change is leaving, for one block.
  leaving: List<F32>,
  // Which block of the period comes next.
  block_index: Size = 0,
}
  claim @head.hop == @layout.block and @tail.hop == @layout.period
  claim @head.rooms() == @fader.rooms() and @tail.rooms() == @fader.rooms()
  claim @gathered.size == @layout.period and @block_index < @layout.blocks_per_period
  claim @leaving.size == @layout.block
  claim @head.partitions == @show().head_partitions()
  claim @tail.partitions == @show().tail_partitions()
  claim @show().most_work() <= @budget
  claim every method { @budget == old @budget and @layout == old @layout }

spec fn Reverb.show(self) -> Show {
  Show { layout: @layout, longest: @longest, rooms: @fader.rooms() }
}

// Starts a reverb in the given room, in silence. This allocates all the memory that it will need.
export fn Setup.start(self, room: Int) -> Reverb fails Refusal {
  claim succeeds == (0 <= room < @rooms.size)
  claim if succeeds { result.budget == @budget and result.layout == @layout }
  claim if succeeds { result.fader.rooms() == @rooms.size }

  if not 0 <= room < @rooms.size { fail :unknown_room }

  head_size = @layout.head_size(@longest)
  Reverb {
    layout: @layout,
    budget: @budget,
    longest: @longest,
    fader: Fader.new(@rooms.size, room),
    head: Convolver.new(@layout.block, @rooms.map(each => each.head), head_size),
    tail: Convolver.new(@layout.period, @rooms.map(each => each.tail), @longest - head_size),
    gathered: samples.silence(@layout.period),
    leaving: samples.silence(@layout.block),
  }
}

// Changes to a room over `length` samples, starting from whatever can be heard, even in the middle
// of another change. Returns how many more samples will be played before the change starts.
export fn Reverb.cue(edit self, room: Int, length: Int) -> Int fails Refusal {
  claim succeeds == (0 <= room < @fader.rooms() and length >= 0)
  claim if fails { identical(self, old self) }
  claim if succeeds {
    @fader.waiting is some(cue) and cue.room == room and cue.length == max(length, 512)
  }

  claim never panics
  claim terminates
  claim never allocates
  claim never frees

  if not 0 <= room < @fader.rooms() { fail :unknown_room }
  if length < 0 { fail :negative_length }

  @fader.cue(Cue { room, length: max(length, shortest_change) })
  @layout.cue_delay(@block_index)
}

// Replaces a block of audio with its reverberation, with no delay and none of the dry signal.
export fn Reverb.process(edit self, edit block: [F32]) -> Played fails Refusal {
  claim fails == (block.size != @layout.block)
  claim if succeeds { result.work <= @budget }
  claim never panics
  claim terminates
  claim never allocates
  claim never frees

  if block.size != @layout.block { fail :bad_block_size }

  var done = if @block_index == 0 { @start_period() } else { 0 }
  done += @prepare_tail()

  // Refusing the block would make one bad sample into a dropout.
  silenced = samples.clean(edit block)
  offset = @block_index * block.size
  @gathered[offset..offset + block.size].copy_from(block)
  done += @convolve_head(block)
  done += @mix(edit block, offset)
  @block_index = (@block_index + 1) % @layout.blocks_per_period
  Played { work: done, silenced }
}

// This and the helpers below return the work that they did.
fn Reverb.start_period(edit self) -> Int {
  claim 0 <= result <= @show().start_work()

  @fader.start_period(@layout.period)
  var done = if @fader.upcoming.fold is none { 0 } else { @fader.rooms() * work.room_gain }
  done += @tail.finish(@fader.playing)
  done += @tail.hear(@gathered)
  if @fader.playing.fold is some(fold) { done += @head.fold(fold, 0, @head.partitions) }
  done
}

// Does this block's share of the tail that the next period will play.
fn Reverb.prepare_tail(edit self) -> Int {
  claim 0 <= result <= @show().tail_work()

  (first, end) = @layout.share(@tail.partitions, @block_index)
  folding = if @fader.upcoming.fold is some(fold) { @tail.fold(fold, first, end) } else { 0 }
  folding + @tail.convolve(@fader.upcoming, first, end)
}

fn Reverb.convolve_head(edit self, block: [F32]) -> Int {
  require block.size == @layout.block

  claim 0 <= result <= @show().head_work()

  var done = @head.hear(block)
  done += @head.convolve(@fader.playing, 0, @head.partitions)
  done + @head.finish(@fader.playing)
}

// Writes the sound of the block that starts `offset` samples into the period.
fn Reverb.mix(edit self, edit block: [F32], offset: Size) -> Int {
  require block.size == @layout.block, offset + block.size <= @layout.period

  claim 0 <= result <= @show().mix_work()

  (head, tail) = (@head.entering_sound(), @tail.entering_sound()[offset..])
  for at in 0..block.size { block[at] = head[at] + tail[at] }

  change = @fader.playing.change else return block.size * work.sample
  (old_head, old_tail) = (@head.leaving_sound(), @tail.leaving_sound()[offset..])
  for at in 0..block.size { @leaving[at] = old_head[at] + old_tail[at] }
  crossfade.apply(change, offset, edit block, @leaving)
  block.size * (work.sample + work.crossfade)
}
