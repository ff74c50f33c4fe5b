// A convolution reverb that moves from one room to another without a click.
//
// Before the show, load each room into a Setup. Then start a Reverb for each performer, and call
// `process` for each block and `cue` for each change of room.

import cpu/simd512
import ./src/arena { Arena }
import ./src/budget { Show }
import ./src/convolver { Convolver }
import ./src/crossfade
import ./src/fader { Cue, Fader, Position }
import ./src/fft { Transform }
import ./src/layout { Layout, Level, ResponseSize, Span }
import ./src/ring { Ring }
import ./src/room { Room }
import ./src/samples
import ./src/work

// The largest block, in samples.
export const max_block_size = 1 << 20

// A change that's asked to be quicker takes this many samples, since it would click otherwise.
export const shortest_change = fader.shortest_change

// Why a call was refused. A call that's refused changes nothing.
pub type Refusal =
  // The block size isn't the one that was set up, or isn't from 1 to max_block_size.
  | bad_block_size
  // No room was loaded with this number.
  | unknown_room
  // A change can't take a negative number of samples.
  | negative_length
  // The response's sample at this index is a NaN, an infinity, or beyond 2^32 either way.
  | bad_sample(Size)
  // With this room, a block could take this much work, which is more than the budget.
  | over_budget(Int)
  // A change between this response and the room with this number would drop out, since their
  // correlation is below -0.75. It's the first such room. Flip the polarity of one recording.
  | cancels_room(Size)

// What happened in a block.
pub data Played {
  // The work that it took, which is never more than the budget.
  work: Int,
  // How many of its samples were played as silence, being NaNs, infinities, or beyond 2^32.
  silenced: Size,
}

// The rooms of a show.
pub type Setup {
  layout: Layout,
  budget: Int,
  rooms: List<Room> = [],
  longest: ResponseSize = 0,
  // One for each level that the longest room reaches.
  transforms: List<Frozen<Transform>> = [],
}
  claim every room in @rooms { room.size <= @longest }
  claim @longest == 0 or any room in @rooms { room.size == @longest }
  claim @rooms.is_empty() or @show().is_within(@budget)
  claim every later, room in @rooms {
    every earlier in 0..later { not room.cancels(@rooms[earlier]) }
  }

fn Setup.show(self) -> Show { Show.new(@layout, @longest, @rooms.size) }

// `budget` is the most work that one performer's block may take. A unit of work is about one
// complex multiply-add.
export fn Setup.new(block_size: Int, budget: Int) -> Setup fails Refusal {
  claim succeeds == (1 <= block_size <= max_block_size)
  claim if succeeds {
    result.layout.block == block_size and result.budget == budget
  }

  block = Span.of(block_size) else fail :bad_block_size
  Setup { layout: Layout.new(block), budget }
}

// Copies in a room's impulse response, and returns the room's number. They count up from 0. The
// room is turned down if some series of cues among it and the earlier rooms could break the budget,
// or else if it would cancel one of them.
export fn Setup.load(edit self, response: [F32]) -> Int fails Refusal {
  spec before = old self
  spec with_it = Show.new(before.layout, max(before.longest, response.size), before.rooms.size + 1)
  spec its_levels = before.layout.levels(response.size)
  spec made = Room.new(response, its_levels, before.transforms_for(its_levels))

  claim if not response.all(sample => sample.abs() <= 4_294_967_296.0) {
    fails :bad_sample(_)
  } else if not with_it.is_within(@budget) {
    fails :over_budget(_)
  } else if before.rooms.any(other => made.cancels(other)) {
    fails :cancels_room(_)
  } else {
    succeeds
  }

  claim if fails :cancels_room(number) {
    number < before.rooms.size
      and made.cancels(before.rooms[number])
      and every earlier in 0..number { not made.cancels(before.rooms[earlier]) }
  }

  claim if fails :over_budget(needed) { with_it.needs(needed) and needed > @budget }
  claim if fails :bad_sample(at) {
    at < response.size and not response[at].abs() <= 4_294_967_296.0
  }

  claim if fails { identical(self, before) }
  claim @budget == before.budget and @layout == before.layout
  claim if succeeds { result == before.rooms.size and @rooms.size == result + 1 }

  // The room is kept as the transforms of just the samples that were given, and no other is
  // touched.
  claim if succeeds {
    @rooms[result].is_made_of(response, @layout.levels(response.size), @transforms)
  }

  claim if succeeds { identical(@rooms[..result], before.rooms[..]) }
  claim before.transforms.size <= @transforms.size
    and identical(@transforms[..before.transforms.size], before.transforms[..])

  if response.find_where(sample => not samples.is_playable(sample)) is some(at) {
    fail :bad_sample(at)
  }

  longest = max(@longest, response.size)
  needed = Show.new(@layout, longest, @rooms.size + 1).peak_work()
  if needed > @budget { fail :over_budget(needed) }

  levels = @layout.levels(response.size)
  transforms = @transforms_for(levels)
  room = Room.new(response, levels, transforms)
  if @rooms.find_where(other => room.cancels(other)) is some(number) { fail :cancels_room(number) }

  @rooms.push(room)
  @transforms = transforms
  @longest = longest
  @rooms.size - 1
}

// The transforms that it has, and any more that these levels need.
fn Setup.transforms_for(self, levels: [Level]) -> List<Frozen<Transform>> {
  missing = levels[min(@transforms.size, levels.size)..]
  @transforms + missing.map(level => Frozen.of(Transform.new(level.bins)))
}

// The most work that a block can take with the rooms that are loaded, whatever the cues. This
// allocates, so ask before the show.
export fn Setup.peak_work(self) -> Int {
  claim @show().needs(result)
  claim @rooms.is_empty() or result <= @budget

  @show().peak_work()
}

// One performer's reverberation. It may outlive the Setup that started it.
pub type Reverb {
  show: Show,
  budget: Int,
  fader: Fader,
  input: Ring,
  // The convolvers' buffers.
  memory: List<F32>,
  near: List<Convolver>,
  far: Convolver?,
  // How far into the far level's hop the next period's sound starts.
  far_offset: Size = 0,
  // Each level adds its part of this period's sound to these.
  entering: List<F32>,
  leaving: List<F32>,
  // How many of the period's blocks have been played.
  played: Size,
  // The last cue that was accepted, and how many samples of its wait are left.
  last_cue: Cue? = none,
  wait: Size = 0,
}
  claim @fader.rooms() == @show.rooms and @played <= @show.layout.blocks_per_period
  claim @entering.size == @show.layout.period and @leaving.size == @show.layout.period
  claim @input.block == @show.layout.block
  claim @near.size == @show.near.size and (@far is none) == (@show.far is none)
  claim every index in 0..@near.size { @is_ready(@near[index], @show.near[index]) }
  claim if @far is some(far) and @show.far is some(level) {
    @is_ready(far, level) and @far_offset + @show.layout.period <= level.hop
  }

  // A hop is only ever played once all of its steps have been done, once each and in order.
  claim every convolver in @near { convolver.is_finished() }
  claim if @far is some(far) { far.has_done(@show.schedule[@played]) }

  // Every level convolves with the fader's room. The far one works a period ahead, and the near
  // ones take up a change in its first block.
  claim every convolver in @near {
    convolver.is_in(@fader.playing.room) or (@played == 0 and @fader.playing.fold is not none)
  }

  claim if @far is some(far) { far.is_in(@fader.upcoming.room) }
  claim @show.is_within(@budget)

// Whether it still has all that it was started with.
spec fn Reverb.has_setup_of(self, before: Reverb) -> Bool {
  @budget == before.budget
    and identical(@show, before.show)
    and (every index, convolver in @near { convolver.has_rooms_of(before.near[index]) })
    and if @far is some(far) and before.far is some(earlier) { far.has_rooms_of(earlier) }
}

// Where the sound will be after this many more samples, if no more cues come.
spec fn Reverb.forecast(self, ahead: Int) -> Position {
  @fader.forecast(@show.layout.period, @played * @show.layout.block + ahead)
}

spec fn Reverb.is_ready(self, convolver: Convolver, level: Level) -> Bool {
  convolver.level == level
    and convolver.rooms() == @show.rooms
    and convolver.memory_size <= @memory.size
    and convolver.can_hear(@input)
    and 2 * level.bins + @input.block <= @input.size
}

// Starts a reverb in the given room, in silence. This allocates all the memory that it will need.
// It has its own copy of the rooms, and shares nothing with the Setup or any other performer, so it
// can play on a thread of its own.
export fn Setup.start(self, room: Int) -> Reverb fails Refusal {
  claim succeeds == (0 <= room < @rooms.size)
  claim if succeeds { @has_started(result, room) }

  if not 0 <= room < @rooms.size { fail :unknown_room }

  // A plain copy would share each Frozen.
  rooms = @rooms.map(each => each.unshared())
  transforms = @transforms.map(transform => Frozen.of(transform.value))
  @start_with(rooms, transforms, room)
}

// Like `start`, but saves memory and time by sharing the Setup's rooms. The Setup and all of its
// sharing performers have to be used from one thread at a time, even after the Setup is dropped.
export fn Setup.start_sharing(self, room: Int) -> Reverb fails Refusal {
  claim same as Setup.start

  if not 0 <= room < @rooms.size { fail :unknown_room }

  @start_with(@rooms, @transforms, room)
}

// The performer shares memory with these rooms and transforms, and with nothing else.
fn Setup.start_with(
  self,
  rooms: List<Room>,
  transforms: List<Frozen<Transform>>,
  room: Size,
) -> Reverb {
  proved require identical(rooms, @rooms), identical(transforms, @transforms), room < @rooms.size

  claim @has_started(result, room)

  show = @show()
  var near = List<Convolver>(), far: Convolver? = none, arena = Arena.new(), widest = 0
  for index, level in show.near {
    invariant near.size == index
    invariant every at in 0..index {
      near[at].level == show.near[at]
        and near[at].rooms() == @rooms.size
        and not near[at].is_busy()
        and near[at].is_in(room)
        and @has_rooms_in(near[at], at)
        and near[at].memory_size <= arena.size
        and 2 * near[at].level.bins <= widest
    }

    near.push(@convolver(rooms, transforms, index, level, room, edit arena))
    widest = max(widest, 2 * level.bins)
  }

  if show.far is some(level) {
    far = @convolver(rooms, transforms, near.size, level, room, edit arena)
    widest = max(widest, 2 * level.bins)
  }

  Reverb {
    show,
    budget: @budget,
    fader: Fader.new(@rooms.size, room),
    input: Ring.new(widest + @layout.period, @layout.block),
    memory: arena.allocate(),
    near,
    far,
    entering: samples.silence(@layout.period),
    leaving: samples.silence(@layout.period),
    played: @layout.blocks_per_period,
  }
}

fn Setup.convolver(
  self,
  rooms: List<Room>,
  transforms: List<Frozen<Transform>>,
  index: Size,
  level: Level,
  room: Size,
  edit arena: Arena,
) -> Convolver {
  proved require identical(rooms, @rooms), identical(transforms, @transforms)

  claim @has_rooms_in(result, index) and result.is_in(room)

  // allow(slow-guard): It goes through the rooms once, before the show.
  Convolver.new(level, transforms[index], rooms.map(each => each.filter(index)), room, edit arena)
}

// Whether the performer has the Setup's budget and all of its rooms, has had no cue, and is steady
// in this room.
spec fn Setup.has_started(self, reverb: Reverb, room: Int) -> Bool {
  reverb.budget == @budget
    and reverb.show.layout == @layout
    and identical(reverb.show, @show())
    and (every each in @rooms { each.size <= reverb.show.longest })
    and reverb.fader.rooms() == @rooms.size
    and (every index, convolver in reverb.near { @has_rooms_in(convolver, index) })
    and (if reverb.far is some(far) { @has_rooms_in(far, reverb.near.size) })
    and reverb.last_cue is none
    and every ahead: Size { reverb.forecast(ahead) == Position { room } }
}

// Whether the convolver has this level of each room under that room's number, and its transform.
spec fn Setup.has_rooms_in(self, convolver: Convolver, index: Int) -> Bool {
  0 <= index < @transforms.size
    and identical(convolver.transform, @transforms[index])
    and convolver.filters.size == @rooms.size
    and every number, room in @rooms { room.has_filter(index, convolver.filters[number]) }
}

// Changes to a room over `length` samples, starting from whatever can be heard, even in the middle
// of another change. Returns how many more samples will be played before the change starts.
//
// A cue with the room and the stretched length of the last one that was accepted is a repeat. It
// changes nothing, and returns what's left of that one's wait, or 0.
export fn Reverb.cue(edit self, room: Int, length: Int) -> Int fails Refusal {
  spec is_repeat = (old self).was_last_cued(room, max(length, 512))

  claim succeeds == (0 <= room < @fader.rooms() and length >= 0)
  claim if fails { identical(self, old self) }
  claim @has_setup_of(old self)
  claim if succeeds { @was_last_cued(room, max(length, 512)) and result == @wait }
  claim if is_repeat { identical(self, old self) }
  claim if succeeds and not is_repeat {
    @fader.waiting is some(cue) and cue.room == room and cue.length == max(length, 512)
  }

  // Nothing changes during the wait. Then the change starts, and after its length the room is
  // steady.
  claim if succeeds and not is_repeat { 0 < result <= 2 * @show.layout.period }
  claim if succeeds and not is_repeat {
    every ahead: Size {
      @forecast(ahead)
        == if ahead < result {
          (old self).forecast(ahead)
        } else if @fader.settles_in(room, @show.layout.period) {
          Position { room }
        } else {
          fader.position_in_change(room, max(length, 512), ahead - result)
        }
    }
  }

  claim never panics
  claim terminates
  claim never allocates
  claim never frees

  if not 0 <= room < @fader.rooms() { fail :unknown_room }
  if length < 0 { fail :negative_length }

  cue = Cue { room, length: max(length, shortest_change) }
  if @last_cue != cue {
    @fader.cue(cue)
    @last_cue = cue
    @wait = @show.layout.cue_delay(@played)
  }

  @wait
}

spec fn Reverb.was_last_cued(self, room: Int, length: Int) -> Bool {
  @last_cue is some(cue) and cue.room == room and cue.length == length
}

// Replaces a block of audio with its reverberation, with no delay and none of the dry signal.
export fn Reverb.process(edit self, edit block: [F32]) -> Played fails Refusal {
  claim fails == (block.size != @show.layout.block)
  claim if fails { identical(self, old self) and identical(block, old block) }
  claim @has_setup_of(old self)
  claim if succeeds {
    result.silenced == (old block).count(sample => not sample.abs() <= 4_294_967_296.0)
  }

  claim if succeeds { @has_taken(old block, old self) }
  claim if succeeds {
    @last_cue == old @last_cue and @wait == max(old @wait - block.size, 0)
  }

  claim if succeeds { result.work <= @budget and work.covers_calls(result.work) }
  claim if succeeds {
    every peak: Int {
      if @show.needs(peak) { result.work <= peak }
    }
  }

  claim if succeeds {
    @has_moved_on(old self) and @is_sound(block, (@played - 1) * block.size)
  }

  claim never panics
  claim terminates
  claim never allocates
  claim never frees

  if block.size != @show.layout.block { fail :bad_block_size }

  @wait = max(@wait - block.size, 0)
  @play_block(edit block)
}

// Whether it's one block further on, and has that block in its input, with bad samples as silence.
spec fn Reverb.has_taken(self, block: [F32], before: Reverb) -> Bool {
  @played == (if before.played == @show.layout.blocks_per_period { 1 } else { before.played + 1 })
    and every at, given in block {
      samples.is_cleaned(@input.pushed_after(before.input, at), given)
    }
}

// Whether the forecast is as it was a block ago, including for the block that has just been played.
spec fn Reverb.has_moved_on(self, before: Reverb) -> Bool {
  every ahead: Size {
    @forecast(ahead - @show.layout.block) == before.forecast(ahead)
  }
}

// Whether this is the period's sound from `offset` on: the room that's being entered, mixed with
// what's being left at the playing scene's gains, until the change is over.
spec fn Reverb.is_sound(self, block: [F32], offset: Int) -> Bool {
  0 <= offset <= @show.layout.period - block.size and every at in 0..block.size {
    if @fader.playing.change is some(change) and offset + at < change.remaining {
      crossfade.is_mix(
        block[at],
        change.gains(offset + at),
        @entering[offset + at],
        @leaving[offset + at],
      )
    } else {
      identical(block[at], @entering[offset + at])
    }
  }
}

simd fn Reverb.play_block(edit self, edit block: [F32]) -> Played {
  require block.size == @show.layout.block

  claim result.silenced == (old block).count(sample => not sample.abs() <= 4_294_967_296.0)
  claim @has_setup_of(old self)
  claim @has_taken(old block, old self)
  claim if succeeds { work.covers_calls(result.work) }
  claim 0 < @played and result.work <= @show.most_work(@played - 1)
  claim @has_moved_on(old self) and @is_sound(block, (@played - 1) * block.size)
  claim never panics

  simd512.enable()
  var done = if @played == @show.layout.blocks_per_period { @start_period() } else { 0 }
  prove @show.most_work(@played) <= @budget

  // Refusing the block would make one bad sample into a dropout.
  silenced = samples.clean(edit block)
  @input.push(block)

  done += @convolve_near()
  done += @mix(edit block, @played * block.size)
  done += @finish_block()
  Played { work: done, silenced }
}

// Takes this period's sound from the far level, and plans the next one's. This and the helpers
// below return the work that they did.
simd fn Reverb.start_period(edit self) -> Int {
  require @played == @show.layout.blocks_per_period

  claim 0 <= result <= @show.start_work() and @played == 0
  claim @has_setup_of(old self)
  claim every ahead: Size { @forecast(ahead) == (old self).forecast(ahead) }

  simd512.enable()
  @played = 0
  period = @show.layout.period
  @fader.start_period(period)
  @entering.fill(0.0)
  if @fader.playing.change is not none { @leaving.fill(0.0) }

  upcoming = @fader.upcoming
  var done = if upcoming.fold is none { 0 } else { @fader.rooms() * work.room_gain }
  edit far = @far else return done
  done += far.deliver(@memory, @far_offset, edit @entering, edit @leaving)
  @far_offset = if @far_offset + 2 * period <= far.level.hop { @far_offset + period } else { 0 }
  input_at: Size? = if @far_offset == 0 { @input.back(2 * far.level.bins) } else { none }
  far.plan(upcoming, upcoming.fold, input_at)
  done
}

// Convolves each near level whose hop starts with this block.
inline fn Reverb.convolve_near(edit self) -> Int {
  proved require @played < @show.layout.blocks_per_period

  claim 0 <= result <= @show.near_work(@played, @near.size)
  claim @has_setup_of(old self)
  claim if succeeds { work.covers_calls(result) }
  claim every convolver in @near { convolver.is_in(@fader.playing.room) }
  claim never panics

  var done = 0
  for index in 0..@near.size {
    // The levels so far have kept to their limits.
    invariant 0 <= done <= @show.near_work(@played, index) and work.covers_calls(done)

    // They have also taken up any change of room.
    invariant every at in 0..index { @near[at].is_in(@fader.playing.room) }

    proof budget.near_work_grows(@show, @played, index + 1, @near.size)
    done += @convolve_level(index)
  }

  done
}

inline fn Reverb.convolve_level(edit self, index: Size) -> Int {
  require index < @near.size
  proved require @played < @show.layout.blocks_per_period

  claim 0 <= result <= @show.hop_work(@played, @show.near[index]) <= 1 << 60
  claim if succeeds { @near[index].has_paid(result) and work.covers_calls(result) }
  claim every at, convolver in @near {
    if at == index or (old @near)[at].is_in(@fader.playing.room) {
      convolver.is_in(@fader.playing.room)
    }
  }

  claim never panics

  edit convolver = @near[index]
  (block, hop) = (@show.layout.block, convolver.level.hop)
  offset = @played * block
  if offset % hop != 0 { return 0 }

  proof layout.whole_hops(@show.layout.period, hop, offset)

  // Only the first level hears the block that's being played.
  lag = if index == 0 { 0 } else { block }
  fold = if offset == 0 { @fader.playing.fold } else { none }
  convolver.plan(@fader.playing, fold, @input.back(2 * convolver.level.bins + lag))
  convolving = convolver.run_all(edit @memory, @input)
  delivering = convolver.deliver(
    @memory,
    0,
    edit @entering[offset..offset + hop],
    edit @leaving[offset..offset + hop],
  )
  convolving + delivering
}

// Counts the block as played, and does its share of the far level's work.
inline fn Reverb.finish_block(edit self) -> Int {
  proved require @played < @show.layout.blocks_per_period
  proved require every convolver in @near { convolver.is_in(@fader.playing.room) }

  claim 0 <= result <= @show.far_work(old @played) and @played == old @played + 1
  claim @has_setup_of(old self)
  claim if succeeds {
    work.covers_calls(result) and if @far is some(far) { far.has_paid(result) }
  }

  @played += 1
  edit far = @far else return 0
  if not far.is_busy() { return 0 }
  far.run(edit @memory, @input, @show.schedule[@played - 1], @show.schedule[@played])
}

// Writes the sound of the block that starts `offset` samples into the period.
inline fn Reverb.mix(self, edit block: [F32], offset: Size) -> Int {
  require block.size == @show.layout.block, offset + block.size <= @show.layout.period

  claim 0 <= result <= @show.mix_work()
  claim @is_sound(block, offset)

  sound = @entering[offset..offset + block.size]
  for at in 0..block.size { block[at] = sound[at] }

  change = @fader.playing.change else return block.size * work.sample
  crossfade.apply(change, offset, edit block, @leaving[offset..offset + block.size])
  block.size * (work.sample + work.crossfade)
}
