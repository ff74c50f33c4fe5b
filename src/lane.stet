// Convolves one stream of input with a steady room, or through changes from room to room.

import cpu/simd512
import ./arena { Arena }
import ./budget { Show }
import ./convolver { Convolver }
import ./crossfade
import ./fader { Cue, Fader, Position, Scene }
import ./fft { Transform }
import ./layout { Level }
import ./ring { Ring }
import ./room { FilterBank }
import ./samples
import ./work

// What happened in a block.
pub data Played {
  // The work that it took, which is never more than the budget.
  work: Int,
  // How many of its samples were played as silence, being NaNs, infinities, or beyond 2^32.
  silenced: Size,
}

pub type Lane {
  pub readonly show: Show,
  pub readonly fader: Fader,
  input: Ring,
  // The convolvers' buffers.
  memory: List<F32>,
  near: List<Convolver>,
  far: Convolver?,
  // How far into the far level's hop the next period's sound starts.
  far_offset: Size = 0,
  // Each level adds its part of this period's sound to these.
  entering: List<F32>,
  leaving: List<F32>,
  // How many of the period's blocks have been played.
  pub readonly played: Size,
}
  claim @fader.rooms() == @show.rooms and @played <= @show.layout.blocks_per_period
  claim @entering.size == @show.layout.period and @leaving.size == @show.layout.period
  claim @input.block == @show.layout.block
  claim @near.size == @show.near.size and (@far is none) == (@show.far is none)
  claim every index in 0..@near.size { @is_ready(@near[index], @show.near[index]) }
  claim if @far is some(far) and @show.far is some(level) {
    @is_ready(far, level) and @far_offset + @show.layout.period <= level.hop
  }

  // A hop is only ever played once all of its steps have been done, once each and in order.
  claim every convolver in @near { convolver.is_finished() }
  claim if @far is some(far) { far.has_done(@show.schedule[@played]) }

  // Every level convolves with the fader's room. The far one works a period ahead, and the near
  // ones take up a change in its first block.
  claim every convolver in @near {
    convolver.is_in(@fader.playing.room) or (@played == 0 and @fader.playing.fold is not none)
  }

  claim if @far is some(far) { far.is_in(@fader.upcoming.room) }
  claim @show.is_within(Int.max_value())

// Whether it still has all that it was started with.
pub spec fn Lane.has_setup_of(self, before: Lane) -> Bool {
  identical(@show, before.show)
    and (every index, convolver in @near { convolver.has_rooms_of(before.near[index]) })
    and if @far is some(far) and before.far is some(earlier) { far.has_rooms_of(earlier) }
}

// Whether the two have the same rooms, and are as far into a period.
pub spec fn Lane.is_beside(self, other: Lane) -> Bool {
  @has_setup_of(other) and @played == other.played
}

// Where the sound will be after this many more samples, if no more cues come.
pub spec fn Lane.forecast(self, ahead: Int) -> Position {
  @fader.forecast(@show.layout.period, @played * @show.layout.block + ahead)
}

spec fn Lane.is_ready(self, convolver: Convolver, level: Level) -> Bool {
  convolver.level == level
    and convolver.rooms() == @show.rooms
    and convolver.memory_size <= @memory.size
    and convolver.can_hear(@input)
    and 2 * level.bins + @input.block <= @input.size
}

// Starts in `room`, in silence. It shares memory with these rooms and transforms.
pub fn Lane.new(
  take show: Show,
  rooms: [FilterBank],
  transforms: [Frozen<Transform>],
  room: Size,
) -> Lane {
  proved require room < rooms.size, show.rooms == rooms.size, show.is_within(Int.max_value())

  claim identical(result.show, old show) and result.has_rooms(rooms, transforms)
  claim result.played == result.show.layout.blocks_per_period
  claim every ahead: Size { result.forecast(ahead) == Position { room } }

  var near = List<Convolver>(), far: Convolver? = none, arena = Arena.new(), widest = 0
  for index, level in show.near {
    invariant near.size == index
    invariant every at in 0..index {
      near[at].level == show.near[at]
        and near[at].rooms() == rooms.size
        and not near[at].is_busy()
        and near[at].is_in(room)
        and has_level(near[at], rooms, transforms, at)
        and near[at].memory_size <= arena.size
        and 2 * near[at].level.bins <= widest
    }

    near.push(convolver_for(rooms, transforms, index, level, room, edit arena))
    widest = max(widest, 2 * level.bins)
  }

  if show.far is some(level) {
    far = convolver_for(rooms, transforms, near.size, level, room, edit arena)
    widest = max(widest, 2 * level.bins)
  }

  Lane {
    show,
    fader: Fader.new(rooms.size, room),
    input: Ring.new(widest + show.layout.period, show.layout.block),
    memory: arena.allocate(),
    near,
    far,
    entering: samples.silence(show.layout.period),
    leaving: samples.silence(show.layout.period),
    played: show.layout.blocks_per_period,
  }
}

fn convolver_for(
  rooms: [FilterBank],
  transforms: [Frozen<Transform>],
  index: Size,
  level: Level,
  room: Size,
  edit arena: Arena,
) -> Convolver {
  claim has_level(result, rooms, transforms, index) and result.is_in(room)

  // allow(slow-guard): It goes through the rooms once, before the show.
  Convolver.new(level, transforms[index], rooms.map(each => each.filter(index)), room, edit arena)
}

// Whether every level has each of these rooms.
pub spec fn Lane.has_rooms(self, rooms: [FilterBank], transforms: [Frozen<Transform>]) -> Bool {
  @fader.rooms() == rooms.size
    and (every index, convolver in @near { has_level(convolver, rooms, transforms, index) })
    and if @far is some(far) { has_level(far, rooms, transforms, @near.size) }
}

// Whether the convolver has this level of each room under that room's number, and its transform.
spec fn has_level(
  convolver: Convolver,
  rooms: [FilterBank],
  transforms: [Frozen<Transform>],
  index: Int,
) -> Bool {
  0 <= index < transforms.size
    and identical(convolver.transform, transforms[index])
    and convolver.filters.size == rooms.size
    and every number, room in rooms { room.has_filter(index, convolver.filters[number]) }
}

// Replaces any cue that's still waiting for a period to start.
pub fn Lane.cue(edit self, cue: Cue) {
  require cue.room < @fader.rooms()

  @fader.cue(cue)
}

// Calls off any cue that's still waiting for a period to start.
pub fn Lane.withdraw_cue(edit self) { @fader.withdraw_cue() }

// Waits for the same cue as the other lane, or for none if that one isn't waiting.
pub fn Lane.copy_cue_from(edit self, other: Lane) {
  require other.fader.rooms() == @fader.rooms()

  if other.fader.waiting is some(cue) { @cue(cue) } else { @withdraw_cue() }
}

// Whether the room will already be steady by the time that a new cue could start.
pub fn Lane.will_be_in(self, room: Size) -> Bool {
  claim result == @fader.settles_in(room, @show.layout.period)

  scene = @fader.upcoming.after(@show.layout.period)
  scene.room == room and scene.change is none
}

// Which of a period's blocks it will play next.
pub inline fn Lane.next_block(self) -> Size {
  if @played == @show.layout.blocks_per_period { 0 } else { @played }
}

// Starts again in `room`, in silence, between periods. This is quick, however long the rooms are.
pub fn Lane.restart(edit self, room: Size) {
  proved require room < @show.rooms, @played == @show.layout.blocks_per_period

  claim @has_setup_of(old self) and @played == old @played
  claim identical(@fader.playing, Scene { room }) and identical(@fader.upcoming, Scene { room })
  claim @fader.waiting == old @fader.waiting

  @fader.restart(room)
  @input.forget()
  for edit convolver in @near { convolver.restart(room) }
  if edit @far is some(far) { far.restart(room) }
}

// Whether it's one block further on, and has that block in its input, with bad samples as silence.
pub spec fn Lane.has_taken(self, block: [F32], before: Lane) -> Bool {
  @played == (if before.played == @show.layout.blocks_per_period { 1 } else { before.played + 1 })
    and every at, given in block {
      samples.is_cleaned(@input.pushed_after(before.input, at), given)
    }
}

// Whether the forecast is as it was a block ago, including for the block that has just been played.
pub spec fn Lane.has_moved_on(self, before: Lane) -> Bool {
  every ahead: Size {
    @forecast(ahead - @show.layout.block) == before.forecast(ahead)
  }
}

// Whether this is the period's sound from `offset` on: the room that's being entered, mixed with
// what's being left at the playing scene's gains, until the change is over.
pub spec fn Lane.is_sound(self, block: [F32], offset: Int) -> Bool {
  0 <= offset <= @show.layout.period - block.size and every at in 0..block.size {
    if @fader.playing.change is some(change) and offset + at < change.remaining {
      crossfade.is_mix(
        block[at],
        change.gains(offset + at),
        @entering[offset + at],
        @leaving[offset + at],
      )
    } else {
      identical(block[at], @entering[offset + at])
    }
  }
}

// Replaces a block of input with its sound.
pub simd fn Lane.play_block(edit self, edit block: [F32]) -> Played {
  require block.size == @show.layout.block

  claim result.silenced == (old block).count(sample => not sample.abs() <= 4_294_967_296.0)
  claim @has_setup_of(old self)
  claim @has_taken(old block, old self)
  claim if succeeds { work.covers_calls(result.work) }
  claim 0 < @played and 0 <= result.work <= @show.lane_work(@played - 1)
  claim @has_moved_on(old self) and @is_sound(block, (@played - 1) * block.size)
  claim never panics

  simd512.enable()
  var done = if @played == @show.layout.blocks_per_period { @start_period() } else { 0 }
  prove @show.lane_work(@played) <= Int.max_value()

  // Refusing the block would make one bad sample into a dropout.
  silenced = samples.clean(edit block)
  @input.push(block)

  done += @convolve_near()
  done += @mix(edit block, @played * block.size)
  done += @finish_block()
  Played { work: done, silenced }
}

// Takes this period's sound from the far level, and plans the next one's. This and the helpers
// below return the work that they did.
simd fn Lane.start_period(edit self) -> Int {
  require @played == @show.layout.blocks_per_period

  claim 0 <= result <= @show.start_work() and @played == 0
  claim @has_setup_of(old self)
  claim every ahead: Size { @forecast(ahead) == (old self).forecast(ahead) }

  simd512.enable()
  @played = 0
  period = @show.layout.period
  @fader.start_period(period)
  @entering.fill(0.0)
  if @fader.playing.change is not none { @leaving.fill(0.0) }

  upcoming = @fader.upcoming
  var done = if upcoming.fold is none { 0 } else { @fader.rooms() * work.room_gain }
  edit far = @far else return done
  done += far.deliver(@memory, @far_offset, edit @entering, edit @leaving)
  @far_offset = if @far_offset + 2 * period <= far.level.hop { @far_offset + period } else { 0 }
  input_at: Size? = if @far_offset == 0 { @input.back(2 * far.level.bins) } else { none }
  far.plan(upcoming, upcoming.fold, input_at)
  done
}

// Convolves each near level whose hop starts with this block.
inline fn Lane.convolve_near(edit self) -> Int {
  proved require @played < @show.layout.blocks_per_period

  claim 0 <= result <= @show.near_work(@played, @near.size)
  claim @has_setup_of(old self)
  claim if succeeds { work.covers_calls(result) }
  claim every convolver in @near { convolver.is_in(@fader.playing.room) }
  claim never panics

  var done = 0
  for index in 0..@near.size {
    // The levels so far have kept to their limits.
    invariant 0 <= done <= @show.near_work(@played, index) and work.covers_calls(done)

    // They have also taken up any change of room.
    invariant every at in 0..index { @near[at].is_in(@fader.playing.room) }

    proof budget.near_work_grows(@show, @played, index + 1, @near.size)
    done += @convolve_level(index)
  }

  done
}

inline fn Lane.convolve_level(edit self, index: Size) -> Int {
  require index < @near.size
  proved require @played < @show.layout.blocks_per_period

  claim 0 <= result <= @show.hop_work(@played, @show.near[index]) <= 1 << 60
  claim if succeeds { @near[index].has_paid(result) and work.covers_calls(result) }
  claim every at, convolver in @near {
    if at == index or (old @near)[at].is_in(@fader.playing.room) {
      convolver.is_in(@fader.playing.room)
    }
  }

  claim never panics

  edit convolver = @near[index]
  (block, hop) = (@show.layout.block, convolver.level.hop)
  offset = @played * block
  if offset % hop != 0 { return 0 }

  proof layout.whole_hops(@show.layout.period, hop, offset)

  // Only the first level hears the block that's being played.
  lag = if index == 0 { 0 } else { block }
  fold = if offset == 0 { @fader.playing.fold } else { none }
  convolver.plan(@fader.playing, fold, @input.back(2 * convolver.level.bins + lag))
  convolving = convolver.run_all(edit @memory, @input)
  delivering = convolver.deliver(
    @memory,
    0,
    edit @entering[offset..offset + hop],
    edit @leaving[offset..offset + hop],
  )
  convolving + delivering
}

// Counts the block as played, and does its part of the far level's work.
inline fn Lane.finish_block(edit self) -> Int {
  proved require @played < @show.layout.blocks_per_period
  proved require every convolver in @near { convolver.is_in(@fader.playing.room) }

  claim 0 <= result <= @show.far_work(old @played) and @played == old @played + 1
  claim @has_setup_of(old self)
  claim if succeeds {
    work.covers_calls(result) and if @far is some(far) { far.has_paid(result) }
  }

  @played += 1
  edit far = @far else return 0
  if not far.is_busy() { return 0 }
  far.run(edit @memory, @input, @show.schedule[@played - 1], @show.schedule[@played])
}

// Writes the sound of the block that starts `offset` samples into the period.
inline fn Lane.mix(self, edit block: [F32], offset: Size) -> Int {
  require block.size == @show.layout.block, offset + block.size <= @show.layout.period

  claim 0 <= result <= @show.mix_work()
  claim @is_sound(block, offset)

  sound = @entering[offset..offset + block.size]
  for at in 0..block.size { block[at] = sound[at] }

  change = @fader.playing.change else return block.size * work.sample
  crossfade.apply(change, offset, edit block, @leaving[offset..offset + block.size])
  block.size * (work.sample + work.crossfade)
}
