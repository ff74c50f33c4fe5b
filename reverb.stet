// A convolution reverb that moves from one room to another without a click.
//
// Before the show, load each room into a Setup, and trim any whose loudness is wrong. Then start
// a Reverb for each performer, and call `process` for each block and `cue` or `ring_out` for each
// change of room.

import ./src/budget { PlaceCount, Show }
import ./src/fader { Cue, Position }
import ./src/fft { Transform }
import ./src/lane { Lane }
import ./src/lanes { Lanes }
import ./src/layout { Layout, Level, ResponseSize, Span }
import ./src/room { Room, FilterBank }
import ./src/samples
import ./src/work

// The largest block, in samples.
export const max_block_size = 1 << 20

// The most places for ring-outs that a performer can have.
export const max_places = 4

// The largest factor, either way, that a room can be trimmed by.
export const max_trim: F32 = 16.0

// A change that's asked to be quicker takes this many samples, since it would click otherwise.
export const shortest_change = fader.shortest_change

// Why a call was refused. A call that's refused changes nothing.
pub type Refusal =
  // The block size isn't the one that was set up, or isn't from 1 to max_block_size.
  | bad_block_size
  // No room was loaded with this number.
  | unknown_room
  // A change can't take a negative number of samples.
  | negative_length
  // The response's sample at this index is a NaN, an infinity, or beyond 2^32 either way.
  | bad_sample(Size)
  // With this room, a block could take this much work, which is more than the budget.
  | over_budget(Int)
  // A change between this room and the one with this number would drop out, since their
  // correlation, with any trims, is below -0.75. It's the first such room. Flip one's polarity.
  | cancels_room(Size)
  // The number of places isn't from 0 to max_places.
  | bad_place_count
  // A trim's factor is a NaN, or is beyond max_trim either way.
  | bad_factor

// What happened in a block.
pub type Played = lane.Played

// What will come of a ring-out.
pub data Cued {
  // How many more samples will be played before it starts.
  wait: Size,
  // If this is false, no place will be free, so it's carried out as an ordinary cue.
  rings_out: Bool,
}

// The rooms of a show.
pub type Setup {
  layout: Layout,
  budget: Int,
  places: PlaceCount = 0,
  rooms: List<Room> = [],
  longest: ResponseSize = 0,
  // One for each level that the longest room reaches.
  transforms: List<Frozen<Transform>> = [],
}
  claim every room in @rooms { room.size <= @longest }
  claim @longest == 0 or any room in @rooms { room.size == @longest }
  claim @rooms.is_empty() or @show().is_within(@budget)
  claim every later, room in @rooms {
    every earlier in 0..later { not room.cancels(@rooms[earlier]) }
  }

fn Setup.show(self) -> Show { Show.new(@layout, @longest, @rooms.size, @places) }

// `budget` is the most work that one performer's block may take. A unit of work is about one
// complex multiply-add. Its performers have no places for ring-outs.
export fn Setup.new(block_size: Int, budget: Int) -> Setup fails Refusal {
  claim succeeds == (1 <= block_size <= max_block_size)
  claim if succeeds {
    result.layout.block == block_size and result.budget == budget and result.places == 0
  }

  Setup.with_places(block_size, budget, 0)
}

// Like `new`, but each performer has this many places for ring-outs. Each place needs about as much
// of the budget, and as much memory apart from the rooms, as a performer who has none.
export fn Setup.with_places(block_size: Int, budget: Int, places: Int) -> Setup fails Refusal {
  claim if not 1 <= block_size <= max_block_size {
    fails :bad_block_size
  } else if not 0 <= places <= max_places {
    fails :bad_place_count
  } else {
    succeeds
  }

  claim if succeeds {
    result.layout.block == block_size and result.budget == budget and result.places == places
  }

  block = Span.of(block_size) else fail :bad_block_size
  count = PlaceCount.of(places) else fail :bad_place_count
  Setup { layout: Layout.new(block), budget, places: count }
}

// Copies in a room's impulse response, and returns the room's number. They count up from 0. The
// room is turned down if some series of cues among it and the earlier rooms could break the budget,
// or else if it would cancel one of them, as they're now trimmed.
export fn Setup.load(edit self, response: [F32]) -> Int fails Refusal {
  spec before = old self
  spec with_it = Show.new(
    before.layout,
    max(before.longest, response.size),
    before.rooms.size + 1,
    before.places,
  )
  spec its_levels = before.layout.levels(response.size)
  spec made = Room.new(response, its_levels, before.transforms_for(its_levels))

  claim if not response.all(sample => sample.abs() <= 4_294_967_296.0) {
    fails :bad_sample(_)
  } else if not with_it.is_within(@budget) {
    fails :over_budget(_)
  } else if before.rooms.any(other => made.cancels(other)) {
    fails :cancels_room(_)
  } else {
    succeeds
  }

  claim if fails :cancels_room(number) {
    number < before.rooms.size
      and made.cancels(before.rooms[number])
      and every earlier in 0..number { not made.cancels(before.rooms[earlier]) }
  }

  claim if fails :over_budget(needed) { with_it.needs(needed) and needed > @budget }
  claim if fails :bad_sample(at) {
    at < response.size and not response[at].abs() <= 4_294_967_296.0
  }

  claim if fails { identical(self, before) }
  claim @budget == before.budget and @layout == before.layout and @places == before.places
  claim if succeeds { result == before.rooms.size and @rooms.size == result + 1 }

  // The room is kept as the transforms of just the samples that were given, and no other is
  // touched.
  claim if succeeds {
    @rooms[result].is_made_of(response, @layout.levels(response.size), @transforms)
  }

  claim if succeeds { identical(@rooms[..result], before.rooms[..]) }
  claim before.transforms.size <= @transforms.size
    and identical(@transforms[..before.transforms.size], before.transforms[..])

  if response.find_where(sample => not samples.is_playable(sample)) is some(at) {
    fail :bad_sample(at)
  }

  longest = max(@longest, response.size)
  needed = Show.new(@layout, longest, @rooms.size + 1, @places).peak_work()
  if needed > @budget { fail :over_budget(needed) }

  levels = @layout.levels(response.size)
  transforms = @transforms_for(levels)
  room = Room.new(response, levels, transforms)
  if @rooms.find_where(other => room.cancels(other)) is some(number) { fail :cancels_room(number) }

  @rooms.push(room)
  @transforms = transforms
  @longest = longest
  @rooms.size - 1
}

// The transforms that it has, and any more that these levels need.
fn Setup.transforms_for(self, levels: [Level]) -> List<Frozen<Transform>> {
  missing = levels[min(@transforms.size, levels.size)..]
  @transforms + missing.map(level => Frozen.of(Transform.new(level.bins)))
}

// Makes a room as if each sample that was loaded had been multiplied by `factor`, for performers
// who are started from now on. This replaces the room's last trim. It allocates, so like `load` it
// isn't for the audio thread. It's refused for an unknown room, then for a bad factor, and then if
// the room would cancel another, as that's now trimmed.
export fn Setup.trim(edit self, room: Int, factor: F32) fails Refusal {
  spec before = old self

  claim if not 0 <= room < before.rooms.size {
    fails :unknown_room
  } else if not -16.0 <= factor <= 16.0 {
    fails :bad_factor
  } else if any other in 0..before.rooms.size { before.trim_cancels(room, factor, other) } {
    fails :cancels_room(_)
  } else {
    succeeds
  }

  claim if fails :cancels_room(number) {
    before.trim_cancels(room, factor, number)
      and every earlier in 0..number { not before.trim_cancels(room, factor, earlier) }
  }

  // Silencing a room always works, and so does changing just its loudness.
  claim if fails :cancels_room(_) {
    factor != 0.0 and not is_same_sign(factor, before.rooms[room].factor())
  }

  claim if fails { identical(self, before) }
  claim identical(self, Setup { ..before, rooms: @rooms }) and identical(@show(), before.show())
  claim if succeeds { @rooms[room].is_trim_of(before.rooms[room], factor) }
  claim @rooms.size == before.rooms.size and every other in 0..@rooms.size {
    other == room or identical(@rooms[other], before.rooms[other])
  }

  if not 0 <= room < @rooms.size { fail :unknown_room }
  if not factor.abs() <= max_trim { fail :bad_factor }

  trimmed = @rooms[room].trimmed(factor)
  for number in 0..@rooms.size {
    if @would_cancel(room, trimmed, number) { fail :cancels_room(number) }
  }

  @rooms[room] = trimmed
}

// Whether `trimmed` would cancel another room, if it took the place of `room`. The later of the two
// is always compared with the earlier, as in `load`, so that a pair is always rounded the same way.
fn Setup.would_cancel(self, room: Size, trimmed: Room, other: Size) -> Bool {
  if other == room { return false }
  if other < room { trimmed.cancels(@rooms[other]) } else { @rooms[other].cancels(trimmed) }
}

// Whether the trim would leave these two rooms canceling each other.
spec fn Setup.trim_cancels(self, room: Int, factor: F32, other: Int) -> Bool {
  0 <= room < @rooms.size
    and ((0 <= other < room and @rooms[room].trimmed(factor).cancels(@rooms[other]))
      or (room < other < @rooms.size and @rooms[other].cancels(@rooms[room].trimmed(factor))))
}

spec fn is_same_sign(a: F32, b: F32) -> Bool { (a > 0.0 and b > 0.0) or (a < 0.0 and b < 0.0) }

// The most work that a block can take with the rooms that are loaded, whatever the cues. This
// allocates, so ask before the show.
export fn Setup.peak_work(self) -> Int {
  claim @show().needs(result)
  claim @rooms.is_empty() or result <= @budget

  @show().peak_work()
}

type CueKind = ordinary | ring_out

// A cue that was accepted, with the kind that was asked for, and what a repeat of it is told.
data AcceptedCue { kind: CueKind, cue: Cue, answer: Cued }

// One performer's reverberation. It may outlive the Setup that started it.
pub type Reverb { budget: Int, lanes: Lanes, last: AcceptedCue? = none }
  claim @show().is_within(@budget)

inline fn Reverb.show(self) -> read Show { @lanes.current.show }

// Whether it still has all that it was started with.
spec fn Reverb.has_setup_of(self, before: Reverb) -> Bool {
  @budget == before.budget and @lanes.current.has_setup_of(before.lanes.current)
}

// Starts a reverb in the given room, in silence. This allocates all the memory that it will need.
// It has its own copy of the rooms, and shares nothing with the Setup or any other performer, so it
// can play on a thread of its own.
export fn Setup.start(self, room: Int) -> Reverb fails Refusal {
  claim succeeds == (0 <= room < @rooms.size)
  claim if succeeds { @has_started(result, room) }

  if not 0 <= room < @rooms.size { fail :unknown_room }

  // A plain copy would share each Frozen.
  rooms = @rooms.map(each => each.played().unshared())
  transforms = @transforms.map(transform => Frozen.of(transform.value))
  @start_with(rooms, transforms, room)
}

// Like `start`, but saves memory and time by sharing the Setup's rooms. The Setup and all of its
// sharing performers have to be used from one thread at a time, even after the Setup is dropped.
export fn Setup.start_sharing(self, room: Int) -> Reverb fails Refusal {
  claim same as Setup.start

  if not 0 <= room < @rooms.size { fail :unknown_room }

  @start_with(@played_rooms(), @transforms, room)
}

fn Setup.played_rooms(self) -> List<FilterBank> { @rooms.map(room => room.played()) }

// The performer shares memory with these rooms and transforms, and with nothing else.
fn Setup.start_with(
  self,
  rooms: List<FilterBank>,
  transforms: List<Frozen<Transform>>,
  room: Size,
) -> Reverb {
  proved require identical(rooms, @played_rooms()),
    identical(transforms, @transforms),
    room < @rooms.size

  claim @has_started(result, room)

  Reverb { budget: @budget, lanes: Lanes.new(Lane.new(@show(), rooms, transforms, room)) }
}

// Whether the performer has the Setup's budget and all of its rooms, has had no cue, and is steady
// in this room.
spec fn Setup.has_started(self, reverb: Reverb, room: Int) -> Bool {
  reverb.budget == @budget
    and reverb.show().layout == @layout
    and identical(reverb.show(), @show())
    and (every each in @rooms { each.size <= reverb.show().longest })
    and reverb.lanes.current.has_rooms(@played_rooms(), @transforms)
    and reverb.last is none
    and reverb.lanes.places.held == 0
    and reverb.lanes.places.upcoming is none
    and reverb.lanes.places.waiting is none
    and every ahead: Size { reverb.lanes.current.forecast(ahead) == Position { room } }
}

// Changes to a room over `length` samples, starting from whatever can be heard, even in the middle
// of another change. It moves any tails that are ringing out too. Returns how many more samples
// will be played before the change starts.
//
// A cue with the room and the stretched length of the last one that was accepted is a repeat,
// unless that was asked to ring out. It changes nothing, and returns what's left of that one's
// wait, or 0. Any other length starts a new change, so resend a cue with exactly the same one.
export fn Reverb.cue(edit self, room: Int, length: Int) -> Int fails Refusal {
  spec is_repeat = (old self).was_last_cued(:ordinary, room, max(length, 512))

  claim succeeds == (0 <= room < @show().rooms and length >= 0)
  claim if fails { identical(self, old self) }
  claim @has_setup_of(old self)
  claim if succeeds {
    @was_last_cued(:ordinary, room, max(length, 512))
      and @last is some(last)
      and result == last.answer.wait
  }

  claim if is_repeat { identical(self, old self) }
  claim if succeeds and not is_repeat {
    @lanes.current.fader.waiting is some(cue)
      and cue.room == room
      and cue.length == max(length, 512)
  }

  claim if succeeds and not is_repeat { @lanes.places.waiting is none }

  // Nothing changes during the wait. Then the change starts, and after its length the room is
  // steady.
  claim if succeeds and not is_repeat { 0 < result <= 2 * @show().layout.period }
  claim if succeeds and not is_repeat {
    every ahead: Size {
      @lanes.current.forecast(ahead)
        == if ahead < result {
          (old @lanes.current).forecast(ahead)
        } else if @lanes.current.fader.settles_in(room, @show().layout.period) {
          Position { room }
        } else {
          fader.position_in_change(room, max(length, 512), ahead - result)
        }
    }
  }

  claim never panics
  claim terminates
  claim never allocates
  claim never frees

  @accept(:ordinary, room, length).wait
}

// Sends what's sung to a room, over `length` samples, and lets what was sung before ring out where
// it is. It's refused, stretched and made to wait as `cue` is, and it's carried out as `cue` if it
// needs a place and none will be free. It needs none if all that's sung will already go to its
// room.
//
// It's a repeat if the last cue that was accepted was asked to ring out, with the same room and
// stretched length. That changes nothing, and returns that one's answer, with what's left of its
// wait. Any other length starts a new ring-out, which needs another place if that one is under way.
export fn Reverb.ring_out(edit self, room: Int, length: Int) -> Cued fails Refusal {
  spec is_repeat = (old self).was_last_cued(:ring_out, room, max(length, 512))

  claim succeeds == (0 <= room < @show().rooms and length >= 0)
  claim if fails or is_repeat { identical(self, old self) }
  claim @has_setup_of(old self)
  claim if succeeds {
    @was_last_cued(:ring_out, room, max(length, 512))
      and @last is some(last)
      and result == last.answer
  }

  // It's only an ordinary cue for want of a place, and the answer is what's then waiting.
  claim if succeeds and not is_repeat and @last is some(last) {
    result.wait == @show().layout.cue_delay(@lanes.current.played)
      and if (old @lanes).will_be_in(last.cue.room) {
        result.rings_out and @lanes.is_waiting(none, none)
      } else if (old @lanes.places).will_be_full() {
        not result.rings_out and @lanes.is_waiting(last.cue, none)
      } else {
        result.rings_out and @lanes.is_waiting(none, last.cue)
      }
  }

  claim never panics
  claim terminates
  claim never allocates
  claim never frees

  @accept(:ring_out, room, length)
}

fn Reverb.accept(edit self, kind: CueKind, room: Int, length: Int) -> Cued fails Refusal {
  if not 0 <= room < @show().rooms { fail :unknown_room }
  if length < 0 { fail :negative_length }

  cue = Cue { room, length: max(length, shortest_change) }
  if @last is some(last) and last.kind == kind and last.cue == cue { return last.answer }

  var rings_out = false
  match kind {
    :ordinary => @lanes.cue(cue)
    :ring_out => rings_out = @lanes.ring_out(cue)
  }

  answer = Cued { wait: @show().layout.cue_delay(@lanes.current.played), rings_out }
  @last = AcceptedCue { kind, cue, answer }
  answer
}

spec fn Reverb.was_last_cued(self, kind: CueKind, room: Int, length: Int) -> Bool {
  @last is some(last) and last.kind == kind and last.cue.room == room and last.cue.length == length
}

// Replaces a block of audio with its reverberation, with no delay and none of the dry signal.
export fn Reverb.process(edit self, edit block: [F32]) -> Played fails Refusal {
  claim fails == (block.size != @show().layout.block)
  claim if fails { identical(self, old self) and identical(block, old block) }
  claim @has_setup_of(old self)
  claim if succeeds {
    result.silenced == (old block).count(sample => not sample.abs() <= 4_294_967_296.0)
  }

  claim if succeeds and @lanes.places.held == 0 {
    @lanes.current.has_taken(old block, old @lanes.current)
  }

  claim (@last is none) == (old @last is none)
  claim if succeeds and @last is some(last) and old @last is some(before) {
    last.cue == before.cue
      and last.kind == before.kind
      and last.answer.rings_out == before.answer.rings_out
      and last.answer.wait == max(before.answer.wait - block.size, 0)
  }

  claim if succeeds { result.work <= @budget and work.covers_calls(result.work) }
  claim if succeeds {
    every peak: Int {
      if @show().needs(peak) { result.work <= peak }
    }
  }

  claim if succeeds { @lanes.has_moved_on(old @lanes) }
  claim if succeeds and @lanes.places.held == 0 {
    @lanes.current.is_sound(block, (@lanes.current.played - 1) * block.size)
  }

  claim never panics
  claim terminates
  claim never allocates
  claim never frees

  if block.size != @show().layout.block { fail :bad_block_size }

  if edit @last is some(last) { last.answer.wait = max(last.answer.wait - block.size, 0) }
  @lanes.play_block(edit block)
}
