// Divides a performer's input among lanes, and adds up their sound.
//
// A ring-out starts an empty lane in its room, and the one that was current moves to its place and
// carries on. Each lane takes its ring-out's share of the input, and passes the rest to the one
// before it. An ordinary cue goes to them all, so once it's over they add up to one convolution.

import ./budget { Show }
import ./crossfade
import ./fader { Cue, Position, Scene }
import ./lane { Lane, Played }
import ./places { Places }
import ./samples
import ./work

pub type Lanes {
  pub readonly current: Lane,
  pub readonly places: Places,
  // Each place's lane. That of a free place isn't played.
  pub readonly earlier: List<Lane>,
  // A block of one earlier lane's input, and of the input for those before it.
  share: List<F32>,
  rest: List<F32>,
}
  claim @earlier.size == @current.show.places and @places.ring_outs.size == @current.show.places
  claim @places.period == @current.show.layout.period and @places.longest == @current.show.longest
  claim @current.show.places == 0
    or (@share.size == @current.show.layout.block and @rest.size == @current.show.layout.block)

  // The lanes have the same rooms, and those that are played keep in step.
  claim every lane in @earlier { lane.has_setup_of(@current) }
  claim every index, lane in @earlier {
    lane.played
      == if index < @places.held { @current.played } else { @current.show.layout.blocks_per_period }
  }

  claim if @places.upcoming is some(cue) { cue.room < @current.show.rooms }
  claim if @places.waiting is some(cue) { cue.room < @current.show.rooms }

  // Two cues never start together.
  claim @current.fader.waiting is none or @places.waiting is none

// Whether it's a block further on. The places change only as a period starts, and the current lane
// carries on unless a ring-out starts then.
pub spec fn Lanes.has_moved_on(self, before: Lanes) -> Bool {
  if before.current.played < @current.show.layout.blocks_per_period {
    return identical(@places, before.places) and @current.has_moved_on(before.current)
  }

  @places.follows(before.places)
    and if before.places.upcoming is some(cue) {
      @current.forecast(-@current.show.layout.block) == Position { room: cue.room }
    } else {
      @current.has_moved_on(before.current)
    }
}

pub spec fn Lanes.is_waiting(self, ordinary: Cue?, ring_out: Cue?) -> Bool {
  @current.fader.waiting == ordinary and @places.waiting == ring_out
}

// Takes a lane that hasn't been played. The others share its rooms.
pub fn Lanes.new(take current: Lane) -> Lanes {
  proved require current.played == current.show.layout.blocks_per_period

  claim identical(result.current, old current)
  claim result.places.held == 0 and result.places.upcoming is none and result.places.waiting is none

  show = current.show
  scratch_size = if show.places == 0 { 0 } else { show.layout.block }
  earlier = List.filled_by(show.places, _ => current)
  Lanes {
    places: Places.new(show.places, show.layout.period, show.longest),
    earlier,
    share: samples.silence(scratch_size),
    rest: samples.silence(scratch_size),
    current,
  }
}

// Gives an ordinary cue, which replaces one of either kind that's waiting.
pub fn Lanes.cue(edit self, cue: Cue) {
  proved require cue.room < @current.show.rooms

  @places.withdraw_cue()
  @current.cue(cue)
}

// The same for a ring-out. Returns false if it has to be an ordinary cue, for want of a place.
pub fn Lanes.ring_out(edit self, cue: Cue) -> Bool {
  proved require cue.room < @current.show.rooms

  claim result == ((old self).will_be_in(cue.room) or not (old @places).will_be_full())

  needs_place = not @will_be_in(cue.room)
  if needs_place and not @places.will_have_one() {
    @cue(cue)
    return false
  }

  @current.withdraw_cue()
  if needs_place { @places.cue(cue) } else { @places.withdraw_cue() }
  true
}

// Whether all of the input will be going to this room alone, by the time that a new cue starts.
pub fn Lanes.will_be_in(self, room: Size) -> Bool {
  period = @current.show.layout.period
  if @places.upcoming is some(cue) {
    if cue.room != room { return false }
    if cue.length <= period { return true }
  }

  fed = @earlier[..@places.fed_at(2 * period)]
  @current.will_be_in(room) and fed.all(lane => lane.will_be_in(room))
}

// Replaces a block of input with its sound.
pub fn Lanes.play_block(edit self, edit block: [F32]) -> Played {
  proved require block.size == @current.show.layout.block

  claim result.silenced == (old block).count(sample => not sample.abs() <= 4_294_967_296.0)
  claim @current.has_setup_of(old @current)
  claim if succeeds { work.covers_calls(result.work) }
  claim 0 < @current.played
    and result.work <= @current.show.work_with(@places.held, @current.played - 1)
  claim result.work <= @current.show.most_work(@current.played - 1)
  claim @has_moved_on(old self)
  claim if @places.held == 0 {
    @current.has_taken(old block, old @current)
      and @current.is_sound(block, (@current.played - 1) * block.size)
  }

  claim never panics

  if @current.played == @current.show.layout.blocks_per_period { @start_period() }
  if @places.held == 0 { @current.play_block(edit block) } else { @play_shares(edit block) }
}

fn Lanes.play_shares(edit self, edit block: [F32]) -> Played {
  proved require block.size == @current.show.layout.block, @places.held > 0

  spec number = (old @current).next_block()

  claim result.silenced == (old block).count(sample => not sample.abs() <= 4_294_967_296.0)
  claim @current.has_setup_of(old @current) and @current.has_moved_on(old @current)
  claim if succeeds { work.covers_calls(result.work) }
  claim @current.played == number + 1
    and result.work <= @current.show.work_with(@places.held, number)
  claim never panics

  // A share of a huge sample might be small enough to be played.
  silenced = samples.clean(edit block)
  offset = @current.next_block() * block.size
  crossfade.divide(@places.ring_outs[0], offset, edit block, edit @rest)
  var done = @current.play_block(edit block).work
  for index in 0..@places.held {
    // The lanes so far have kept to their limits.
    invariant 0 <= done <= @current.show.work_with(index, number) and work.covers_calls(done)

    // Only those have been played.
    invariant every at, lane in @earlier {
      lane.has_setup_of(@current)
        and if at < index { lane.played == number + 1 } else { identical(lane, (old @earlier)[at]) }
    }

    swap(edit @share, edit @rest)
    if index + 1 < @places.held {
      crossfade.divide(@places.ring_outs[index + 1], offset, edit @share, edit @rest)
    }

    proof budget.places_add_work(@current.show, number, index + 1)
    done += @earlier[index].play_block(edit @share).work + block.size * work.share
    for at in 0..block.size { block[at] += @share[at] }
  }

  Played { work: done, silenced }
}

// Starts any ring-out that's due, and hands any ordinary cue to each lane that can be heard.
fn Lanes.start_period(edit self) {
  proved require @current.played == @current.show.layout.blocks_per_period

  claim @current.is_beside(old @current) and @places.follows(old @places)
  claim if old @places.upcoming is none {
    identical(@current, old @current)
  } else {
    @places.held > 0
  }

  // A ring-out's lane is steady in its room, and the one before it carries on with its changes.
  claim if old @places.upcoming is some(cue) {
    identical(@current.fader.upcoming, Scene { room: cue.room })
      and identical(@earlier[0].fader.upcoming, old @current.fader.upcoming)
  }

  claim @current.fader.waiting == old @current.fader.waiting
  claim every index in 0..@places.held { @earlier[index].fader.waiting == @current.fader.waiting }
  claim never panics

  ring_out = @places.upcoming
  @places.start_period()
  if ring_out is some(cue) { @start_lane(cue.room) }
  @pass_on_cue()
}

// Each lane moves along by one, and the first that was free starts in the room as the current one.
fn Lanes.start_lane(edit self, room: Size) {
  proved require room < @current.show.rooms, @places.held > 0, @places.waiting is none
  proved require @current.played == @current.show.layout.blocks_per_period

  claim @current.is_beside(old @current) and @current.fader.waiting == old @current.fader.waiting
  claim identical(@current.fader.upcoming, Scene { room })
  claim identical(@earlier[0], old @current)
  claim every index in 1..@places.held { identical(@earlier[index], (old @earlier)[index - 1]) }
  claim never panics

  for index in 0..@places.held {
    invariant @current.is_beside(old @current)
      and every lane in @earlier { lane.is_beside(old @current) }

    invariant identical(@current, if index == 0 { old @current } else { (old @earlier)[index - 1] })

    swap(edit @current, edit @earlier[index])
  }

  @current.restart(room)
  @current.copy_cue_from(@earlier[0])
}

// Gives any ordinary cue that's waiting to the earlier lanes too.
fn Lanes.pass_on_cue(edit self) {
  claim every index in 0..@places.held {
    @earlier[index].fader.waiting == @current.fader.waiting
      and identical(@earlier[index].fader.upcoming, (old @earlier)[index].fader.upcoming)
  }

  claim never panics

  for index in 0..@places.held {
    invariant every at, lane in @earlier {
      lane.is_beside((old @earlier)[at])
        and identical(lane.fader.upcoming, (old @earlier)[at].fader.upcoming)
        and if at < index { lane.fader.waiting == @current.fader.waiting }
    }

    @earlier[index].copy_cue_from(@current)
  }
}
