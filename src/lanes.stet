// Divides a performer's input among lanes, and adds up their sound.
//
// A ring-out starts an empty lane in its room, and the one that was current moves to its place and
// carries on. Each lane takes its ring-out's share of the input, and passes the rest to the one
// before it. An ordinary cue goes to them all, so once it's over they add up to one convolution.

import ./budget { Show }
import ./crossfade
import ./fader { Cue }
import ./lane { Lane, Played }
import ./places { Places }
import ./samples
import ./work

pub type Lanes {
  pub readonly show: Show,
  pub readonly current: Lane,
  pub readonly places: Places,
  // Each place's lane. That of a free place isn't played.
  pub readonly earlier: List<Lane>,
  // A block of one earlier lane's input, and of the input for those before it.
  share: List<F32>,
  rest: List<F32>,
}
  claim identical(@current.show, @show)
  claim @earlier.size == @show.places and @places.ring_outs.size == @show.places
  claim @places.period == @show.layout.period and @places.longest == @show.longest
  claim @show.places == 0
    or (@share.size == @show.layout.block and @rest.size == @show.layout.block)

  // The lanes have the same rooms, and those that are played keep in step.
  claim every lane in @earlier { lane.has_setup_of(@current) }
  claim every index, lane in @earlier {
    lane.played
      == if index < @places.held { @current.played } else { @show.layout.blocks_per_period }
  }

  // Two cues never start together.
  claim @current.fader.waiting is none or @places.waiting is none

// Takes a lane that hasn't been played. The others share its rooms.
pub fn Lanes.new(take current: Lane) -> Lanes {
  proved require current.played == current.show.layout.blocks_per_period

  claim identical(result.current, old current)
  claim result.places.held == 0 and result.places.upcoming is none and result.places.waiting is none

  show = current.show
  scratch_size = if show.places == 0 { 0 } else { show.layout.block }
  earlier = List.filled_by(show.places, _ => current)
  Lanes {
    show,
    places: Places.new(show.places, show.layout.period, show.longest),
    earlier,
    share: samples.silence(scratch_size),
    rest: samples.silence(scratch_size),
    current,
  }
}

// Gives an ordinary cue, which replaces one of either kind that's waiting.
pub fn Lanes.cue(edit self, cue: Cue) {
  proved require cue.room < @show.rooms

  @places.cue(none)
  @current.cue(cue)
}

// The same for a ring-out. Returns false if it has to be an ordinary cue, for want of a place.
pub fn Lanes.ring_out(edit self, cue: Cue) -> Bool {
  proved require cue.room < @show.rooms

  needs_place = not @will_be_in(cue.room)
  if needs_place and not @places.will_have_one() {
    @cue(cue)
    return false
  }

  @current.cue(none)
  @places.cue(if needs_place { cue } else { none })
  true
}

// Whether all of the input will be going to this room alone, by the time that a new cue starts.
fn Lanes.will_be_in(self, room: Size) -> Bool {
  period = @show.layout.period
  if @places.upcoming is some(cue) {
    if cue.room != room { return false }
    if cue.length <= period { return true }
  }

  sharing = @earlier[..@places.sharing_at(2 * period)]
  @current.will_be_in(room) and sharing.all(lane => lane.will_be_in(room))
}

// Replaces a block of input with its sound.
pub fn Lanes.play_block(edit self, edit block: [F32]) -> Played {
  proved require block.size == @show.layout.block

  if @current.played == @show.layout.blocks_per_period { @start_period() }
  if @places.held == 0 { return @current.play_block(edit block) }

  // A share of a huge sample might be small enough to be played.
  silenced = samples.clean(edit block)
  offset = @current.next_block() * block.size
  crossfade.divide(@places.ring_outs[0], offset, edit block, edit @rest)
  var done = @current.play_block(edit block).work
  for index in 0..@places.held {
    swap(edit @share, edit @rest)
    if index + 1 < @places.held {
      crossfade.divide(@places.ring_outs[index + 1], offset, edit @share, edit @rest)
    }

    done += @earlier[index].play_block(edit @share).work + block.size * work.share
    for at in 0..block.size { block[at] += @share[at] }
  }

  Played { work: done, silenced }
}

// Starts any ring-out that's due, and hands any ordinary cue to each lane that can be heard.
fn Lanes.start_period(edit self) {
  proved require @current.played == @show.layout.blocks_per_period

  (ring_out, ordinary) = (@places.upcoming, @current.fader.waiting)
  @places.start_period()
  if ring_out is some(cue) {
    // Each lane moves along by one, and the first that was free becomes the current one.
    for index in 0..@places.held { swap(edit @current, edit @earlier[index]) }
    @current.restart(cue.room)
    @current.cue(ordinary)
  }

  for index in 0..@places.held { @earlier[index].cue(ordinary) }
}
