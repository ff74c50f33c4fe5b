// Decides which ring-outs hold a performer's places, from the cues. It handles no audio.
//
// A ring-out's place keeps the sound that it left behind. That gets no more input once the length
// has passed, and is silent after the longest room's length more. So are the sounds that earlier
// ring-outs left, since their input is a part of that one's.

import ./budget { PlaceCount }
import ./fader { Cue, Length, shortest_change }
import ./layout { ResponseSize, Span }

pub data RingOut {
  length: Length,
  // How many samples of its length are left when the period starts. It goes on below 0.
  remaining: Int,
} where remaining <= length

// The new room's share of the input, `offset` samples into the period.
pub fn RingOut.share(self, offset: Size) -> F64 {
  claim if @remaining == @length and offset == 0 { result.is_near(0.0, 1e-12) }
  claim if offset >= @remaining { result == 1.0 }

  if offset >= @remaining { return 1.0 }
  fader.eased(F64(@length - @remaining + offset) / F64(@length))
}

// A click is a jump in a share. It moves by less than 0.0031 from one sample to the next, even as
// the ring-out ends.
pub proof fn share_never_jumps(ring_out: RingOut, offset: Span) {
  claim (ring_out.share(offset) - ring_out.share(offset - 1)).abs() <= 0.0031

  length = F64(ring_out.length)
  prove 512.0 <= length <= 1e19
  if offset <= ring_out.remaining {
    done = ring_out.length - ring_out.remaining + offset
    (first, second) = (F64(done - 1) / length, F64(done) / length)
    prove (first - second).abs() <= 0.00196
    fader.easing_is_gentle(first, second, 0.00196)
  }
}

// Times here count samples from the start of the playing period, so a new cue starts at two
// periods.
pub type Places {
  pub readonly period: Span,
  pub readonly longest: ResponseSize,
  // One for each place. Only the first `held` mean anything, and the latest is first.
  pub readonly ring_outs: List<RingOut>,
  pub readonly held: PlaceCount = 0,
  // The ring-outs that will start with the next period, and with the one after it.
  pub readonly upcoming: Cue? = none,
  pub readonly waiting: Cue? = none,
}
  claim @held <= @ring_outs.size <= 4

  // No place is held into a period that starts after its time is up.
  claim @holds(@held, 0)

  // A ring-out that has been promised a place will find one free.
  claim if @upcoming is not none { not @holds(@ring_outs.size, @period) }
  claim if @waiting is not none { not @will_be_full() }

// Whether the latest `count` ring-outs that have started will all still hold a place at this time.
pub spec fn Places.holds(self, count: Int, time: Int) -> Bool {
  count <= min(@held, @ring_outs.size)
    and every index in 0..count { time < @ring_outs[index].remaining + @longest }
}

// Whether every place will be held when a new cue starts.
pub spec fn Places.will_be_full(self) -> Bool {
  cue = @upcoming else return @holds(@ring_outs.size, 2 * @period)
  @period < cue.length + @longest and @holds(@ring_outs.size - 1, 2 * @period)
}

pub fn Places.new(count: PlaceCount, period: Span, longest: ResponseSize) -> Places {
  unused = RingOut { length: shortest_change, remaining: 0 }
  Places { period, longest, ring_outs: List.filled(count, unused) }
}

// How many of the held places get a share of the input at this time. They're the latest ones.
pub fn Places.fed_at(self, time: Int) -> Size {
  claim result <= @held and every index in 0..result { time < @ring_outs[index].remaining }
  claim result == @held or @ring_outs[result].remaining <= time

  @ring_outs[..@held].find_where(ring_out => ring_out.remaining <= time) else @held
}

fn Places.held_at(self, time: Size) -> Size { @fed_at(time - @longest) }

// Whether a place will be free when a new cue starts.
pub fn Places.will_have_one(self) -> Bool {
  claim result == not @will_be_full()

  held = @held_at(2 * @period)
  cue = @upcoming else return held < @ring_outs.size
  held + 1 < @ring_outs.size or cue.length <= @period - @longest
}

// Replaces any ring-out that's still waiting for a period to start.
pub fn Places.cue(edit self, cue: Cue) {
  proved require not @will_be_full()

  @waiting = cue
}

// Calls off any ring-out that's still waiting for a period to start.
pub fn Places.withdraw_cue(edit self) { @waiting = none }

// Whether it's a period further on, and any ring-out that was due has started from its beginning.
// No tail has been cut short, and the ring-outs that are kept carry on from where they were.
pub spec fn Places.follows(self, before: Places) -> Bool {
  started = Int(before.upcoming is not none)
  @upcoming == before.waiting
    and @waiting is none
    and started <= @held <= before.held + started
    and not before.holds(@held - started + 1, @period)
    and (if before.upcoming is some(cue) {
      @ring_outs[0].length == cue.length and @ring_outs[0].remaining == cue.length
    })
    and every index in started..@held {
      @ring_outs[index].length == before.ring_outs[index - started].length
        and @ring_outs[index].remaining == before.ring_outs[index - started].remaining - @period
    }
}

// Frees the places whose time is up, and gives one to any ring-out that starts now.
pub fn Places.start_period(edit self) {
  claim @follows(old self)

  @held = @held_at(@period)
  for index in 0..@held { @ring_outs[index].remaining -= @period }

  if @upcoming is some(cue) {
    for index in reverse 0..@held { @ring_outs[index + 1] = @ring_outs[index] }
    @ring_outs[0] = RingOut { length: cue.length, remaining: cue.length }
    @held += 1
  }

  @upcoming = @waiting.take()
}
