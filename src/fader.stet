// Decides how loud each room is, from the cues. It handles no audio.
//
// A change is always a crossfade between two things: the room that's being entered, and a blend of
// whatever could be heard when the change began. Convolution is linear, so that blend is itself a
// response. A cue that interrupts a change folds both sides into a new blend at the gains that they
// had reached. The sound is then the same as before, and there are still only two convolutions.

part proofs/fader

import ./layout { Span }

// A quicker change would itself be heard as a click. This is about 10 ms at 48 kHz.
pub const shortest_change = 512

// How many samples a change takes.
pub type Length = Int where shortest_change <= it
pub type Fraction = F64 where 0.0 <= it <= 1.0

pub data Cue { room: Size, length: Length }
pub data Gains { leaving: F64, entering: F64 }

pub spec fn Gains.is_near(self, other: Gains, gap: F64) -> Bool {
  (@leaving - other.leaving).abs() <= gap and (@entering - other.entering).abs() <= gap
}

pub data Change {
  length: Length,
  // How many samples of it are left when the period starts.
  remaining: Int,
  // The gain that the room being entered already has in the blend.
  likeness: Fraction,
} where 0 < remaining <= length

// Says to replace the blend with `gains.leaving` of itself and `gains.entering` of a room.
pub data Fold { room: Size, gains: Gains }

// What's heard during one period. A change's first period starts with a fold.
pub data Scene { room: Size, change: Change? = none, fold: Fold? = none }

// The gains at a point in a change. Different rooms' echoes are unrelated, so it's their powers
// that add up, while the part that the blend has in common with the new room adds up in amplitude.
// The gains keep the total power at 1.
fn gains_at(progress: Fraction, likeness: Fraction) -> Gains {
  claim 0.0 <= result.leaving <= 2.0 and 0.0 <= result.entering <= 2.0
  claim (power(result.leaving, result.entering, likeness) - 1.0).abs() <= 1e-12
  claim if progress <= 1e-15 {
    result.leaving.is_near(1.0, 1e-12) and result.entering <= 1e-12
  }

  (leaving, entering) = (eased(1.0 - progress), eased(progress))
  together = amplitude(leaving, entering, likeness)
  Gains { leaving: leaving / together, entering: entering / together }
}

// How loud a mix is at these gains, which is the square root of its power.
pub fn amplitude(leaving: F64, entering: F64, likeness: F64) -> F64 {
  (leaving * leaving + entering * entering + 2.0 * leaving * entering * likeness).sqrt()
}

spec fn power(a: F64, b: F64, likeness: F64) -> F64 { a * a + b * b + 2.0 * a * b * likeness }

// This curve starts and ends flat, since a sharp corner in a gain can be heard as a soft tick.
pub fn eased(progress: Fraction) -> F64 { progress * progress * (3.0 - 2.0 * progress) }

// The gains `offset` samples into the period.
pub fn Change.gains(self, offset: Size) -> Gains {
  claim (power(result.leaving, result.entering, @likeness) - 1.0).abs() <= 1e-12
  claim if @remaining == @length and offset == 0 {
    result.leaving.is_near(1.0, 1e-12) and result.entering.is_near(0.0, 1e-12)
  }

  claim 0.0 <= result.leaving <= 2.0 and 0.0 <= result.entering <= 2.0
  claim if offset >= @remaining { result.leaving == 0.0 and result.entering == 1.0 }

  if offset >= @remaining { return Gains { leaving: 0.0, entering: 1.0 } }
  gains_at(F64(@length - @remaining + offset) / F64(@length), @likeness)
}

// A click is a jump in a gain. Neither moves by as much as 0.009 from one sample to the next, even
// as the change ends, and a longer change is gentler in proportion.
pub proof fn gains_never_jump(change: Change, offset: Span) {
  claim change.gains(offset - 1).is_near(change.gains(offset), 4.5 / F64(change.length) + 1e-7)
  claim change.gains(offset - 1).is_near(change.gains(offset), 0.009)

  length = F64(change.length)
  prove 512.0 <= length <= 1e19
  if offset <= change.remaining {
    done = change.length - change.remaining + offset
    (first, second) = (F64(done - 1) / length, F64(done) / length)
    prove (first - second).abs() <= 1.0 / length + 1e-12
    gains_are_gentle(first, second, change.likeness, 1.0 / length + 1e-12)
    if offset == change.remaining {
      prove gains_at(second, change.likeness).is_near(Gains { leaving: 0.0, entering: 1.0 }, 1e-9)
    }
  }
}

// A sound that both sides have in common, such as the direct sound, never dips during a change, and
// swells by at most 3 dB.
pub proof fn common_sound_never_dips(change: Change, offset: Size) {
  spec gains = change.gains(offset)

  claim 1.0 - 1e-9 <= gains.leaving + gains.entering <= 1.415

  sum_of_gains(gains.leaving, gains.entering, change.likeness)
}

// A change from a steady room has a likeness of 0. If its rooms give white noise these amplitudes,
// the mix's power is at least 0.248 of the quieter one's, which is 6.06 dB down. This is in units
// of the quieter amplitude, and allows for a correlation that was worked out 0.001 too high.
pub proof fn noise_never_drops_out(
  change: Change,
  offset: Size,
  old_amplitude: F64,
  new_amplitude: F64,
  correlation: F64,
) {
  require change.likeness == 0.0, -0.751 <= correlation <= 1.0
  require 1.0 <= old_amplitude <= 1e20, 1.0 <= new_amplitude <= 1e20

  spec gains = change.gains(offset)

  claim power(gains.leaving * old_amplitude, gains.entering * new_amplitude, correlation) >= 0.248

  (a, b) = (gains.leaving * old_amplitude, gains.entering * new_amplitude)
  prove a * a + b * b >= 0.9999
  prove power(a, b, correlation) >= 0.2489 * (a * a + b * b)
}

pub fn Scene.gains(self, offset: Size) -> Gains {
  change = @change else return Gains { leaving: 0.0, entering: 1.0 }
  change.gains(offset)
}

// The next period's scene, if no cue comes.
pub fn Scene.after(self, period: Span) -> Scene {
  if @change is some(change) and change.remaining > period {
    Scene { room: @room, change: Change { ..change, remaining: change.remaining - period } }
  } else {
    Scene { room: @room }
  }
}

// Where the sound is at one sample: so far into a change to a room, or else steady in it.
pub spec data Position { room: Int, length: Int = 0, elapsed: Int = 0 }

pub spec fn position_in_change(room: Int, length: Int, elapsed: Int) -> Position {
  if elapsed < length { Position { room, length, elapsed } } else { Position { room } }
}

// `time` counts samples from the start of the scene's period, and may go past its end.
pub spec fn Scene.position(self, time: Int) -> Position {
  change = @change else return Position { room: @room }
  position_in_change(@room, change.length, change.length - change.remaining + time)
}

pub type Fader {
  pub readonly playing: Scene,
  // The next period's scene is settled a period ahead, since the far level works it out during this
  // one.
  pub readonly upcoming: Scene,
  pub readonly waiting: Cue? = none,
  // Each room's gain in the upcoming scene's blend.
  blend: List<Fraction>,
}
  claim @playing.is_among(@blend.size) and @upcoming.is_among(@blend.size)
  claim if @waiting is some(cue) { cue.room < @blend.size }
  claim @upcoming.room == @playing.room or @upcoming.fold is not none
  claim if @upcoming.change is some(change) { identical(change.likeness, @blend[@upcoming.room]) }

// How loud a room is in the upcoming scene, between the blend and the room that's being entered.
spec fn Fader.gain_of(self, room: Size, offset: Size) -> F64 {
  gains = @upcoming.gains(offset)
  (@blend.get(room) else 0.0) * gains.leaving
    + if room == @upcoming.room { gains.entering } else { 0.0 }
}

// Rounding can take a gain just past 1. And one that only ever shrinks would end up subnormal,
// which costs far more than its price to multiply.
fn kept(gain: F64) -> F64 {
  if gain < 1e-15 { 0.0 } else { min(gain, 1.0) }
}

// A room's gain in a mix of the blend, where it has `in_blend`, and the fold's room.
fn folded_gain(room: Size, in_blend: Fraction, fold: Fold) -> F64 {
  in_blend * fold.gains.leaving + if room == fold.room { fold.gains.entering } else { 0.0 }
}

// Where the sound will be if no more cues come, `time` samples after the playing period's start.
pub spec fn Fader.forecast(self, period: Int, time: Int) -> Position {
  if time < period { return @playing.position(time) }
  if time >= 2 * period and @waiting is some(cue) and not @settles_in(cue.room, period) {
    return position_in_change(cue.room, cue.length, time - 2 * period)
  }

  @upcoming.position(time - period)
}

// Whether the room will already be steady by the time that a new cue could start.
pub spec fn Fader.settles_in(self, room: Int, period: Int) -> Bool {
  @upcoming.position(period) == Position { room }
}

// Whether the scene could come about with this many rooms. One room alone never changes.
pub spec fn Scene.is_among(self, rooms: Int) -> Bool {
  @room < rooms
    and (if @fold is some(fold) { fold.room < rooms and @change is not none })
    and (rooms > 1 or (@change is none and @fold is none))
}

pub fn Fader.new(rooms: Size, room: Size) -> Fader {
  require room < rooms

  // Plain zeros would be paged in by the first cue, on the audio thread (see `samples.silence`).
  Fader { playing: Scene { room }, upcoming: Scene { room }, blend: List.filled(rooms, -0.0) }
}

pub fn Fader.rooms(self) -> Size { @blend.size }

// Replaces any cue that's still waiting for a period to start.
pub fn Fader.cue(edit self, cue: Cue) {
  require cue.room < @rooms()

  @waiting = cue
}

// Calls off any cue that's still waiting for a period to start.
pub fn Fader.withdraw_cue(edit self) { @waiting = none }

// Drops any change that has started or is about to, and is then steady in `room`.
pub fn Fader.restart(edit self, room: Size) {
  require room < @rooms()

  @playing = Scene { room }
  @upcoming = Scene { room }
}

pub fn Fader.start_period(edit self, period: Span) {
  spec before = old @upcoming
  spec left = if before.change is some(change) { change.remaining - period } else { 0 }
  spec is_cued = old @waiting is some(cue) and (cue.room != before.room or left > 0)

  claim identical(@playing, before) and @waiting is none
  claim every time: Int {
    if time >= 0 {
      @forecast(period, time) == (old self).forecast(period, period + time)
    }
  }

  // Every room starts the next period just as loud as it would have been without a new cue.
  claim every room in 0..@rooms() {
    (@gain_of(room, 0) - (old self).gain_of(room, period)).abs() <= 1e-9
  }

  // A cue starts its change from the beginning, and folds in the gains that had been reached.
  claim if is_cued and old @waiting is some(cue) {
    @upcoming.room == cue.room
      and @upcoming.change is some(change)
      and change.length == cue.length
      and change.remaining == cue.length
      and @upcoming.fold is some(fold)
      and fold.room == before.room
      and identical(fold.gains, before.after(period).gains(0))
  }

  // A steady room leaves none of the next one in the blend.
  claim if left <= 0 and @upcoming.change is some(change) { change.likeness == 0.0 }

  // Without a cue, a change carries on until its time is up, and then its room is all that's left.
  claim if not is_cued {
    @upcoming.room == before.room
      and @upcoming.fold is none
      and if @upcoming.change is some(change) { change.remaining == left } else { left <= 0 }
  }

  claim if not is_cued and @upcoming.change is some(change) and before.change is some(earlier) {
    change.length == earlier.length and identical(change.likeness, earlier.likeness)
  }

  @playing = @upcoming
  @upcoming = @playing.after(period)
  prove identical(@upcoming.gains(0), before.gains(period))

  cue = @waiting.take() else return
  if cue.room == @upcoming.room and @upcoming.change is none { return }

  fold = Fold { room: @upcoming.room, gains: @upcoming.gains(0) }
  spec earlier = @blend
  for room in 0..@blend.size {
    invariant every at in 0..@blend.size {
      identical(
        @blend[at],
        if at < room { kept(folded_gain(at, earlier[at], fold)) } else { earlier[at] },
      )
    }

    @blend[room] = kept(folded_gain(room, @blend[room], fold))
  }

  change = Change { length: cue.length, remaining: cue.length, likeness: @blend[cue.room] }
  prove every room in 0..@blend.size {
    (
      folded_gain(room, @blend[room], Fold { room: cue.room, gains: change.gains(0) })
        - folded_gain(room, earlier[room], fold)
    ).abs() <= 1e-9
  } by {
    fold_is_seamless(before.after(period), room, earlier[room], change, cue.room)
  }

  @upcoming = Scene { room: cue.room, change, fold }
}
