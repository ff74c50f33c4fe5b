// The slow, plain model that a performer's sound and answers are compared with.

import ../reverb { show_of, small_setup }
import ../src/budget { PlaceCount, Show }
import ../src/signals { convolved_at, norm }
import ./shows { Kind, RoomNumber, SmallBlock, Step, input_for, perform }

pub fn expect_convolution(output: [F32], input: [F32], response: [F32]) {
  tolerance = 2e-6 * max(norm(response), 1.0)
  for time, sample in output {
    expect F64(sample).is_near(convolved_at(input, response, time), tolerance)
  }
}

// A cue as the mixer knows it, with the sample at which it was told that the change would start.
pub data Planned { room: RoomNumber, start: Int, length: Int }

fn Planned.moved_at(self, time: Int) -> F64 {
  progress = (F64(time - @start) / F64(@length)).clamp(0.0, 1.0)
  3.0 * progress.powi(2) - 2.0 * progress.powi(3)
}

// The plain model has a gain for every room. A change moves them from where they were toward its
// room along an S-curve, and scales them so that their squares add up to 1.
fn plain_gains(from: [F64], cue: Planned, time: Int) -> List<F64> {
  moved = cue.moved_at(time)
  gains = List.filled_by(4, room => (1.0 - moved) * from[room] + moved * F64(Int(room == cue.room)))
  amplitude = gains.sum(gain => gain * gain).sqrt()
  gains.map(gain => gain / amplitude)
}

fn plain_output(
  input: [F32],
  rooms: [List<F32>],
  plan: [Planned],
  first: RoomNumber = 0,
) -> List<F64> {
  var from = List.filled_by(4, room => F64(Int(room == first)))
  var current = Planned { room: first, start: 0, length: 1 }
  var output = List<F64>()
  for time in 0..input.size {
    if plan.last_where(cue => cue.start == time) is some(cue) {
      from = plain_gains(from, current, time)
      current = cue
    }

    var sample = 0.0
    for room, gain in plain_gains(from, current, time) {
      if gain != 0.0 { sample += gain * convolved_at(input, rooms[room], time) }
    }

    output.push(sample)
  }

  output
}

// The plain model of both kinds of cue, for a performer who starts in room 0. It never lets go of
// a share, and gives one even to a ring-out that needs no place, so neither may change the sound.
type Plan {
  ordinary: List<Planned> = [],
  ring_outs: List<Planned> = [],
  // The ring-outs that were given a place.
  placed: List<Planned> = [],
}

// Returns whether the cue rings out.
fn Plan.add(edit self, kind: Kind, cue: Planned, show: Show) -> Bool {
  @ordinary.retain(other => other.start != cue.start)
  @ring_outs.retain(other => other.start != cue.start)
  @placed.retain(other => other.start != cue.start)

  // A place comes free when its ring-out's time is up, or a later one's is.
  last_over =
    @placed.find_last_where(other => other.start + other.length + show.longest <= cue.start)
  held = @placed.size - 1 - (last_over else -1)
  needs_place = not @is_all_in(cue.room, cue.start)
  if kind == :ordinary or (needs_place and held == show.places) {
    @ordinary.push(cue)
    return false
  }

  @ring_outs.push(cue)
  if needs_place { @placed.push(cue) }
  true
}

// Whether each share that's still being sung has finished changing to the room.
fn Plan.is_all_in(self, room: RoomNumber, time: Int) -> Bool {
  for share in reverse [Planned { room: 0, start: -1, length: 1 }] + @ring_outs {
    var heading = share.room, arrival = 0
    for cue in @ordinary_after(share) {
      if cue.room != heading or cue.start < arrival { arrival = cue.start + cue.length }
      heading = cue.room
    }

    if heading != room or time < arrival { return false }
    if share.start + share.length <= time { break }
  }

  true
}

fn Plan.ordinary_after(self, ring_out: Planned) -> List<Planned> {
  @ordinary.filter(cue => cue.start > ring_out.start)
}

fn Plan.output(self, input: [F32], rooms: [List<F32>]) -> List<F64> {
  var rest = copy input, sounds = List<List<F64>>()
  for cue in reverse @ring_outs {
    share = List.filled_by(rest.size, time => rest[time] * F32(cue.moved_at(time)))
    for time in 0..rest.size { rest[time] -= share[time] }
    sounds.push(plain_output(share, rooms, @ordinary_after(cue), cue.room))
  }

  sounds.push(plain_output(rest, rooms, @ordinary))
  List.filled_by(input.size, time => sounds.sum(sound => sound[time]))
}

// Expects each cue's answer, and each sample, to be what the plain model says.
pub fn expect_plain_show(block: SmallBlock, places: PlaceCount, steps: [Step], rooms: [List<F32>]) {
  (setup, input) = (small_setup(block, 16, rooms, places), input_for(steps, block))
  var reverb = setup.start(0), plan = Plan {}, last: Step? = none
  (output, answers) = perform(edit reverb, steps, input)
  for index, step in steps {
    asked = Step { ..step, length: max(step.length, 512), pause: 0 }
    if asked == last { continue }

    cue = Planned { room: step.room, start: answers[index].start, length: asked.length }
    expect answers[index].rings_out == plan.add(step.kind, cue, show_of(setup))
    last = asked
  }

  for time, expected in plan.output(input, rooms) {
    expect F64(output[time]).is_near(expected, 2e-5)
  }
}
