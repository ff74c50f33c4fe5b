import ./fader { Change, Gains }
import ./layout { Hop }
import ./room { Room }
import ./signals { convolved_at, noise, room_response }

// A convolver whose one level covers the responses from `start` on, with what it needs to run.
type Rig { convolver: Convolver, memory: List<F32>, input: Ring }

fn Rig.new(hop: Hop, responses: [List<F32>], start: Size = 0, first_room: Size = 0) -> Rig {
  bins = max(64, 1 << (hop - 1).bit_width())
  transform = Frozen.of(Transform.new(bins))
  levels = responses.map(response => {
    partitions = max(response.size - start, 0).ceil_div(hop)
    List.filled_by(min(partitions, 1), _ => Level { hop, bins, is_far: false, start, partitions })
  })

  filters = List.filled_by(
    levels.size,
    room => Room.new(responses[room], levels[room], [transform]).played().filter(0),
  )
  var arena = Arena.new()
  convolver = Convolver.new(levels[0][0], transform, filters, first_room, edit arena)
  Rig { convolver, memory: arena.allocate(), input: Ring.new(2 * bins, hop) }
}

// Works out a hop in two pieces, and returns the two voices' sounds. With no input,
// it works out the same hop again.
fn Rig.play(edit self, input: [F32], scene: Scene, cut: Size = 0) -> (List<F32>, List<F32>) {
  level = @convolver.level
  var input_at: Size? = none
  if not input.is_empty() {
    @input.push(input)
    input_at = @input.back(2 * level.bins)
  }

  @convolver.plan(scene, scene.fold, input_at)
  middle = cut % (level.steps() + 1)
  _ = @convolver.run(edit @memory, @input, 0, middle)
  _ = @convolver.run(edit @memory, @input, middle, level.steps())

  var new_sound = List.filled(level.hop, F32(0)), old_sound = List.filled(level.hop, F32(0))
  _ = @convolver.deliver(@memory, 0, edit new_sound, edit old_sound)
  (new_sound, old_sound)
}

fn changing(room: Size, fold: Fold?) -> Scene {
  Scene { room, change: Change { length: 600, remaining: 600, likeness: 0.0 }, fold }
}

fn from_steady(room: Size) -> Fold { Fold { room, gains: Gains { leaving: 0.0, entering: 1.0 } } }

test "each room's stretch is convolved, however its steps are divided up" {
  hop = each(1, 3, 8, 13, 100, 200)
  start = each(0, 20)
  room = each(0..3)
  responses = [noise(max(50, 6 * hop), 1), noise(23, 2), noise(0, 3)]
  response = responses[room]
  stretch = response[min(start, response.size)..]
  input = noise(min(120, 2400 / hop) * hop, 4)

  var rig = Rig.new(hop, responses, start, room)
  for time in 0..input.size by hop {
    (sound, _) = rig.play(input[time..time + hop], Scene { room }, cut: time / hop)
    for at, sample in sound {
      expect F64(sample).is_near(convolved_at(input, stretch, time + at), 1e-5)
    }
  }
}

test "a blend sounds like the rooms that were folded into it, even from the middle of a hop" {
  (long, short, input) = (noise(50, 1), noise(23, 2), noise(120, 3))

  // More rooms make the blend store more of its seven partitions.
  (other, stored) = each((0, 0), (16, 2), (40, 5), (50, 7))
  var rig = Rig.new(8, [long, short] + List.filled(3, noise(other, 4)))
  expect rig.convolver.blend.stored == stored
  _ = rig.play(input[..8], Scene { room: 0 })
  _ = rig.play([], changing(1, from_steady(0)))

  fold = Fold { room: 1, gains: Gains { leaving: 0.6, entering: 0.8 } }
  for time in 0..input.size by 8 {
    (new_sound, old_sound) = if time == 0 {
      rig.play([], changing(0, fold))
    } else {
      rig.play(input[time..time + 8], changing(0, none))
    }

    for at, sample in old_sound {
      (in_long, in_short) =
        (convolved_at(input, long, time + at), convolved_at(input, short, time + at))
      expect F64(sample).is_near(0.6 * in_long + 0.8 * in_short, 1e-5)
      expect F64(new_sound[at]).is_near(in_long, 1e-5)
    }
  }
}

test "a sound, a tail or a blend that dies away leaves no numbers small enough to be slow" {
  room = each(0, 1)
  dying = room_response(400, 900.0, 1)
  var rig = Rig.new(8, [dying, []] + List.filled(each(0, 3), dying))
  _ = rig.play([], changing(room, from_steady(0)))
  for hop in dying.chunks(8) {
    _ = rig.play(hop, changing(room, Fold { room, gains: Gains { leaving: 0.1, entering: 1e-9 } }))
    stored = (copy rig.memory[rig.convolver.history.newest_at()..][..leaf_size])
      + rig.convolver.blend.spectra
      + rig.convolver.blend.strands.map(strand => strand.gain)
      + copy rig.convolver.filters[0].spectra()
    expect stored.all(value => value == 0.0 or value * value >= F32.smallest_normal())
  }
}

// The blend is just the room, at this gain. One other room leaves it a strand, and four store it.
fn blend_sound_at(gain: F64, response: [F32], input: [F32], others: Size) -> List<F32> {
  var rig = Rig.new(8, List.filled(1 + others, copy response))
  _ = rig.play(input, Scene { room: 0 })
  _ = rig.play([], changing(1, from_steady(0)))
  rig.play([], changing(1, Fold { room: 1, gains: Gains { leaving: gain, entering: 0.0 } })).1
}

test "a room is heard in a blend however quiet it is there" {
  (response, input, gain) = (noise(50, 1), noise(8, 2), each(1e-3, 1e-6, 1e-12))
  for time, sample in blend_sound_at(gain, response, input, each(1, 4)) {
    expect (F64(sample) / gain).is_near(convolved_at(input, response, time), 1e-5)
  }
}

test "a faint sound in a faint room of a blend is silence, and not a number that's slow" {
  faint = noise(50, 1).map(sample => sample * 1e-13)
  expect blend_sound_at(1e-14, faint, faint[..8], each(1, 4)).all(sample => sample == 0.0)
}
