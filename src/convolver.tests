import ./fader { Change }
import ./signals { convolved_at, noise, room_response }

fn convolver_of(hop: Hop, responses: [List<F32>], start: Size, end: Size) -> Convolver {
  filters = responses.map(each => filter_of(each[min(start, each.size)..min(end, each.size)], hop))
  Convolver.new(hop, filters, end - start)
}

expect [1, 2, 3, 64, 65, 441].map(hop => bins_for(hop)) == [2, 2, 4, 64, 128, 512]

test "each room's stretch is convolved, however its partitions are shared out" {
  hop = each(1, 3, 8, 13)
  (start, end) = each((0, 50), (20, 50), (0, 7), (50, 50))
  room = each(0..3)
  responses = [noise(50, 1), noise(23, 2), noise(0, 3)]
  response = responses[room]
  stretch = response[min(start, response.size)..min(end, response.size)]
  input = noise(120 * hop, 4)

  var convolver = convolver_of(hop, responses, start, end)
  for time in 0..input.size by hop {
    middle = time % (convolver.partitions + 1)
    _ = convolver.hear(input[time..time + hop])
    _ = convolver.convolve(Scene { room }, 0, middle)
    _ = convolver.convolve(Scene { room }, middle, convolver.partitions)
    _ = convolver.finish(Scene { room })
    for at, sample in convolver.entering_sound() {
      expect F64(sample).is_near(convolved_at(input, stretch, time + at), 1e-5)
    }
  }
}

test "a blend sounds like the rooms that were folded into it" {
  (long, short, input) = (noise(50, 1), noise(23, 2), noise(120, 3))
  var convolver = convolver_of(8, [long, short], 0, 50)
  _ = convolver.fold(Fold { room: 0, gains: Gains { leaving: 0.0, entering: 1.0 } }, 0, 7)
  for (first, end) in [(0, 2), (2, 5), (5, 7)] {
    _ = convolver.fold(Fold { room: 1, gains: Gains { leaving: 0.6, entering: 0.8 } }, first, end)
  }

  scene = Scene { room: 1, change: Change { length: 600, remaining: 600, likeness: 0.8 } }
  for time in 0..input.size by 8 {
    _ = convolver.hear(input[time..time + 8])
    _ = convolver.convolve(scene, 0, 7)
    _ = convolver.finish(scene)
    for at, sample in convolver.leaving_sound() {
      (in_long, in_short) =
        (convolved_at(input, long, time + at), convolved_at(input, short, time + at))
      expect F64(sample).is_near(0.6 * in_long + 0.8 * in_short, 1e-5)
    }
  }
}

test "a sound, a tail or a blend that dies away leaves no numbers small enough to be slow" {
  room = each(0, 1)
  dying = room_response(400, 900.0, 1)
  var convolver = convolver_of(8, [dying, []], 0, 400)
  _ = convolver.fold(Fold { room: 0, gains: Gains { leaving: 0.0, entering: 1.0 } }, 0, 50)
  for hop in dying.chunks(8) {
    _ = convolver.hear(hop)
    _ = convolver.fold(Fold { room, gains: Gains { leaving: 0.1, entering: 1e-9 } }, 0, 50)
    stored = convolver.history + convolver.filters[0].value + convolver.blend
    expect stored.all(value => value == 0.0 or value * value >= F32.smallest_normal())
  }
}
