import ./signals { convolved_at, noise }

expect [1, 2, 3, 64, 65, 441].map(hop => bins_for(hop)) == [2, 2, 4, 64, 128, 512]

test "each room's stretch is convolved, however its partitions are shared out" {
  hop = each(1, 3, 8, 13)
  (start, end) = each((0, 50), (20, 50), (0, 7), (50, 50))
  room = each(0..3)
  responses = [noise(50, 1), noise(23, 2), noise(0, 3)]
  response = responses[room]
  stretch = response[min(start, response.size)..min(end, response.size)]
  input = noise(120 * hop, 4)

  var convolver = Convolver.new(hop, responses, start, end)
  for time in 0..input.size by hop {
    middle = time % (convolver.partitions + 1)
    convolver.hear(input[time..time + hop])
    convolver.convolve(room, 0, middle)
    convolver.convolve(room, middle, convolver.partitions)
    convolver.finish()
    for at, sample in convolver.output() {
      expect F64(sample).is_near(convolved_at(input, stretch, time + at), 1e-5)
    }
  }
}
