// A performer who stays in one room.

import ../reverb { Setup, no_limit, small_setup }
import ../src/signals { noise, norm, room_response }
import ./plain_model { expect_convolution }
import ./shows { SmallBlock, play }

test "a steady room is plain convolution" (block: SmallBlock, size: u8, other_size: u8) {
  // The other room is flipped, since the two would cancel otherwise, when they're short.
  (response, other) = (noise(size, 1), noise(other_size, 2).map(sample => -sample))
  var reverb = small_setup(block, 16, [other, response]).start(1)
  input = noise(300, 3) + List.filled(350, F32(0))
  expect_convolution(play(edit reverb, input), input, response)
}

test "a steady room is plain convolution at a mixer's block sizes" {
  var setup = Setup.new(each(1, 9, 32, 48, 441, 1024, 1500), no_limit)
  response = room_response(5200, 60.0, 1)
  var reverb = setup.start(setup.load(response))
  input = noise(200, 2)
  expect_convolution(play(edit reverb, input + List.filled(7000, F32(0))), input, response)
}

test "a response may end on either side of a partition's edge" {
  response = noise(each(0, 1, 31, 32, 33, 48, 49), 1)
  var reverb = small_setup(4, 16, [response]).start(0)
  input = noise(200, 2)
  expect_convolution(play(edit reverb, input), input, response)
}

test "the far end of a tail is as exact as its start, though it's 140 dB quieter" {
  response = room_response(4000, 140.0, 1)
  var reverb = small_setup(8, 32, [response]).start(0)
  output = play(edit reverb, [F32(1)] + List.filled(4799, F32(0)))
  for time, sample in response {
    nearby = norm(response[max(0, time - 64)..min(time + 64, response.size)])
    expect F64(output[time]).is_near(F64(sample), 1e-6 * nearby)
  }

  // Rounding lasts until the last partition, which has 256 samples, has left its window.
  expect output[4000..].all(sample => F64(sample).abs() <= 1e-6 * norm(response[3936..]))
  expect output[4400..].all(sample => sample == 0.0)
}
