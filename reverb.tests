import ./src/signals { convolved_at, noise, norm, room_response }

// A short period brings the head, the tail and many periods within reach of a short test.
fn small_setup(block: Hop, period: Hop, responses: [List<F32>]) -> Setup {
  var setup = Setup { layout: Layout.new(block, period) }
  for response in responses { _ = setup.load(response) }
  setup
}

// Plays the input, padded with silence to a whole number of blocks.
fn Reverb.play(edit self, input: [F32]) -> List<F32> {
  var audio = copy input
  audio.grow_to(input.size.round_up(@layout.block), 0.0)
  for at in 0..audio.size by @layout.block { @process(edit audio[at..at + @layout.block]) }
  audio
}

fn expect_convolution(output: [F32], input: [F32], response: [F32]) {
  tolerance = 2e-6 * max(norm(response), 1.0)
  for time, sample in output {
    expect F64(sample).is_near(convolved_at(input, response, time), tolerance)
  }
}

type SmallBlock = Int where 1 <= it <= 20

test "a steady room is plain convolution" (block: SmallBlock, size: u8, other_size: u8) {
  response = noise(size, 1)
  var reverb = small_setup(block, 16, [noise(other_size, 2), response]).start(1)
  input = noise(300, 3) + List.filled(350, F32(0))
  expect_convolution(reverb.play(input), input, response)
}

test "a steady room is plain convolution at a mixer's block sizes" {
  var setup = Setup.new(each(1, 32, 48, 441, 1024, 1500))
  response = room_response(5200, 60.0, 1)
  var reverb = setup.start(setup.load(response))
  input = noise(200, 2)
  expect_convolution(reverb.play(input + List.filled(7000, F32(0))), input, response)
}

test "a response may end on either side of where the tail starts" {
  response = noise(each(0, 1, 31, 32, 33, 48, 49), 1)
  var reverb = small_setup(4, 16, [response]).start(0)
  input = noise(200, 2)
  expect_convolution(reverb.play(input), input, response)
}

test "the far end of a tail is as exact as its start, though it's 140 dB quieter" {
  response = room_response(4000, 140.0, 1)
  var reverb = small_setup(8, 32, [response]).start(0)
  output = reverb.play([F32(1)] + List.filled(4199, F32(0)))
  for time, sample in response {
    nearby = norm(response[max(0, time - 64)..min(time + 64, response.size)])
    expect F64(output[time]).is_near(F64(sample), 1e-6 * nearby)
  }

  expect output[4100..].all(sample => sample == 0.0)
}

test "a bad block size or room is refused" {
  expect Setup.new(each(-1, 0, max_block_size + 1)) fails :bad_block_size
  setup = small_setup(4, 16, [noise(9, 1)])
  expect setup.start(each(-1, 1)) fails :unknown_room

  var reverb = setup.start(0), block = noise(each(0, 3, 5), 2)
  expect reverb.process(edit block) fails :bad_block_size
  expect reverb == setup.start(0)
}
