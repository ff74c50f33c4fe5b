import ./layout { Layout }
import ./room { Room }
import ./signals { convolved_at, noise, room_response }

fn lane_for(block: Int, responses: [List<F32>]) -> Lane {
  layout = Layout.new(block, 16)
  longest = responses.map(response => response.size).max() else 0
  transforms = layout.levels(longest).map(level => Frozen.of(Transform.new(level.bins)))
  rooms = responses.map(response => Room.new(response, layout.levels(response.size), transforms))
  Lane.new(
    Show.new(layout, longest, rooms.size, 0),
    rooms.map(room => room.played()),
    transforms,
    0,
  )
}

fn Lane.play(edit self, input: [F32]) -> List<F32> {
  var audio = copy input
  for at in 0..audio.size by @show.layout.block {
    _ = @play_block(edit audio[at..at + @show.layout.block])
  }

  audio
}

type SmallBlock = Int where 1 <= it <= 40
type RoomNumber = Int where 0 <= it < 3

test "nothing is left of what a lane played before it restarted" (
  block: SmallBlock,
  periods: u8,
  room: RoomNumber,
) {
  responses = [2600, 300, 9].map(size => room_response(size, 30.0, size))
  var lane = lane_for(block, responses)
  period = lane.show.layout.period

  // It's left in an interrupted change, with a sound so loud that even its rounding would show.
  loud = noise((1 + periods / 4) * period, 1).map(sample => sample * 4e9)
  for next in [1, 2, 0] {
    lane.cue(Cue { room: next, length: 600 })
    _ = lane.play(loud)
  }

  lane.restart(room)
  var unused = copy lane
  expect unused.play(List.filled(20 * period, F32(0))).all(sample => sample == 0.0)

  input = noise(40 * period, 2)
  for time, sample in lane.play(input) {
    expect F64(sample).is_near(convolved_at(input, responses[room], time), 2e-5)
  }
}
