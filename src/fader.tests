const period = 64

type Room = Int where 0 <= it < 4
type ShortLength = Int where shortest_change <= it <= 3000
type Pause = Int where 0 <= it <= 12
data Step { room: Room, length: ShortLength, periods: Pause }

// Follows a fader's scenes as a convolver would, and records each room's gain at each sample.
type Listener {
  fader: Fader = Fader.new(4, 0),
  blend: [F64; 4] = [0.0; 4],
  heard: List<[F64; 4]> = [],
}

fn Listener.listen(edit self, periods: Size) {
  for _ in 0..periods {
    @fader.start_period(period)
    scene = @fader.playing
    if scene.fold is some(fold) { @blend = mixed(@blend, fold.room, fold.gains) }
    for offset in 0..period { @heard.push(mixed(@blend, scene.room, scene.gains(offset))) }
  }
}

fn mixed(blend: [F64; 4], room: Size, gains: Gains) -> [F64; 4] {
  var result = [0.0; 4]
  for at in 0..4 { result[at] = gains.leaving * blend[at] }
  result[room] += gains.entering
  result
}

fn listener_after(steps: [Step]) -> Listener {
  var listener = Listener {}
  for step in steps {
    listener.fader.cue(Cue { room: step.room, length: step.length })
    listener.listen(step.periods)
  }

  listener
}

test "no room's gain ever jumps, and the total power never dips or swells" (steps: [Step]) {
  var listener = listener_after(steps)
  listener.listen(50)

  var before = [1.0, 0.0, 0.0, 0.0]
  for gains in listener.heard {
    expect gains.sum(gain => gain * gain).is_near(1.0, 1e-12)

    // The gains move along a circle, and are fastest at halfway, at 3 radians per length.
    moved = [0, 1, 2, 3].sum(room => (gains[room] - before[room]).powi(2)).sqrt()
    expect moved <= 3.0 / F64(shortest_change)
    before = gains
  }
}

test "the last cue's room is all that's left after its length" (steps: [Step], last: Step) {
  var listener = listener_after(steps)
  listener.fader.cue(Cue { room: last.room, length: last.length })
  end = listener.heard.size + period + last.length
  listener.listen(50)

  for gains in listener.heard[end..] {
    for room in 0..4 {
      expect gains[room] == if room == last.room { 1.0 } else { 0.0 }
    }
  }

  expect listener.fader.playing == Scene { room: last.room }
}

test "a change starts after a period, is even at halfway, and takes all of its length" {
  var listener = Listener {}
  listener.fader.cue(Cue { room: 2, length: 1000 })
  listener.listen(20)
  expect listener.heard[period][2] == 0.0 and listener.heard[period + 1][2] > 0.0
  expect listener.heard[period + 500][0] == listener.heard[period + 500][2]
  expect listener.heard[period + 999][0] > 0.0 and listener.heard[period + 1000][0] == 0.0
}

test "a cue for the room that's already steady does nothing" {
  listener = listener_after([Step { room: 0, length: 600, periods: 2 }])
  expect listener.fader == Fader.new(4, 0)
}

test "the longest change that can be asked for holds its loudness, and can be interrupted" {
  var listener = Listener {}
  listener.fader.cue(Cue { room: 1, length: Int.max_value() })
  listener.listen(3)
  expect listener.heard.all(gains => gains[0] == 1.0)

  listener.fader.cue(Cue { room: 2, length: shortest_change })
  listener.listen(10)
  expect listener.fader.playing == Scene { room: 2 }
}

test "a room that's left far behind leaves no gain small enough to be slow" {
  var fader = Fader.new(3, 2)
  length = each(512, 600)
  for turn in 0..20_000 {
    fader.cue(Cue { room: turn % 2, length })
    fader.start_period(200)
    expect fader.blend.all(gain => gain == 0.0 or gain * gain >= F64(F32.smallest_normal()))
  }

  expect fader.blend[2] == 0.0
}
