// Ring-outs, as a mixer with blocks of 64 hears them.

import ../reverb { Cued, Reverb, Setup }

// A performer who sings single samples of 1, and all that they have played.
type Take { reverb: Reverb, sung_at: List<Int>, output: List<F32> = [] }

// Room 0 is one late echo, room 1 halves the input, and room 2 is empty.
fn Take.new(places: Int = 1, room: Int = 0, take sung_at: List<Int> = [0, 1280, 2000]) -> Take {
  var setup = Setup.with_places(64, Int.max_value(), places)
  _ = setup.load(List.filled(10_000, F32(0)) + [1.0])
  _ = setup.load([0.5])
  _ = setup.load([])
  Take { reverb: setup.start(room), sung_at }
}

fn Take.play(edit self, blocks: Size) {
  for _ in 0..blocks {
    var block = List.filled_by(64, at => F32(Int(@sung_at.has(@output.size + at))))
    _ = @reverb.process(edit block)
    @output.append(block)
  }
}

// Plays on until all is quiet. The output is silent apart from these samples.
fn Take.expect_output(edit self, heard: [(Int, F64)]) {
  @play(400)
  for time, sample in @output {
    expected = heard.first_where(pair => pair.0 == time).map(pair => pair.1) else 0.0
    expect F64(sample).is_near(expected, 1e-6)
  }
}

const ringing = Cued { wait: 1024, rings_out: true }
const not_ringing = Cued { wait: 1024, rings_out: false }

// What a ring-out from room 0 to room 1 gives, and what's left if its tail is then cut.
const rung_out: List<(Int, F64)> = [(1280, 0.25), (2000, 0.5), (10_000, 1.0), (11_280, 0.5)]
const cut_short: List<(Int, F64)> = [(1280, 0.25), (2000, 0.5)]

test "a ring-out divides the input, and the old room rings to its end" {
  var show = Take.new()
  expect show.reverb.ring_out(1, each(0, 512)) == ringing
  show.expect_output(rung_out)
}

test "a ring-out replaces a cue of either kind, which then holds no place" {
  var show = Take.new()
  if each(true, false) {
    expect show.reverb.ring_out(2, 512) == ringing
  } else {
    _ = show.reverb.cue(2, 512)
  }

  expect show.reverb.ring_out(1, 512) == ringing
  show.expect_output(rung_out)
}

test "a cue of either kind to the room that was never left calls a ring-out off" {
  var show = Take.new(each(0, 1))
  _ = show.reverb.ring_out(1, 512)
  if each(true, false) {
    expect show.reverb.ring_out(0, 512) == ringing
  } else {
    _ = show.reverb.cue(0, 512)
  }

  show.expect_output([(10_000, 1.0), (11_280, 1.0), (12_000, 1.0)])
}

test "a ring-out to the room that will have been reached needs no place, and leaves the tails" {
  var show = Take.new()
  _ = show.reverb.ring_out(1, 512)
  show.play(each(16, 64))
  expect show.reverb.ring_out(1, 600) == ringing
  show.expect_output(rung_out)
}

test "a ring-out needs a place if the change to its room has even a sample to go" {
  (periods, extra, places) = (each(1, 2, 3), each(0, 1), each(0, 1))
  var show = Take.new(places)
  _ = show.reverb.ring_out(1, 1024 * periods + extra)
  show.play(16 * periods)
  expect show.reverb.ring_out(1, 512).rings_out == (extra == 0)
}

test "the new room fills from empty" {
  var show = Take.new(room: 1)
  expect show.reverb.ring_out(0, 512) == ringing
  show.expect_output([(0, 0.5), (1280, 0.25), (11_280, 0.5), (12_000, 1.0)])
}

test "an ordinary cue isn't a repeat of a ring-out, and gives its room all of the input" {
  var show = Take.new(room: 1)
  _ = show.reverb.ring_out(0, 512)
  show.play(64)
  expect show.reverb.cue(0, 512) == 1024
  show.expect_output([(0, 0.5), (1280, 0.25), (10_000, 1.0), (11_280, 1.0), (12_000, 1.0)])
}

test "an ordinary cue to the performer's own room cuts a tail short" {
  var show = Take.new()
  _ = show.reverb.ring_out(1, 512)
  show.play(64)
  _ = show.reverb.cue(1, 512)
  show.expect_output(cut_short)
}

test "a second ring-out takes a second place, or else is an ordinary cue" {
  (places, answer, heard) = each((2, ringing, rung_out), (1, not_ringing, cut_short))
  var show = Take.new(places)
  _ = show.reverb.ring_out(1, 512)
  show.play(64)
  expect show.reverb.ring_out(2, 512) == answer
  show.expect_output(heard)
}

test "a ring-out that's resent with another length needs another place, or loses its tail" {
  (places, length, answer, heard) = each(
    (1, 8000, Cued { wait: 1472, rings_out: false }, 0.0),
    (2, 8000, Cued { wait: 1472, rings_out: true }, 1.0),
    (1, 9600, Cued { wait: 0, rings_out: true }, 1.0),
  )
  var setup = Setup.with_places(64, Int.max_value(), places)
  _ = setup.load(List.filled(40_000, F32(0)) + [1.0])
  _ = setup.load([])
  var show = Take { reverb: setup.start(0), sung_at: [0] }
  expect show.reverb.ring_out(1, 9600) == ringing
  show.play(25)
  expect show.reverb.ring_out(1, length) == answer
  show.play(300)
  show.expect_output([(40_000, heard)])
}

test "a repeat gives the original's answer, even once a place is free" {
  var show = Take.new()
  _ = show.reverb.ring_out(1, 512)
  show.play(64)
  expect show.reverb.ring_out(2, 512) == not_ringing
  for block in 0..400 {
    expect show.reverb.ring_out(2, 512)
      == Cued { wait: max(1024 - 64 * block, 0), rings_out: false }
    show.play(1)
  }

  show.expect_output(cut_short)
}

test "a ring-out gets a place that comes free during its wait" {
  var show = Take.new()
  _ = show.reverb.ring_out(1, 512)
  (blocks, wait) = each((161, 1984), (176, 1024))
  show.play(blocks)
  expect show.reverb.ring_out(2, 512) == Cued { wait, rings_out: true }
  show.expect_output(rung_out)
}

test "an ordinary change carries on under a ring-out" {
  var show = Take.new(sung_at: [0, 6000])
  _ = show.reverb.cue(2, 17_952)
  show.play(64)
  expect show.reverb.ring_out(1, 512) == ringing
  show.expect_output([(6000, 0.5), (10_000, 0.5.sqrt())])
}

test "a ring-out carries on under another" {
  (second, late) = each((2, 0.25), (0, 0.75))
  var show = Take.new(2, sung_at: [3072])
  expect show.reverb.ring_out(1, 4096) == ringing
  show.play(16)
  expect show.reverb.ring_out(second, 2048) == ringing
  show.expect_output([(3072, 0.125), (13_072, late)])
}

test "with no places, a ring-out is an ordinary cue" {
  var show = Take.new(0)
  expect show.reverb.ring_out(1, 512) == not_ringing
  show.expect_output([(1280, 0.125.sqrt()), (2000, 0.5)])
}

test "a bad ring-out is refused, and leaves the one before it in place" {
  var show = Take.new()
  _ = show.reverb.ring_out(1, 512)
  expect show.reverb.ring_out(each(-1, 3), -1) fails :unknown_room
  expect show.reverb.ring_out(2, -1) fails :negative_length
  show.expect_output(rung_out)
}

test "no share of a bad sample is played" {
  var show = Take.new(sung_at: [])
  _ = show.reverb.ring_out(1, 512)
  show.play(20)
  var block = List.filled(64, each(F32(4.3e9), F32.nan()))
  expect show.reverb.process(edit block).silenced == 64 and block.all(sample => sample == 0.0)
  show.expect_output([])
}
