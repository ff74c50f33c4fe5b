// Ring-outs, first as a mixer with blocks of 64 hears them, and then in drawn shows.

import random
import ../reverb { Cued, Setup, no_limit, small_setup }
import ../src/budget { PlaceCount }
import ../src/signals { echo, noise, room_response }
import ./plain_model { expect_convolution, expect_plain_show }
import ./shows { FewSteps, SmallBlock, Step, input_for, perform, quick_cues }
import ./takes { Take, expect_output }

// Room 0 is one late echo, room 1 halves the input, and room 2 is empty.
fn new_take(places: Int = 1, room: Int = 0, take sung_at: List<Int> = [0, 1280, 2000]) -> Take {
  var setup = Setup.with_places(64, no_limit, places)
  for response in [echo(10_000), [0.5], []] { _ = setup.load(response) }
  Take.new(setup, room, sung_at)
}

const ringing = Cued { wait: 1024, rings_out: true }
const not_ringing = Cued { wait: 1024, rings_out: false }

// What a ring-out from room 0 to room 1 gives, and what's left if its tail is then cut.
const rung_out: List<(Int, F64)> = [(1280, 0.25), (2000, 0.5), (10_000, 1.0), (11_280, 0.5)]
const cut_short: List<(Int, F64)> = [(1280, 0.25), (2000, 0.5)]

test "a ring-out divides the input, and the old room rings to its end" {
  var performer = new_take()
  expect performer.reverb.ring_out(1, each(0, 512)) == ringing
  expect_output(performer, rung_out)
}

test "a ring-out replaces a cue of either kind, which then holds no place" {
  var performer = new_take()
  if each(true, false) {
    expect performer.reverb.ring_out(2, 512) == ringing
  } else {
    _ = performer.reverb.cue(2, 512)
  }

  expect performer.reverb.ring_out(1, 512) == ringing
  expect_output(performer, rung_out)
}

test "a cue of either kind to the room that was never left calls a ring-out off" {
  var performer = new_take(each(0, 1))
  _ = performer.reverb.ring_out(1, 512)
  if each(true, false) {
    expect performer.reverb.ring_out(0, 512) == ringing
  } else {
    _ = performer.reverb.cue(0, 512)
  }

  expect_output(performer, [(10_000, 1.0), (11_280, 1.0), (12_000, 1.0)])
}

test "a ring-out to the room that will have been reached needs no place, and leaves the tails" {
  var performer = new_take()
  _ = performer.reverb.ring_out(1, 512)
  performer.play(each(16, 64))
  expect performer.reverb.ring_out(1, 600) == ringing
  expect_output(performer, rung_out)
}

test "a ring-out needs a place if the change to its room has even a sample to go" {
  (periods, extra, places) = (each(1, 2, 3), each(0, 1), each(0, 1))
  var performer = new_take(places)
  _ = performer.reverb.ring_out(1, 1024 * periods + extra)
  performer.play(16 * periods)
  expect performer.reverb.ring_out(1, 512).rings_out == (extra == 0)
}

test "the new room fills from empty" {
  var performer = new_take(room: 1)
  expect performer.reverb.ring_out(0, 512) == ringing
  expect_output(performer, [(0, 0.5), (1280, 0.25), (11_280, 0.5), (12_000, 1.0)])
}

test "an ordinary cue isn't a repeat of a ring-out, and gives its room all of the input" {
  var performer = new_take(room: 1)
  _ = performer.reverb.ring_out(0, 512)
  performer.play(64)
  expect performer.reverb.cue(0, 512) == 1024
  expect_output(performer, [(0, 0.5), (1280, 0.25), (10_000, 1.0), (11_280, 1.0), (12_000, 1.0)])
}

test "an ordinary cue to the performer's own room cuts a tail short" {
  var performer = new_take()
  _ = performer.reverb.ring_out(1, 512)
  performer.play(64)
  _ = performer.reverb.cue(1, 512)
  expect_output(performer, cut_short)
}

test "a second ring-out takes a second place, or else is an ordinary cue" {
  (places, answer, heard) = each((2, ringing, rung_out), (1, not_ringing, cut_short))
  var performer = new_take(places)
  _ = performer.reverb.ring_out(1, 512)
  performer.play(64)
  expect performer.reverb.ring_out(2, 512) == answer
  expect_output(performer, heard)
}

test "a ring-out that's resent with another length needs another place, or loses its tail" {
  (places, length, answer, heard) = each(
    (1, 8000, Cued { wait: 1472, rings_out: false }, 0.0),
    (2, 8000, Cued { wait: 1472, rings_out: true }, 1.0),
    (1, 9600, Cued { wait: 0, rings_out: true }, 1.0),
  )
  var setup = Setup.with_places(64, no_limit, places)
  _ = setup.load(echo(40_000))
  _ = setup.load([])
  var performer = Take.new(setup, 0)
  expect performer.reverb.ring_out(1, 9600) == ringing
  performer.play(25)
  expect performer.reverb.ring_out(1, length) == answer
  performer.play(300)
  expect_output(performer, [(40_000, heard)])
}

test "a repeat gives the original's answer, even once a place is free" {
  var performer = new_take()
  _ = performer.reverb.ring_out(1, 512)
  performer.play(64)
  expect performer.reverb.ring_out(2, 512) == not_ringing
  for block in 0..400 {
    expect performer.reverb.ring_out(2, 512)
      == Cued { wait: max(1024 - 64 * block, 0), rings_out: false }
    performer.play(1)
  }

  expect_output(performer, cut_short)
}

test "a ring-out gets a place that comes free during its wait" {
  var performer = new_take()
  _ = performer.reverb.ring_out(1, 512)
  (blocks, wait) = each((161, 1984), (176, 1024))
  performer.play(blocks)
  expect performer.reverb.ring_out(2, 512) == Cued { wait, rings_out: true }
  expect_output(performer, rung_out)
}

test "a room that's trimmed by 0 still counts as the longest, for when a place comes free" {
  var setup = small_setup(64, 1024, [[0.5], echo(10_000), []], places: 1)
  setup.trim(1, 0.0)
  var performer = Take.new(setup, 0)
  expect performer.reverb.ring_out(2, 512) == ringing
  (blocks, answer) = each((160, not_ringing), (161, Cued { wait: 1984, rings_out: true }))
  performer.play(blocks)
  expect performer.reverb.ring_out(0, 512) == answer
}

test "an ordinary change carries on under a ring-out" {
  var performer = new_take(sung_at: [0, 6000])
  _ = performer.reverb.cue(2, 17_952)
  performer.play(64)
  expect performer.reverb.ring_out(1, 512) == ringing
  expect_output(performer, [(6000, 0.5), (10_000, 0.5.sqrt())])
}

test "a ring-out carries on under another" {
  (second, late) = each((2, 0.25), (0, 0.75))
  var performer = new_take(2, sung_at: [3072])
  expect performer.reverb.ring_out(1, 4096) == ringing
  performer.play(16)
  expect performer.reverb.ring_out(second, 2048) == ringing
  expect_output(performer, [(3072, 0.125), (13_072, late)])
}

test "with no places, a ring-out is an ordinary cue" {
  var performer = new_take(0)
  expect performer.reverb.ring_out(1, 512) == not_ringing
  expect_output(performer, [(1280, 0.125.sqrt()), (2000, 0.5)])
}

test "a bad ring-out is refused, and leaves the one before it in place" {
  var performer = new_take()
  _ = performer.reverb.ring_out(1, 512)
  expect performer.reverb.ring_out(each(-1, 3), -1) fails :unknown_room
  expect performer.reverb.ring_out(2, -1) fails :negative_length
  expect_output(performer, rung_out)
}

test "no share of a bad sample is played" {
  var performer = new_take(sung_at: [])
  _ = performer.reverb.ring_out(1, 512)
  performer.play(20)
  var block = List.filled(64, each(F32(4.3e9), F32.nan()))
  expect performer.reverb.process(edit block).silenced == 64 and block.all(sample => sample == 0.0)
  expect_output(performer, [])
}

test "any mix of cues is answered and sounds as the plain model says" (
  block: SmallBlock,
  places: PlaceCount,
  steps: FewSteps,
) {
  set_time_limit(120s)
  expect_plain_show(block, places, steps, [noise(40, 1), noise(11, 2), noise(70, 3), []])
}

test "a long show that uses its places again and again sounds as the plain model says" {
  set_time_limit(120s)
  (block, places, seed) = (each(2, 7), each(0..=4), each(1, 2))
  var rng = random.new(10 * seed + places)
  steps = List.filled_by(24, _ => Step {
    kind: if rng.below(4) == 0 { :ordinary } else { :ring_out },
    room: rng.below(4),
    length: rng.below(900),
    pause: 4 * (rng.below(256) >> rng.below(4)),
  })

  rooms = [300, 30, 500, 0].map(size => room_response(size, 30.0, size))
  expect_plain_show(block, places, steps, rooms)
}

test "ring-outs among copies of one room neither lose nor double anything" (
  block: SmallBlock,
  steps: [Step; 4],
) {
  response = noise(90, 1)
  ring_outs = quick_cues(:ring_out, steps, block)
  input = input_for(ring_outs, block)
  var reverb = small_setup(block, 16, [response].repeat(4), 4).start(0)
  (output, answers) = perform(edit reverb, ring_outs, input)
  expect answers.all(answer => answer.rings_out)
  expect_convolution(output, input, response)
}
