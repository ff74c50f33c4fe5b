import math { pi }
import random
import ./src/signals { echo, noise, norm, ones, room_response, times }
import ./tests/measures { Mixture, ShortSize, expected_powers, held_note_with_cues }
import ./tests/plain_model { Planned, expect_convolution, expect_plain_show }
import ./tests/shows {
  FewSteps, RoomNumber, ShortLength, SmallBlock, Step, four_rooms, give, input_for, perform, play,
  quick_cues,
}

pub const no_limit = Int.max_value()

// A short period brings the near levels, the far one and many periods within reach of a short test.
pub fn small_setup(
  block: Span,
  period: Span,
  responses: [List<F32>],
  places: PlaceCount = 0,
  budget: Int = no_limit,
) -> Setup {
  var setup = Setup { layout: Layout.new(block, period), budget, places }
  for response in responses { _ = setup.load(response) }
  setup
}

pub fn show_of(setup: Setup) -> Show { setup.show() }

pub fn block_size_of(reverb: Reverb) -> Span { reverb.show.layout.block }

pub fn room_count_of(reverb: Reverb) -> Size { reverb.show.rooms }

// Trims go in eighths, from -16 to 15.875.
fn factor_of(eighths: i8) -> F32 { F32(eighths) / 8.0 }

test "a steady trimmed room is plain convolution with its response times its last factor" (
  block: SmallBlock,
  size: u8,
  earlier: i8,
  last: i8,
) {
  response = noise(size, 1)
  var setup = small_setup(block, 16, [response])
  setup.trim(0, factor_of(earlier))
  setup.trim(0, factor_of(last))
  var reverb = setup.start(0)
  input = noise(300, 3) + List.filled(350, F32(0))
  expect_convolution(play(edit reverb, input), input, times(response, factor_of(last)))
}

test "a trim can bring back a room that's too faint to be played, or leave one too faint" {
  (sample, factor, is_heard) = each(
    (F32(5e-16), F32(16), true),
    (F32(1e-9), F32(-3), true),
    (F32(4e9), F32(1e-20), true),
    (F32(1), F32(1e-20), false),
    (F32(1), F32(1e-42), false),
  )
  var setup = small_setup(8, 32, [echo(300, sample)])
  setup.trim(0, factor)
  var trimmed = setup.start(0), reworked = small_setup(8, 32, [echo(300, sample * factor)]).start(0)
  (heard, expected) = (play(edit trimmed, ones(400))[350], play(edit reworked, ones(400))[350])
  expect heard.is_near(expected, 1e-5 * expected.abs()) and (heard != 0.0) == is_heard
}

test "any mix of cues is answered and sounds as the plain model says" (
  block: SmallBlock,
  places: PlaceCount,
  steps: FewSteps,
) {
  set_time_limit(120s)
  expect_plain_show(block, places, steps, [noise(40, 1), noise(11, 2), noise(70, 3), []])
}

test "a long show that uses its places again and again sounds as the plain model says" {
  set_time_limit(120s)
  (block, places, seed) = (each(2, 7), each(0..=4), each(1, 2))
  var rng = random.new(10 * seed + places)
  steps = List.filled_by(24, _ => Step {
    kind: if rng.below(4) == 0 { :ordinary } else { :ring_out },
    room: rng.below(4),
    length: rng.below(900),
    pause: 4 * (rng.below(256) >> rng.below(4)),
  })

  rooms = [300, 30, 500, 0].map(size => room_response(size, 30.0, size))
  expect_plain_show(block, places, steps, rooms)
}

test "ring-outs among copies of one room neither lose nor double anything" (
  block: SmallBlock,
  steps: [Step; 4],
) {
  response = noise(90, 1)
  ring_outs = quick_cues(:ring_out, steps, block)
  input = input_for(ring_outs, block)
  var reverb = small_setup(block, 16, [response].repeat(4), 4).start(0)
  (output, answers) = perform(edit reverb, ring_outs, input)
  expect answers.all(answer => answer.rings_out)
  expect_convolution(output, input, response)
}

test "the level holds through changes between rooms that are equally loud" {
  rooms = [1, 2, 3].map(seed => noise(300, seed))
  output = held_note_with_cues(noise(20_000, 9), rooms, each(1, 10, 40, 150))

  // Each room gives a level of 10 / sqrt(3), which wanders by some 5% over this many samples.
  for chunk in output.chunks(400) { expect (norm(chunk) / 20.0 / 5.77).is_near(1.0, 0.2) }
}

// A held note's pitch, in radians a sample. It goes round once in 48 samples, so an echo turns its
// phase by 7.5 degrees for each sample of delay.
const pitch = pi / 24.0

// How loud a held note is at each sample, once the rooms have filled. Playing it as both a sine and
// a cosine gives that exactly, with no averaging that could hide a short dip.
fn held_note_levels(sound_of: fn([F32]) -> List<F32>, size: Size) -> List<F64> {
  sine = sound_of(List.filled_by(size, time => F32((pitch * F64(time)).sin())))
  cosine = sound_of(List.filled_by(size, time => F32((pitch * F64(time)).cos())))
  List.filled_by(sine.size, time => norm([sine[time], cosine[time]]))
}

// A performer in a silent room 0, with blocks of 64. On a constant 1, it plays room 1's gain.
fn gain_meter() -> Reverb { small_setup(64, 1024, [[], echo(0)]).start(0) }

fn gains_after_one_cue(length: Int, size: Size) -> List<F32> {
  var reverb = gain_meter()
  _ = reverb.cue(1, length)
  play(edit reverb, ones(size))
}

// Whether they're just what a performer plays that has always been in room 1, rounding and all.
fn is_steady_from(time: Size, gains: [F32]) -> Bool {
  var steady = small_setup(64, 1024, [[], echo(0)]).start(1)
  gains[time..] == play(edit steady, ones(gains.size))[time..]
}

test "a cue that's resent before every block finishes on time" {
  var reverb = gain_meter(), waits = List<Int>(), gains = List<F32>()
  for _ in 0..800 {
    waits.push(reverb.cue(1, 48_000))
    gains.append(play(edit reverb, ones(64)))
  }

  expect gains[49_024] == 1.0
  expect is_steady_from(49_024, gains)
  expect gains == gains_after_one_cue(48_000, gains.size)
  expect waits == List.filled_by(800, block => max(1024 - 64 * block, 0))
}

test "a resent cue with a new length hurries the change, and is then a repeat" {
  var reverb = gain_meter(), waits = List<Int>(), gains = List<F32>()
  for block in 0..500 {
    waits.push(reverb.cue(1, if block < 375 { 48_000 } else { 4800 }))
    gains.append(play(edit reverb, ones(64)))
  }

  expect waits[374..377] == [0, 1600, 1536]
  expect not is_steady_from(30_390, gains) and is_steady_from(30_400, gains)
}

test "a cue that's resent with a length that's off by one starts a new change" {
  var reverb = small_setup(64, 1024, [echo(0), []]).start(0)
  _ = reverb.cue(1, 96_000)
  var gains = play(edit reverb, ones(750 * 64))
  (length, wait, silent_from) = each((96_000, 0, 97_024), (96_001, 1152, 145_153))
  expect reverb.cue(1, length) == wait
  gains.append(play(edit reverb, ones(100_000)))

  expect gains[49_152].is_near(0.704, 0.001)
  expect gains[97_280].is_near(if wait == 0 { 0.0 } else { 0.379 }, 0.001)
  expect gains[silent_from - 100] > 0.0 and gains[silent_from..].all(gain => gain == 0.0)
}

test "a cue is a repeat if it's stretched to the same length, even after one that's refused" {
  var reverb = gain_meter(), gains = List<F32>()
  for _ in 0..64 {
    _ = reverb.cue(1, 0)
    expect reverb.cue(9, 0) fails :unknown_room
    _ = reverb.cue(1, 512)
    gains.append(play(edit reverb, ones(64)))
  }

  expect gains == gains_after_one_cue(0, gains.size)
  expect is_steady_from(1536, gains) and reverb.cue(1, 0) == 0
}

test "a cue isn't a repeat if another has been accepted since" {
  first = Step { room: 2, length: 600, pause: 45 }
  between = Step { ..each(Step { ..first, room: 1 }, Step { ..first, length: 601 }), pause: 0 }
  expect_plain_show(5, 0, [first, between, first], four_rooms())
}

// Sends a cue again. A short one may come with any length that's stretched to the same, and a cue
// that's refused may come first.
fn Reverb.resend(edit self, cue: Planned, edit rng: random.Rng) -> Int {
  if rng.below(4) == 0 { expect @cue(4, cue.length) fails :unknown_room }
  if rng.below(4) == 0 { expect @cue(cue.room, -1) fails :negative_length }
  @cue(cue.room, if cue.length == 512 { rng.below(513) } else { cue.length })
}

test "however cues are repeated, the sound and the work are what they'd have been without that" (
  block: SmallBlock,
  steps: FewSteps,
  seed: u16,
) {
  setup = small_setup(block, 16, four_rooms())
  var once = setup.start(0), again = setup.start(0), rng = random.new(seed)
  var last = Planned { room: 0, start: 0, length: 0 }, now = 0
  for step in quick_cues(:ordinary, steps, block) {
    (room, length) = (step.room, max(step.length, 512))
    if room != last.room or length != last.length {
      last = Planned { room, start: now + once.cue(room, step.length), length }
      expect now + again.cue(room, step.length) == last.start
    }

    // Some of the pauses outlast their change.
    for _ in 0..(step.pause + rng.below(2) * 1000) / block {
      for _ in 0..rng.below(3) {
        expect again.resend(last, edit rng) == max(last.start - now, 0)
      }

      var expected = noise(block, now), heard = noise(block, now)
      expect again.process(edit heard) == once.process(edit expected)
      expect heard == expected
      now += block
    }
  }
}

test "a resent cue of either kind keeps its answer, and changes neither the sound nor the work" (
  block: SmallBlock,
  places: PlaceCount,
  steps: FewSteps,
) {
  setup = small_setup(block, 16, four_rooms(), places)
  var once = setup.start(0), again = setup.start(0)
  for step in steps {
    answer = give(edit once, step)
    expect give(edit again, step) == answer
    for played in 0..step.pause by block {
      expect give(edit again, step) == Cued { ..answer, wait: max(answer.wait - played, 0) }

      var expected = noise(block, played), heard = noise(block, played)
      expect again.process(edit heard) == once.process(edit expected)
      expect heard == expected
    }
  }
}

test "a held note's level at halfway depends only on how far apart the rooms' phases are" {
  apart = each(0, 6, 12, 16, 20, 24)
  setup = small_setup(8, 32, [echo(3), echo(291 + apart)])
  levels = held_note_levels(note => {
    var reverb = setup.start(0)
    _ = play(edit reverb, note[..416])
    wait = reverb.cue(1, 1000)
    play(edit reverb, note[416..])[wait..]
  }, 1600)

  // It swells if they're within 90 degrees, and dips if not. NOTES.md allows both.
  halfway = (1.0 + (pitch * F64(apart)).cos()).sqrt()
  expect levels[500].is_near(halfway, 1e-5)
  expect levels.all(level => min(halfway, 1.0) - 1e-5 <= level <= max(halfway, 1.0) + 1e-5)
  expect levels[1000..].all(level => level.is_near(1.0, 1e-5))
}

test "a held note never dips below the quietest room, if no two are over 90 degrees apart" {
  rooms = [echo(0), echo(60, 0.5), echo(102), echo(300, 0.5)]
  longest_pause = each(1, 10, 40, 150)
  levels = held_note_levels(note => held_note_with_cues(note, rooms, longest_pause), 20_000)
  expect levels.all(level => level >= 0.5 - 1e-5)
  expect levels.any(level => not level.is_near(1.0, 0.01))
}

test "a direct sound that the rooms share never dips, and swells by at most their number's root" {
  count = each(2, 4, 9)

  // Each room's tail is a pair of echoes that cancel the note, which leaves just its direct sound.
  rooms = List.filled_by(count, room => echo(0) + echo(20 + 30 * room, 0.5) + echo(23, 0.5))
  longest_pause = each(1, 10, 40, 150)
  levels = held_note_levels(note => held_note_with_cues(note, rooms, longest_pause), 20_000)
  expect levels.all(level => 1.0 - 1e-5 <= level <= F64(count).sqrt() + 1e-5)
  expect levels.any(level => level > 1.1)
}

test "noise keeps its level between rooms that share their direct sound, apart from that swell" {
  // The direct sound has half of each room's power.
  rooms = [1, 2, 3].map(seed => echo(0, 10.0) + noise(300, seed))
  output = held_note_with_cues(noise(20_000, 9), rooms, each(1, 10, 40, 150))

  // Each room gives a level of sqrt(200 / 3). Three direct sounds at once would double the power.
  for chunk in output.chunks(400) { expect 0.8 <= norm(chunk) / 20.0 / 8.16 <= 1.2 * 2.0.sqrt() }
}

test "noise dips by 4 dB at a correlation of -0.6, and by 6 at the lowest that's accepted" {
  (correlation, dip) = each((F32(-0.6), 4.0), (F32(-0.7499), 6.0))
  opposed: List<F32> = [correlation, (1.0 - correlation * correlation).sqrt()]
  powers = expected_powers(small_setup(64, 64, [echo(0), opposed]), 0, 1, 1000)
  expect (10.0 * powers[500].log10()).is_near(-dip, 0.03) and powers.min() == powers[500]
}

test "no change between rooms that were let in takes noise 6.1 dB below the quieter one" (
  block: SmallBlock,
  size: ShortSize,
  mixtures: [Mixture; 3],
  length: ShortLength,
) {
  set_time_limit(120s)
  var setup = small_setup(block, 16, []), levels = List<F64>()
  for extra, mixture in mixtures {
    response = mixture.response(size + extra)
    _ = setup.load(response) catch _ { continue }
    levels.push(norm(response))
  }

  for from in 0..levels.size {
    to = (from + 1) % levels.size
    lowest = expected_powers(setup, from, to, 512 + length).min() else panic("no samples")
    expect lowest.sqrt() >= min(levels[from], levels[to]) * 10.0.pow(-6.1 / 20.0)
  }
}

data Trimming { room: RoomNumber, eighths: i8 }

test "no change between trimmed rooms takes noise 6.1 dB below the quieter one" (
  size: ShortSize,
  mixtures: [Mixture; 3],
  trimmings: [[Trimming; 2]; 3],
) {
  set_time_limit(120s)
  var setup = small_setup(16, 16, []), loaded = List<F64>(), levels = List<F64>()
  for extra, mixture in mixtures {
    response = mixture.response(size + extra)
    _ = setup.load(response) catch :cancels_room(_) { continue }
    loaded.push(norm(response))
    levels.push(norm(response))
    for trimming in trimmings[extra] {
      (room, factor) = (trimming.room % levels.size, factor_of(trimming.eighths))
      setup.trim(room, factor) catch :cancels_room(_) { continue }
      levels[room] = loaded[room] * F64(factor.abs())
    }
  }

  for from in 0..levels.size {
    to = (from + 1) % levels.size
    lowest = expected_powers(setup, from, to, 512).min() else panic("no samples")
    expect lowest.sqrt() >= min(levels[from], levels[to]) * 10.0.pow(-6.1 / 20.0)
  }
}

test "a trim that would cancel a room is refused for the first such, and changes nothing" {
  var setup = small_setup(64, 1024, [echo(1), echo(0), echo(0), echo(0)])
  (room, canceled) = each((1, 2), (2, 1), (3, 1))
  setup.trim(room, 2.0)
  before = copy setup
  expect setup.trim(room, each(-16.0, -1.0, -1e-30)) fails :cancels_room(canceled)
  expect setup.trim(room, -17.0) fails :bad_factor
  expect setup == before
}

test "a trim is held to the same correlation as a room that's loaded" {
  var close = small_setup(64, 1024, [echo(0), [0.751, 0.6603]])
  expect close.trim(1, -3.0) fails :cancels_room(0)

  var apart = small_setup(64, 1024, [echo(0), [0.749, 0.6626]])
  apart.trim(1, -3.0)
}

test "a room that's loaded is compared with the others as they're trimmed" {
  var setup = small_setup(64, 1024, [echo(0)])
  setup.trim(0, -1.0)
  expect setup.load([1.0]) fails :cancels_room(0)
  expect setup.load([-1.0]) == 1

  // Now even a trim of 1 would drop out, unless the new room is silenced first.
  expect setup.trim(0, 1.0) fails :cancels_room(1)
  setup.trim(1, each(0.0, -0.0))
  setup.trim(0, 1.0)
  expect setup.trim(1, 1.0) fails :cancels_room(0)
  setup.trim(1, -1.0)
}

// Gives the cues, and returns the work of the hardest block.
fn Reverb.hardest_block(edit self, steps: [Step]) -> Int {
  var hardest = 0, block = List.filled(@show.layout.block, F32(0))
  for step in steps {
    _ = give(edit self, Step { ..step, room: step.room % @show.rooms })
    for _ in 0..step.pause by block.size { hardest = max(hardest, @process(edit block).work) }
  }

  hardest
}

test "a room costs no more once a change to it is over than if it had been started in" {
  setup = small_setup(4, 16, [noise(300, 1), noise(90, 2), noise(200, 3)])
  var changed = setup.start(0), steady = setup.start(1)
  interrupted = Step { room: 2, length: 600, pause: 80 }
  _ = changed.hardest_block(
    [interrupted].repeat(each(0, 1)) + [Step { room: 1, length: 600, pause: 80 }]
  )
  _ = play(edit changed, noise(800, 4))

  staying = [Step { room: 1, length: 0, pause: 256 }]
  expect changed.hardest_block(staying) == steady.hardest_block(staying)
}

test "no block breaks the budget, whichever rooms were let in" (
  block: SmallBlock,
  limit: u16,
  sizes: [u8; 4],
  steps: [Step],
) {
  var setup = Setup { layout: Layout.new(block, 16), budget: limit }
  for size in sizes {
    before = copy setup
    _ = setup.load(noise(size, 1)) catch :over_budget(needed) {
      expect needed > limit and setup == before
    }
  }

  if setup.rooms.is_empty() { return }
  var reverb = setup.start(0)
  expect reverb.hardest_block(quick_cues(:ordinary, steps, block)) <= limit
}

test "no mix of cues takes a block over the budget that its rooms were said to need" (
  block: SmallBlock,
  places: PlaceCount,
  sizes: [u8; 4],
  steps: [Step],
) {
  setup = small_setup(block, 16, sizes.map(size => noise(size, 1)), places)
  var reverb = setup.start(0)
  hurried = steps.map(step => Step { ..step, pause: step.pause / 4 })
  expect reverb.hardest_block(hurried) <= setup.peak_work()
}

test "a place takes no work before it's held, or once it's free again" {
  rooms = [noise(300, 1), noise(90, 2)]
  var placed = small_setup(4, 16, rooms, 4).start(0), plain = small_setup(4, 16, rooms).start(0)
  staying = Step { room: 0, length: 0, pause: 256 }
  expect placed.hardest_block([staying]) == plain.hardest_block([staying])

  expect placed.ring_out(1, 512) == Cued { wait: plain.cue(1, 512), rings_out: true }
  until_free = noise(16 + (512 + 300).round_up(16), 3)
  _ = play(edit placed, until_free)
  _ = play(edit plain, until_free)
  moved = [Step { ..staying, room: 1 }]
  expect placed.hardest_block(moved) == plain.hardest_block(moved)
}

// Interrupts a change to the room in every period. The lengths differ, so that none is a repeat.
fn interruptions(room: RoomNumber, layout: Layout) -> List<Step> {
  List.filled_by(34, turn => Step { room, length: 900 - turn, pause: layout.period })
}

test "the peak is reached, so no room is turned down needlessly" (
  block: SmallBlock,
  sizes: [u8; 4],
  last: RoomNumber,
) {
  setup = small_setup(block, 16, sizes[..last + 1].sorted().map(size => noise(size, 1)))
  var reverb = setup.start(0)
  expect reverb.hardest_block(interruptions(last, setup.layout)) == setup.peak_work()
}

test "the peak is reached with every place held" (block: SmallBlock, places: PlaceCount, size: u8) {
  setup = small_setup(block, 16, [noise(size / 2, 1), noise(size, 1)], places)
  var reverb = setup.start(0)

  // Each ring-out starts with a hop of the far level, so that all the lanes are busiest together.
  _ = play(edit reverb, noise(7 * setup.layout.period, 2))
  for turn in 1..=places {
    expect reverb.ring_out(turn % 2, 100_000).rings_out
    _ = play(edit reverb, noise(8 * setup.layout.period, 2))
  }

  // A lane that's steady in the longer room would ignore a cue for it.
  _ = reverb.hardest_block(interruptions(0, setup.layout)[..1])
  expect reverb.hardest_block(interruptions(1, setup.layout)) == setup.peak_work()
}

test "the peak is reached with every level in use" {
  setup = small_setup(each(4, 64), 64, [noise(5000, 2), noise(9, 1)][..each(1, 2)])
  var reverb = setup.start(0)
  _ = reverb.hardest_block(interruptions(1, setup.layout)[..1])
  expect reverb.hardest_block(interruptions(0, setup.layout)) == setup.peak_work()
}

test "a room that fits by itself is turned down if its overlap with another wouldn't" {
  (cathedral, closet) = (noise(48_000, 1), noise(10, 2))
  var measured = Setup.new(64, no_limit)
  _ = measured.load(cathedral)
  alone = measured.peak_work()
  _ = measured.load(closet)
  together = measured.peak_work()

  var too_small = Setup.new(64, alone - 1)
  expect too_small.load(cathedral) fails :over_budget(alone)
  expect too_small.load(closet) == 0

  (first, second) = each((cathedral, closet), (closet, cathedral))
  var tight = Setup.new(64, each(alone, together - 1))
  expect tight.load(first) == 0
  expect tight.load(second) fails :over_budget(together)

  var enough = Setup.new(64, together)
  expect enough.load(first) == 0 and enough.load(second) == 1
}

test "the budget that a show needed in rehearsal lets the same rooms in on the night" {
  rooms = [14_400, 220_800, 225_600].map(size => noise(size, 1))
  var rehearsal = Setup.new(64, no_limit)
  for room in rooms { _ = rehearsal.load(room) }

  var night = Setup.new(64, rehearsal.peak_work())
  for number, room in rooms { expect night.load(room) == number }
}

test "a budget of nothing turns down every room" {
  var setup = Setup.new(64, each(0, -1, Int.min_value()))
  expect setup.load([]) fails :over_budget(128)
}

test "only 0 to 4 places can be asked for" {
  expect Setup.with_places(64, no_limit, each(-1, 5, Int.max_value())) fails :bad_place_count
  expect Setup.with_places(0, no_limit, 5) fails :bad_block_size
  expect Setup.with_places(64, no_limit, 4).places == 4
  expect Setup.with_places(64, no_limit, 0) == Setup.new(64, no_limit)
}

test "rooms are judged with their places" {
  (places, needed) = each((0, 96_764), (2, 290_420))
  room = echo(479_999)
  var enough = Setup.with_places(64, needed, places)
  expect enough.load(room) == 0 and enough.load(room) == 1 and enough.peak_work() == needed

  var tight = Setup.with_places(64, needed - 1, places)
  expect tight.load(room) == 0
  expect tight.load(room) fails :over_budget(needed)
}
