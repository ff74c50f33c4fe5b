import ./fader { Fraction, Length }

fn expect_plain_gains(change: Change, offset: Size, size: Size) {
  (ones, zeros) = (List.filled(size, F32(1)), List.filled(size, F32(0)))
  var entering = copy ones, leaving = copy zeros
  apply(change, offset, edit entering, zeros)
  apply(change, offset, edit leaving, ones)
  for at in 0..size {
    plain = change.gains(offset + at)
    tolerance = if offset + at < change.remaining { 5e-7 } else { 0.0 }
    expect F64(entering[at]).is_near(plain.entering, tolerance)
    expect F64(leaving[at]).is_near(plain.leaving, tolerance)
  }
}

test "the gains are the plain ones" (length: Length, done: Size, likeness: Fraction, offset: u8) {
  expect_plain_gains(Change { length, remaining: length - done % length, likeness }, offset, 70)
}

test "the gains are the plain ones to the end of a change, and exactly 1 and 0 after it" {
  length = each(512, 1000, 144_000, Int.max_value())
  change = Change { length, remaining: each(1, 100, 512), likeness: each(0.0, 0.3, 1.0) }
  expect_plain_gains(change, each(0, 64, 600), 600)
}

test "the ends of a long change give no gain small enough to be slow" {
  length = each(1 << 26, 1 << 32, 1 << 40)
  var entering = List.filled(64, F32(1)), leaving = List.filled(64, F32(0))
  (ones, zeros) = (copy entering, copy leaving)
  apply(Change { length, remaining: length, likeness: 0.0 }, 0, edit entering, zeros)
  apply(Change { length, remaining: 64, likeness: 0.0 }, 0, edit leaving, ones)
  expect (entering + leaving).all(gain => gain == 0.0 or gain * gain >= F32.smallest_normal())
}

test "a ring-out's shares are the plain ones, add up to the sample, and are never louder" (
  length: Length,
  done: Size,
  offset: u8,
) {
  ring_out = RingOut { length, remaining: each(length, length - done % length, 300, -5) }
  sample: F32 = each(0.3, -4_294_967_296.0)
  var input = List.filled(70, sample), rest = List.filled(70, F32(9))
  divide(ring_out, offset, edit input, edit rest)
  for at in 0..70 {
    expect F64(input[at] / sample).is_near(ring_out.share(offset + at), 5e-7)
    expect ((F64(input[at]) + F64(rest[at])) / F64(sample)).is_near(1.0, 6e-8)
    expect 0.0 <= input[at] / sample <= 1.0 and 0.0 <= rest[at] / sample <= 1.0
  }
}
