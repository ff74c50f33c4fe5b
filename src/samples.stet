// Keeps out the numbers that would ruin the sound, or stall the processor.

// This leaves room for audio that's scaled like 32-bit integers, and is small enough that no sum in
// a transform overflows.
pub const max_sample: F32 = 4_294_967_296.0

// About 300 dB below full scale. Many processors are dozens of times slower on the subnormal
// numbers that a dying sound ends in, and the product of two numbers this large is never one.
const quietest: F32 = 1e-15

// False for a NaN or an infinity too. One of those would silence or ruin a whole tail.
pub inline fn is_playable(sample: F32) -> Bool { sample.abs() <= max_sample }

pub inline fn flushed(value: F32) -> F32 {
  if value.abs() < quietest { 0.0 } else { value }
}

// Silences the samples that can't be played, and returns how many there were.
pub inline fn clean(edit block: [F32]) -> Size {
  claim result == (old block).count(sample => not sample.abs() <= 4_294_967_296.0)
  claim every at, sample in old block { is_cleaned(block[at], sample) }

  var silenced = 0
  for at in 0..block.size {
    silenced += Int(not is_playable(block[at]))
    block[at] = if is_playable(block[at]) { flushed(block[at]) } else { 0.0 }
  }

  silenced
}

pub spec fn is_cleaned(sample: F32, given: F32) -> Bool {
  if 1e-15 <= given.abs() <= 4_294_967_296.0 { sample == given } else { sample == 0.0 }
}

// A new list of zeros gets its pages from the system only when they're first used, which would be
// on the audio thread. Writing to each page gets them now, and -0 is as silent as 0.
pub fn silence(size: Size) -> List<F32> {
  claim result.size == size and every value in result { value == 0.0 }

  var values = List.filled(size, F32(0))
  for at in 0..size by 1024 { values[at] = -0.0 }
  if size > 0 { values[size - 1] = -0.0 }
  values
}
