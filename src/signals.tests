// Test signals, and the plain convolution that the library is compared with.

import random

// White noise between -1 and 1.
pub fn noise(size: Size, seed: Int) -> List<F32> {
  var rng = random.new(seed)
  List.filled_by(size, _ => F32(2.0 * rng.float() - 1.0))
}

pub fn ones(size: Size) -> List<F32> { List.filled(size, F32(1)) }

// A room with a single echo.
pub fn echo(delay: Size, gain: F32 = 1.0) -> List<F32> { List.filled(delay, F32(0)) + [gain] }

// One sample of the convolution, straight from its definition.
pub fn convolved_at(input: [F32], response: [F32], time: Int) -> F64 {
  var sum = 0.0
  for delay in max(0, time + 1 - input.size)..min(response.size, time + 1) {
    sum += F64(response[delay]) * F64(input[time - delay])
  }

  sum
}

// A synthetic room, which is noise that dies away by `decibels` over its length.
pub fn room_response(size: Size, decibels: F64, seed: Int) -> List<F32> {
  samples = noise(size, seed)
  List.filled_by(size, at => samples[at] * F32(10.0.pow(-decibels / 20.0 * F64(at) / F64(size))))
}

// The square root of the sum of the squares.
pub fn norm(samples: [F32]) -> F64 { samples.sum(sample => F64(sample) * F64(sample)).sqrt() }

pub fn times(samples: [F32], factor: F32) -> List<F32> { samples.map(sample => sample * factor) }
