// Synthetic rooms and a singer, which stand in for recordings.
#ifndef SYNTHETIC_H
#define SYNTHETIC_H

#include <math.h>
#include <stdint.h>
#include <stdlib.h>

enum { SAMPLE_RATE = 48000 };

static inline float *new_samples(size_t size) {
  float *samples = calloc(size + 1, sizeof *samples);
  if (!samples) abort();
  return samples;
}

// White noise between -1 and 1.
static inline double next_noise(uint64_t *state) {
  *state = *state * 6364136223846793005u + 1442695040888963407u;
  return (double)(*state >> 11) / (double)(UINT64_C(1) << 52) - 1;
}

// Noise that dies away by 60 dB over `size` samples, and is as loud as what goes into it.
static inline float *new_room(size_t size, uint64_t seed) {
  float *response = new_samples(size);
  double energy = 0;
  for (size_t at = 0; at < size; at++) {
    response[at] = (float)(next_noise(&seed) * pow(10, -3.0 * (double)at / (double)size));
    energy += response[at] * response[at];
  }
  for (size_t at = 0; at < size; at++) response[at] /= (float)sqrt(energy);
  return response;
}

#endif
