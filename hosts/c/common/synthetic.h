// Synthetic rooms and a singer, which stand in for recordings.
#ifndef SYNTHETIC_H
#define SYNTHETIC_H

#include <math.h>
#include <stdint.h>
#include <stdlib.h>

enum { SAMPLE_RATE = 48000 };

static inline float *new_samples(size_t size) {
  float *samples = calloc(size + 1, sizeof *samples);
  if (!samples) abort();
  return samples;
}

// White noise between -1 and 1.
static inline double next_noise(uint64_t *state) {
  *state = *state * 6364136223846793005u + 1442695040888963407u;
  return (double)(*state >> 11) / (double)(UINT64_C(1) << 52) - 1;
}

// Noise that dies away by 60 dB over `size` samples, and is as loud as what goes into it.
static inline float *new_room(size_t size, uint64_t seed) {
  float *response = new_samples(size);
  double energy = 0;
  for (size_t at = 0; at < size; at++) {
    response[at] = (float)(next_noise(&seed) * pow(10, -3.0 * (double)at / (double)size));
    energy += response[at] * response[at];
  }
  for (size_t at = 0; at < size; at++) response[at] /= (float)sqrt(energy);
  return response;
}

// An A with a singer's vibrato and overtones, which is held for `length` seconds.
static inline float held_note(double seconds, double length) {
  double phase = 2 * M_PI * 220 * seconds + 0.7 * sin(2 * M_PI * 5.5 * seconds), sum = 0;
  for (int overtone = 1; overtone <= 10; overtone++) sum += sin(overtone * phase) / overtone;
  double loudness = fmax(0, fmin(1, fmin(seconds, length - seconds) / 0.08));
  return (float)(0.5 * loudness * sum);
}

#endif
