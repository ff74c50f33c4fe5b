// Cues that take a performer through all that they can do, for the tests of memory.
#ifndef SCENES_H
#define SCENES_H

#include "../common/testing.h"

// Two cues in three are ring-outs, which are ordinary cues to a performer who has no places.
static inline void cue_turn(reverb_Reverb *reverb, size_t turn, size_t length) {
  if (turn / 2 % 3 == 0) cue(reverb, (int)(turn % ROOMS), length);
  else ring_out(reverb, (int)(turn % ROOMS), length);
}

// Plays steadily, then through whole changes, and then through interrupted ones.
static inline void play_every_scene(reverb_Reverb *reverb, size_t block_size) {
  float *audio = new_noise(3 * SAMPLE_RATE + block_size, 7);
  for (size_t at = 0; at < 3 * SAMPLE_RATE; at += block_size) {
    if (at >= SAMPLE_RATE && at % 6000 < block_size)
      cue_turn(reverb, at / 6000, at < 2 * SAMPLE_RATE ? 0 : SAMPLE_RATE);
    process(reverb, audio + at, block_size);
  }
  free(audio);
}

#endif
