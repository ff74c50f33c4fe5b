// What the C tests share: three rooms of their real sizes, and calls that mustn't be refused.
#ifndef TESTING_H
#define TESTING_H

#include "expect.h"
#include "reverb.h"
#include "synthetic.h"

enum { BEDROOM, HALL, CATHEDRAL, ROOMS };
static const size_t room_sizes[ROOMS] = {SAMPLE_RATE * 3 / 10, SAMPLE_RATE * 2, SAMPLE_RATE * 10};
static reverb_F32Slice rooms[ROOMS];

static inline void make_rooms(void) {
  for (int room = 0; room < ROOMS; room++)
    rooms[room] = (reverb_F32Slice){new_room(room_sizes[room], (uint64_t)room + 1), room_sizes[room]};
}

static inline reverb_Setup load_rooms_into(reverb_SetupOrRefusal setup) {
  EXPECT(setup.kind == reverb_SetupOrRefusal_ok);
  for (int each = 0; each < ROOMS; each++) {
    reverb_IntOrRefusal loaded = reverb_Setup_load(&setup.ok, rooms[each]);
    EXPECT(loaded.kind == reverb_IntOrRefusal_ok && loaded.ok == each);
  }
  return setup.ok;
}

static inline reverb_Setup load_rooms(size_t block_size, int64_t budget) {
  return load_rooms_into(reverb_Setup_new((int64_t)block_size, budget));
}

static inline reverb_Setup load_rooms_with_places(size_t block_size, int places) {
  return load_rooms_into(reverb_Setup_with_places((int64_t)block_size, INT64_MAX, places));
}

static inline reverb_Reverb start_in(int room, size_t block_size, int64_t budget) {
  reverb_Setup setup = load_rooms(block_size, budget);
  reverb_ReverbOrRefusal reverb = reverb_Setup_start(&setup, room);
  EXPECT(reverb.kind == reverb_ReverbOrRefusal_ok);
  reverb_drop_Setup(&setup);
  return reverb.ok;
}

static inline int64_t least_budget(size_t block_size) {
  reverb_Setup setup = load_rooms(block_size, INT64_MAX);
  int64_t peak = reverb_Setup_peak_work(&setup);
  reverb_drop_Setup(&setup);
  return peak;
}

static inline void trim(reverb_Setup *setup, int room, float factor) {
  EXPECT(reverb_Setup_trim(setup, room, factor).kind == reverb_NothingOrRefusal_ok);
}

// Returns the work that the block took.
static inline int64_t process(reverb_Reverb *reverb, float *block, size_t size) {
  reverb_PlayedOrRefusal played = reverb_Reverb_process(reverb, (reverb_MutableF32Slice){block, size});
  EXPECT(played.kind == reverb_PlayedOrRefusal_ok && played.ok.silenced == 0);
  return played.ok.work;
}

// Returns how many samples are played before the change starts.
static inline size_t cue(reverb_Reverb *reverb, int room, size_t length) {
  reverb_IntOrRefusal cued = reverb_Reverb_cue(reverb, room, (int64_t)length);
  EXPECT(cued.kind == reverb_IntOrRefusal_ok);
  return (size_t)cued.ok;
}

static inline reverb_Cued ring_out(reverb_Reverb *reverb, int room, size_t length) {
  reverb_CuedOrRefusal cued = reverb_Reverb_ring_out(reverb, room, (int64_t)length);
  EXPECT(cued.kind == reverb_CuedOrRefusal_ok);
  return cued.ok;
}

static inline float *new_noise(size_t size, uint64_t seed) {
  float *samples = new_samples(size);
  for (size_t at = 0; at < size; at++) samples[at] = (float)next_noise(&seed);
  return samples;
}

static inline double convolved_at(const float *input, size_t input_size, int room, size_t time) {
  double sum = 0;
  for (size_t delay = time < input_size ? 0 : time + 1 - input_size; delay <= time && delay < rooms[room].size; delay++)
    sum += (double)rooms[room].data[delay] * input[time - delay];
  return sum;
}

#endif
