// Tests the built library from C, with rooms of their real sizes.
#include <stdio.h>
#include <string.h>
#include "reverb.h"
#include "synthetic.h"

#define EXPECT(condition) \
  do { \
    if (!(condition)) { \
      fprintf(stderr, "%s:%d: failed: %s\n", __FILE__, __LINE__, #condition); \
      exit(1); \
    } \
  } while (0)

enum { BEDROOM, HALL, CATHEDRAL, ROOMS };
static const size_t room_sizes[ROOMS] = {SAMPLE_RATE * 3 / 10, SAMPLE_RATE * 2, SAMPLE_RATE * 10};
static reverb_F32Slice rooms[ROOMS];

static reverb_Reverb start_in(int room, size_t block_size) {
  reverb_SetupOrRefusal setup = reverb_Setup_new((int64_t)block_size, INT64_MAX);
  EXPECT(setup.kind == reverb_SetupOrRefusal_ok);
  for (int each = 0; each < ROOMS; each++) {
    reverb_IntOrRefusal loaded = reverb_Setup_load(&setup.ok, rooms[each]);
    EXPECT(loaded.kind == reverb_IntOrRefusal_ok && loaded.ok == each);
  }

  reverb_ReverbOrRefusal reverb = reverb_Setup_start(&setup.ok, room);
  EXPECT(reverb.kind == reverb_ReverbOrRefusal_ok);
  reverb_drop_Setup(&setup.ok);
  return reverb.ok;
}

static void process(reverb_Reverb *reverb, float *block, size_t size) {
  reverb_PlayedOrRefusal played = reverb_Reverb_process(reverb, (reverb_MutableF32Slice){block, size});
  EXPECT(played.kind == reverb_PlayedOrRefusal_ok && played.ok.silenced == 0);
}

static float *new_noise(size_t size, uint64_t seed) {
  float *samples = new_samples(size);
  for (size_t at = 0; at < size; at++) samples[at] = (float)next_noise(&seed);
  return samples;
}

static double convolved_at(const float *input, size_t input_size, int room, size_t time) {
  double sum = 0;
  for (size_t delay = time < input_size ? 0 : time + 1 - input_size; delay <= time && delay < rooms[room].size; delay++)
    sum += (double)rooms[room].data[delay] * input[time - delay];
  return sum;
}

static void test_cathedral_is_plain_convolution(size_t block_size) {
  size_t input_size = SAMPLE_RATE, size = input_size + rooms[CATHEDRAL].size + block_size;
  float *input = new_noise(input_size, 7), *audio = new_samples(size + block_size);
  memcpy(audio, input, input_size * sizeof *input);

  reverb_Reverb reverb = start_in(CATHEDRAL, block_size);
  for (size_t at = 0; at < size; at += block_size) process(&reverb, audio + at, block_size);

  // Rounding is relative to what shares a partition, so the tolerance falls as the tail does.
  for (size_t time = 0; time < size; time += 211) {
    double decay = fmax(0, (double)time - (double)(input_size + 2 * block_size)) / (double)rooms[CATHEDRAL].size;
    EXPECT(fabs(audio[time] - convolved_at(input, input_size, CATHEDRAL, time)) < 2e-6 * pow(10, -3 * decay));
  }

  reverb_drop_Reverb(&reverb);
  free(input);
  free(audio);
}

int main(void) {
  for (int room = 0; room < ROOMS; room++)
    rooms[room] = (reverb_F32Slice){new_room(room_sizes[room], (uint64_t)room + 1), room_sizes[room]};

  const size_t block_sizes[] = {1, 16, 64, 441, 512, 4096, reverb_max_block_size};
  for (size_t each = 0; each < sizeof block_sizes / sizeof *block_sizes; each++)
    test_cathedral_is_plain_convolution(block_sizes[each]);

  puts("The C tests passed.");
}
