// Tests a plan that's made from the benchmark. Given a block size and the figure in ns a unit, it checks that
// a show's hardest block takes no longer than that times its budget, give or take a quarter.
#include "testing.h"

enum { PLAYS = 5 };

static size_t block_size;
static double figure;

// Noise is played for four seconds, with a cue to the next room in every period.
static bool keeps_to_plan(int count, size_t room_size) {
  reverb_Setup setup = reverb_Setup_new((int64_t)block_size, INT64_MAX).ok;
  for (int room = 0; room < count; room++) {
    float *response = new_room(room_size, (uint64_t)room + 1);
    EXPECT(reverb_Setup_load(&setup, (reverb_F32Slice){response, room_size}).kind == reverb_IntOrRefusal_ok);
    free(response);
  }

  size_t blocks = 4 * SAMPLE_RATE / block_size + 1, per_period = block_size > 1024 ? 1 : 1024 / block_size;
  float *times = new_samples(blocks);
  for (int play = 0; play < PLAYS; play++) {
    reverb_Reverb reverb = reverb_Setup_start(&setup, 0).ok;
    float *audio = new_noise(blocks * block_size, 7);
    for (size_t block = 0; block < blocks; block++) {
      double start = microseconds();
      if (block % per_period == 0) cue(&reverb, (int)(block / per_period + 1) % count, 6000);
      process(&reverb, audio + block * block_size, block_size);
      float time = (float)(microseconds() - start);
      if (play == 0 || time < times[block]) times[block] = time;
    }
    free(audio);
    reverb_drop_Reverb(&reverb);
  }

  double hardest = 0, planned = figure * (double)reverb_Setup_peak_work(&setup) / 1e3;
  for (size_t block = 0; block < blocks; block++) hardest = fmax(hardest, times[block]);
  bool is_kept = hardest <= 1.25 * planned;
  printf("Blocks of %zu, %d rooms of %zu: planned %.1f us, took %.1f%s\n", block_size, count, room_size, planned, hardest,
         is_kept ? "" : ", TOO LONG");

  free(times);
  reverb_drop_Setup(&setup);
  return is_kept;
}

int main(int argc, char **argv) {
  EXPECT(argc == 3);
  block_size = strtoull(argv[1], NULL, 10), figure = atof(argv[2]);
  EXPECT(block_size > 0 && figure > 0);
  return !keeps_to_plan(12, 10 * SAMPLE_RATE);
}
