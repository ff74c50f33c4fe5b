// Times a ten-second cathedral at each block size, which helps in choosing a budget for a machine.
#include <stdio.h>
#include <time.h>
#include "reverb.h"
#include "synthetic.h"

enum { ROOM_SIZE = 10 * SAMPLE_RATE, PLAYED_SIZE = 12 * SAMPLE_RATE };

static double microseconds(void) {
  struct timespec now;
  clock_gettime(CLOCK_MONOTONIC, &now);
  return (double)now.tv_sec * 1e6 + (double)now.tv_nsec / 1e3;
}

static int compare(const void *a, const void *b) {
  return (*(const double *)a > *(const double *)b) - (*(const double *)a < *(const double *)b);
}

// With `is_changing`, a new cue comes before every block, which is the most work that there can be.
// More copies of the room need about the same budget as two, but take longer, since their blend is stored.
// The performer has `places`, of which ring-outs hold `held` throughout.
static void time_blocks(reverb_F32Slice room, int copies, int places, int held, size_t block_size, bool is_changing, double level) {
  reverb_SetupOrRefusal setup = reverb_Setup_with_places((int64_t)block_size, INT64_MAX, places);
  if (setup.kind != reverb_SetupOrRefusal_ok) abort();
  for (int each = 0; each < copies; each++)
    if (reverb_Setup_load(&setup.ok, room).kind != reverb_IntOrRefusal_ok) abort();
  reverb_ReverbOrRefusal reverb = reverb_Setup_start(&setup.ok, 0);
  if (reverb.kind != reverb_ReverbOrRefusal_ok) abort();

  size_t blocks = PLAYED_SIZE / block_size;
  double *times = calloc(blocks, sizeof *times), total_time = 0, total_work = 0;
  if (!times) abort();
  float *block = new_samples(block_size);
  for (int each = 1; each <= held; each++) {
    int64_t wait = reverb_Reverb_ring_out(&reverb.ok, each % 2, 2 * PLAYED_SIZE).ok.wait;
    for (; wait >= 0; wait -= (int64_t)block_size) reverb_Reverb_process(&reverb.ok, (reverb_MutableF32Slice){block, block_size});
  }

  uint64_t seed = 1;
  for (size_t index = 0; index < blocks; index++) {
    for (size_t at = 0; at < block_size; at++) block[at] = (float)(level * next_noise(&seed));
    if (is_changing) reverb_Reverb_cue(&reverb.ok, (int)((next_noise(&seed) + 1) / 2 * copies), SAMPLE_RATE + index % 2);
    double start = microseconds();
    total_work += (double)reverb_Reverb_process(&reverb.ok, (reverb_MutableF32Slice){block, block_size}).ok.work;
    total_time += times[index] = microseconds() - start;
  }

  qsort(times, blocks, sizeof *times, compare);
  printf("%5zu %9.0f %6d %3d of %d  %-8s %6g %9.1f %9.1f %10lld %8.2f\n", block_size, 1e6 * (double)block_size / SAMPLE_RATE,
         copies, held, places, is_changing ? "changing" : "steady", level, total_time / (double)blocks, times[blocks * 999 / 1000],
         (long long)reverb_Setup_peak_work(&setup.ok), 1e3 * total_time / total_work);

  free(block);
  free(times);
  reverb_drop_Reverb(&reverb.ok);
  reverb_drop_Setup(&setup.ok);
}

int main(void) {
  float *response = new_room(ROOM_SIZE, 1);
  reverb_F32Slice room = {response, ROOM_SIZE};
  puts("block  lasts us  rooms   places  cues      level   mean us  99.9% us  peak work  ns/unit");

  const size_t block_sizes[] = {16, 64, 256, 441, 1024};
  for (size_t each = 0; each < sizeof block_sizes / sizeof *block_sizes; each++) {
    time_blocks(room, 2, 0, 0, block_sizes[each], false, 1);
    time_blocks(room, 2, 0, 0, block_sizes[each], true, 1);
    time_blocks(room, 12, 0, 0, block_sizes[each], true, 1);
  }

  // A place only takes time while it's held.
  const int held[] = {0, 1, reverb_max_places};
  for (size_t each = 0; each < sizeof held / sizeof *held; each++) {
    time_blocks(room, 2, reverb_max_places, held[each], 64, false, 1);
    time_blocks(room, 2, reverb_max_places, held[each], 64, true, 1);
  }

  // A sound that has nearly died away mustn't be any slower.
  const double levels[] = {3e-15, 1e-30, 1e-40};
  for (size_t each = 0; each < sizeof levels / sizeof *levels; each++) time_blocks(room, 2, 0, 0, 64, true, levels[each]);
  free(response);
}
