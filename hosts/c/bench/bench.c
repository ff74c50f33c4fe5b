// Works out the ns a unit that a budget should be planned by on this machine. `bench 32 441` does so for
// blocks of 32 and of 441, and with no arguments it takes some common sizes.
//
// What a unit costs depends on the show, so it plays shows of many kinds and goes by the slowest. A block's
// time is the least of five plays, which leaves out the system's interruptions.
#include <stdio.h>
#include <time.h>
#include "reverb.h"
#include "../common/synthetic.h"
#include "../common/timing.h"

enum { PLAYS = 5, CROWD = 8, LONG = 10 * SAMPLE_RATE };

// The far level's work repeats after this many periods.
enum { CYCLE = 32 };

// The performers take turns. Each has `places`, of which ring-outs hold `held` throughout.
typedef struct { int rooms; size_t room_size; int performers, places, held; double level; bool sleeps; } Show;

static const Show shows[] = {
    // The smaller a show is, the more of its time goes on what isn't counted.
    {1, 1, CROWD, 0, 0, 1, false},
    {12, 1, 1, 0, 0, 1, false},
    {1, 480, 1, 0, 0, 1, false},
    {12, 480, 1, 0, 0, 1, false},
    {12, 4800, 1, 0, 0, 1, false},
    {12, 48000, 1, 0, 0, 1, false},

    // More rooms need about the same budget as two, but take longer, since their blend is stored.
    {1, LONG, 1, 0, 0, 1, false},
    {2, LONG, 1, 0, 0, 1, false},
    {12, LONG, 1, 0, 0, 1, false},

    // Other performers push a show out of the cache, and so does whatever runs while the audio thread sleeps.
    {12, LONG, CROWD, 0, 0, 1, false},
    {12, LONG, 1, 0, 0, 1, true},

    // A place only takes time while it's held.
    {2, LONG, 1, reverb_max_places, 0, 1, false},
    {2, LONG, 1, reverb_max_places, 1, 1, false},
    {2, LONG, 1, reverb_max_places, reverb_max_places, 1, false},
    {12, LONG, 1, reverb_max_places, reverb_max_places, 1, false},

    // A sound that has nearly died away mustn't be any slower.
    {2, LONG, 1, 0, 0, 3e-15, false},
    {2, LONG, 1, 0, 0, 1e-30, false},
    {2, LONG, 1, 0, 0, 1e-40, false},
};

// A show is steady until its tail has filled, and is then cued in every period, which is the most work that
// there can be. These count blocks.
typedef struct { size_t block_size, per_period, steady, cued; } Timing;

static reverb_Setup set_up(Show show, size_t block_size) {
  reverb_SetupOrRefusal setup = reverb_Setup_with_places((int64_t)block_size, INT64_MAX, show.places);
  if (setup.kind != reverb_SetupOrRefusal_ok) abort();
  float *response = new_room(show.room_size, 1);
  for (int each = 0; each < show.rooms; each++)
    if (reverb_Setup_load(&setup.ok, (reverb_F32Slice){response, show.room_size}).kind != reverb_IntOrRefusal_ok) abort();
  free(response);
  return setup.ok;
}

static reverb_Reverb start_performer(Show show, const reverb_Setup *setup, reverb_MutableF32Slice block) {
  reverb_ReverbOrRefusal reverb = reverb_Setup_start(setup, 0);
  if (reverb.kind != reverb_ReverbOrRefusal_ok) abort();
  for (int each = 1; each <= show.held; each++) {
    int64_t wait = reverb_Reverb_ring_out(&reverb.ok, each % 2, INT32_MAX).ok.wait;
    for (; wait >= 0; wait -= (int64_t)block.size) reverb_Reverb_process(&reverb.ok, block);
  }
  return reverb.ok;
}

// Plays the show once, and keeps the least time that each performer's each block has taken.
static void play(Show show, const reverb_Setup *setup, Timing timing, float *times) {
  reverb_MutableF32Slice block = {new_samples(timing.block_size), timing.block_size};
  reverb_Reverb performers[CROWD];
  for (int each = 0; each < show.performers; each++) performers[each] = start_performer(show, setup, block);

  // It sleeps for as long as a block lasts, up to 20 ms.
  struct timespec pause = {0, (long)fmin(2e7, 1e9 * (double)block.size / SAMPLE_RATE)};
  uint64_t seed = 1;
  for (size_t index = 0; index < timing.steady + timing.cued; index++) {
    // The first cue is for the room that it's in. That's only there to time a performer's first calls.
    bool is_cued = index == 0 || (index >= timing.steady && index % timing.per_period == 0);
    size_t period = index / timing.per_period;
    if (show.sleeps && index >= timing.steady) nanosleep(&pause, NULL);
    for (int each = 0; each < show.performers; each++, times++) {
      for (size_t at = 0; at < block.size; at++) block.data[at] = (float)(show.level * next_noise(&seed));
      double start = microseconds();
      if (is_cued) reverb_Reverb_cue(&performers[each], (int64_t)(period % (size_t)show.rooms), 4 * (int64_t)(block.size * timing.per_period));
      reverb_Reverb_process(&performers[each], block);
      float time = (float)(microseconds() - start);
      if (*times == 0 || time < *times) *times = time;
    }
  }

  for (int each = 0; each < show.performers; each++) reverb_drop_Reverb(&performers[each]);
  free(block.data);
}

// Prints the show's row, and returns its hardest block's ns for each unit of the budget that it needs.
static double time_show(Show show, size_t block_size) {
  size_t per_period = blocks_per_period(block_size), cycle = CYCLE * per_period;
  Timing timing = {block_size, per_period, (show.room_size / block_size / cycle + 1) * cycle, cycle};
  size_t steady = timing.steady * (size_t)show.performers, cued = timing.cued * (size_t)show.performers;
  float *times = new_samples(steady + cued);
  reverb_Setup setup = set_up(show, block_size);
  for (int each = 0; each < PLAYS; each++) play(show, &setup, timing, times);

  double steady_total = 0, cued_total = 0, hardest = 0;
  for (size_t at = 0; at < steady + cued; at++) {
    *(at < steady ? &steady_total : &cued_total) += times[at];
    hardest = fmax(hardest, times[at]);
  }

  long long budget = reverb_Setup_peak_work(&setup);
  double cost = 1e3 * hardest / (double)budget;
  printf("%7zu %5d %7zu %10d %2d of %d %6g %6s %9.1f %9.1f %10.1f %9lld %7.2f\n", block_size, show.rooms, show.room_size,
         show.performers, show.held, show.places, show.level, show.sleeps ? "yes" : "no", steady_total / (double)steady,
         cued_total / (double)cued, hardest, budget, cost);

  free(times);
  reverb_drop_Setup(&setup);
  return cost;
}

static void time_shows(size_t block_size) {
  puts("  block rooms samples performers  places  level sleeps steady us   cued us hardest us    budget ns/unit");
  double slowest = 0;
  for (size_t each = 0; each < sizeof shows / sizeof *shows; each++) slowest = fmax(slowest, time_show(shows[each], block_size));
  printf("For blocks of %zu, plan on %.1f ns a unit.\n\n", block_size, ceil(10 * slowest) / 10);
}

// Returns 0 if the text isn't a block size.
static size_t block_size_in(const char *text) {
  char *end;
  long long size = strtoll(text, &end, 10);
  return *end == 0 && size >= 1 && size <= reverb_max_block_size ? (size_t)size : 0;
}

int main(int argc, char **argv) {
  for (int each = 1; each < argc; each++)
    if (block_size_in(argv[each]) == 0) return fprintf(stderr, "Give block sizes from 1 to %d.\n", reverb_max_block_size), 2;

  for (int each = 1; each < argc; each++) time_shows(block_size_in(argv[each]));
  const size_t common_sizes[] = {16, 32, 64, 128, 256, 441, 1024};
  for (size_t each = 0; argc == 1 && each < sizeof common_sizes / sizeof *common_sizes; each++) time_shows(common_sizes[each]);
}
