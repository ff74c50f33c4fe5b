// Times a musical: twelve rooms and sixteen performers on one thread, who are cued from room to room.
// Only the library's calls are timed. Given a file name, it also writes every sample that's played
// there, as floats, so that two builds can be compared. The performers share their rooms, unless it's
// compiled with -DSTART=reverb_Setup_start.
#include <stdio.h>
#include <sys/resource.h>
#include "reverb.h"
#include "../common/synthetic.h"
#include "../common/timing.h"

#ifndef START
#define START reverb_Setup_start_sharing
#endif

enum { BLOCK_SIZE = 64, BUDGET = 150000, ROOMS = 12, PERFORMERS = 16, BLOCKS = 30 * SAMPLE_RATE / BLOCK_SIZE };
static const double room_seconds[ROOMS] = {0.3, 0.5, 0.8, 1, 1.2, 1.5, 2, 2.5, 3, 4, 6, 10};

typedef struct {
  reverb_Reverb reverb;
  uint64_t seed;
  int room;
  // These are in seconds from the start of the show.
  double next_cue, phrase_start, phrase_end;
  double pitch, phase;
  float block[BLOCK_SIZE];
} Performer;

static int compare(const void *a, const void *b) {
  return (*(const double *)a > *(const double *)b) - (*(const double *)a < *(const double *)b);
}

static double between(uint64_t *seed, double low, double high) {
  return low + (high - low) * (next_noise(seed) + 1) / 2;
}

// Fills the performer's block with a phrase or a pause, over the microphone's noise.
static void sing(Performer *performer, double now) {
  if (now >= performer->phrase_end) {
    performer->phrase_start = now + between(&performer->seed, 0.3, 2);
    performer->phrase_end = performer->phrase_start + between(&performer->seed, 1, 4);
    performer->pitch = between(&performer->seed, 110, 660);
  }

  double loudness = 0.3 * fmax(0, fmin(1, fmin(now - performer->phrase_start, performer->phrase_end - now) / 0.08));
  double step = performer->pitch * (1 + 0.02 * sin(2 * M_PI * 5.5 * now)) / SAMPLE_RATE;
  for (int at = 0; at < BLOCK_SIZE; at++) {
    performer->phase += step;
    if (performer->phase >= 1) performer->phase -= 1;
    performer->block[at] = (float)(loudness * (2 * performer->phase - 1) + 1e-4 * next_noise(&performer->seed));
  }
}

// One cue in four comes before the last change has ended. On average they're five seconds apart.
static void cue_if_due(Performer *performer, double now) {
  if (now < performer->next_cue) return;
  uint64_t *seed = &performer->seed;
  performer->room = (performer->room + (int)between(seed, 1, ROOMS)) % ROOMS;
  double length = between(seed, 0.5, 3);
  if (reverb_Reverb_cue(&performer->reverb, performer->room, (int64_t)(length * SAMPLE_RATE)).kind != reverb_IntOrRefusal_ok)
    abort();
  performer->next_cue = now + (between(seed, 0, 4) < 1 ? length * between(seed, 0.2, 0.8) : between(seed, 4, 8.5));
}

int main(int argc, char **argv) {
  FILE *file = argc > 1 ? fopen(argv[1], "wb") : NULL;
  if (argc > 1 && !file) return perror(argv[1]), 1;

  reverb_SetupOrRefusal setup = reverb_Setup_new(BLOCK_SIZE, BUDGET);
  if (setup.kind != reverb_SetupOrRefusal_ok) abort();
  double loading = 0;
  for (int room = 0; room < ROOMS; room++) {
    size_t size = (size_t)(room_seconds[room] * SAMPLE_RATE);
    float *response = new_room(size, (uint64_t)room + 1);
    double start = microseconds();
    if (reverb_Setup_load(&setup.ok, (reverb_F32Slice){response, size}).kind != reverb_IntOrRefusal_ok) abort();
    loading += microseconds() - start;
    free(response);
  }

  static Performer performers[PERFORMERS];
  double starting = -microseconds();
  for (int each = 0; each < PERFORMERS; each++) {
    reverb_ReverbOrRefusal started = START(&setup.ok, each % ROOMS);
    if (started.kind != reverb_ReverbOrRefusal_ok) abort();
    performers[each] = (Performer){.reverb = started.ok, .seed = 1000003 * ((uint64_t)each + 1), .room = each % ROOMS};
    performers[each].next_cue = between(&performers[each].seed, 0, 5);
  }
  starting += microseconds();

  static double rounds[BLOCKS];
  double playing = 0, energy = 0;
  for (int round = 0; round < BLOCKS; round++) {
    double now = (double)round * BLOCK_SIZE / SAMPLE_RATE;
    for (int each = 0; each < PERFORMERS; each++) sing(&performers[each], now);

    double start = microseconds();
    for (Performer *performer = performers; performer < performers + PERFORMERS; performer++) {
      cue_if_due(performer, now);
      reverb_MutableF32Slice block = {performer->block, BLOCK_SIZE};
      if (reverb_Reverb_process(&performer->reverb, block).kind != reverb_PlayedOrRefusal_ok) abort();
    }
    playing += rounds[round] = microseconds() - start;

    for (int each = 0; each < PERFORMERS; each++) {
      for (int at = 0; at < BLOCK_SIZE; at++) energy += (double)performers[each].block[at] * performers[each].block[at];
      if (file) fwrite(performers[each].block, sizeof(float), BLOCK_SIZE, file);
    }
  }

  struct rusage usage;
  getrusage(RUSAGE_SELF, &usage);
  qsort(rounds, BLOCKS, sizeof *rounds, compare);
  printf("The sound's level is %.4f.\n", sqrt(energy / BLOCKS / BLOCK_SIZE / PERFORMERS));
  fprintf(stderr, "%.0f ms (load %.0f, start %.0f, play %.0f), %ld MB, 99.9%% of rounds within %.0f us, budget needed %lld\n",
          (loading + starting + playing) / 1e3, loading / 1e3, starting / 1e3, playing / 1e3, usage.ru_maxrss / 1024,
          rounds[BLOCKS * 999 / 1000], (long long)reverb_Setup_peak_work(&setup.ok));

  for (int each = 0; each < PERFORMERS; each++) reverb_drop_Reverb(&performers[each].reverb);
  reverb_drop_Setup(&setup.ok);
  if (file && (ferror(file) | fclose(file))) return perror(argv[1]), 1;
}
