// A small mixer. A singer holds a note in a bedroom, and the operator sends them to a hall, thinks
// better of it, and sends them on to a cathedral. That's left to ring out while they sing a last note
// in the bedroom. The result is written as a WAV file.
#include <stdio.h>
#include "reverb.h"
#include "../common/synthetic.h"

enum { BLOCK_SIZE = 64, BUDGET = 300000, PLACES = 1, SECONDS = 10, SONG_SIZE = SECONDS * SAMPLE_RATE };

// Returns the room's number, or -1 if it was turned down.
static int64_t load_room(reverb_Setup *setup, const char *name, double seconds, uint64_t seed) {
  size_t size = (size_t)(seconds * SAMPLE_RATE);
  float *response = new_room(size, seed);
  reverb_IntOrRefusal loaded = reverb_Setup_load(setup, (reverb_F32Slice){response, size});
  free(response);  // The library has its own copy.

  if (loaded.kind == reverb_IntOrRefusal_ok) {
    printf("Loaded the %s. A block now takes at most %lld.\n", name, (long long)reverb_Setup_peak_work(setup));
    return loaded.ok;
  }
  if (loaded.failed.kind == reverb_Refusal_over_budget)
    printf("Turned down the %s. A block could take %lld.\n", name, (long long)loaded.failed.over_budget);
  else if (loaded.failed.kind == reverb_Refusal_cancels_room)
    printf("Turned down the %s, which would cancel room %lld. Flip its polarity.\n", name, (long long)loaded.failed.cancels_room);
  else
    printf("Turned down the %s, which has a bad sample.\n", name);
  return -1;
}

static void cue(reverb_Reverb *reverb, int64_t room, double seconds) {
  if (reverb_Reverb_cue(reverb, room, (int64_t)(seconds * SAMPLE_RATE)).kind != reverb_IntOrRefusal_ok)
    puts("The cue was refused, so the sound carries on as it was.");
}

static void ring_out(reverb_Reverb *reverb, int64_t room, double seconds) {
  reverb_CuedOrRefusal cued = reverb_Reverb_ring_out(reverb, room, (int64_t)(seconds * SAMPLE_RATE));
  if (cued.kind != reverb_CuedOrRefusal_ok)
    puts("The ring-out was refused, so the sound carries on as it was.");
  else if (cued.ok.rings_out)
    printf("The old room rings out, starting in %lld samples.\n", (long long)cued.ok.wait);
  else
    puts("No place will be free, so the old room's tail is moved too.");
}

static void write_number(FILE *file, uint32_t number, int bytes) {
  for (int at = 0; at < bytes; at++) fputc((int)(number >> 8 * at & 255), file);
}

static void write_wav_header(FILE *file) {
  fputs("RIFF", file);
  write_number(file, 36 + 2 * SONG_SIZE, 4);
  fputs("WAVEfmt ", file);
  write_number(file, 16, 4);
  write_number(file, 1, 2);  // Integer samples,
  write_number(file, 1, 2);  // in one channel.
  write_number(file, SAMPLE_RATE, 4);
  write_number(file, 2 * SAMPLE_RATE, 4);
  write_number(file, 2, 2);
  write_number(file, 16, 2);
  fputs("data", file);
  write_number(file, 2 * SONG_SIZE, 4);
}

int main(int argc, char **argv) {
  if (argc != 2) return fputs("usage: mixer OUTPUT.wav\n", stderr), 2;

  reverb_SetupOrRefusal setup = reverb_Setup_with_places(BLOCK_SIZE, BUDGET, PLACES);
  if (setup.kind != reverb_SetupOrRefusal_ok) return 1;
  int64_t bedroom = load_room(&setup.ok, "bedroom", 0.3, 1);
  int64_t hall = load_room(&setup.ok, "hall", 2, 2);
  int64_t cathedral = load_room(&setup.ok, "cathedral", 8, 3);
  load_room(&setup.ok, "cavern", 20, 4);

  reverb_ReverbOrRefusal started = reverb_Setup_start(&setup.ok, bedroom);
  reverb_drop_Setup(&setup.ok);
  if (started.kind != reverb_ReverbOrRefusal_ok) return 1;
  reverb_Reverb *reverb = &started.ok;

  FILE *file = fopen(argv[1], "wb");
  if (!file) return perror(argv[1]), 1;
  write_wav_header(file);

  // A real mixer would run this loop's body in its audio callback.
  int64_t hardest = 0;
  for (int now = 0; now < SONG_SIZE; now += BLOCK_SIZE) {
    if (now == 2 * SAMPLE_RATE) cue(reverb, hall, 2);
    if (now == 3 * SAMPLE_RATE) cue(reverb, cathedral, 1.5);
    if (now == 6 * SAMPLE_RATE) ring_out(reverb, bedroom, 0.1);

    float dry[BLOCK_SIZE], wet[BLOCK_SIZE];
    for (int at = 0; at < BLOCK_SIZE; at++) {
      double seconds = (double)(now + at) / SAMPLE_RATE;
      wet[at] = dry[at] = held_note(seconds, 5.5) + held_note(seconds - 6.5, 0.5);
    }

    reverb_PlayedOrRefusal played = reverb_Reverb_process(reverb, (reverb_MutableF32Slice){wet, BLOCK_SIZE});
    if (played.kind != reverb_PlayedOrRefusal_ok) return 1;
    if (played.ok.work > hardest) hardest = played.ok.work;

    for (int at = 0; at < BLOCK_SIZE; at++) write_number(file, (uint32_t)lrint(6000 * (0.5 * dry[at] + wet[at])), 2);
  }

  reverb_drop_Reverb(reverb);
  if (ferror(file) | fclose(file)) return perror(argv[1]), 1;
  printf("The hardest block took %lld of a budget of %d.\n", (long long)hardest, BUDGET);
}
