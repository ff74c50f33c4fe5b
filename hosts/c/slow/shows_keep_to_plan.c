// Tests a plan that's made from the benchmark. Given a block size and the figure in ns a unit, it checks that
// no show's hardest block takes longer than that times its budget, give or take a quarter. The shows are drawn
// at random, and it plays and times them with its own code, so that it can't repeat a slip in the benchmark's.
#include "../common/drawing.h"
#include "../common/testing.h"
#include "../common/timing.h"

enum { PLAYS = 5, DRAWN_SHOWS = 40, MOST_PERFORMERS = 4 };

// The performers take turns on one thread. Each is cued to the next room whenever `pace` periods have passed.
typedef struct { int rooms; size_t room_size; int places, performers; bool is_sharing; size_t pace, length; } Show;

static size_t block_size;
static double figure;

// Half of them have rooms that are seconds long, and the rest any length down to a sample.
static Show draw_show(void) {
  Show show = {.rooms = 1 + (int)below(below(2) ? 4 : 24)};
  show.room_size = 1 + (below(20 * SAMPLE_RATE) >> (below(2) ? 0 : below(20)));
  show.places = below(2) ? 0 : 1 + (int)below(reverb_max_places);
  show.performers = 1 + (int)below(MOST_PERFORMERS);
  show.is_sharing = below(2);
  show.pace = below(2) ? 1 : 1 + below(40);
  show.length = below(100000) >> below(8);
  return show;
}

// Each of a short room's samples is made positive, or it might cancel another.
static reverb_Setup set_up(Show show) {
  reverb_Setup setup = reverb_Setup_with_places((int64_t)block_size, INT64_MAX, show.places).ok;
  for (int room = 0; room < show.rooms; room++) {
    float *response = new_room(show.room_size, (uint64_t)room + 1);
    for (size_t at = 0; at < show.room_size && show.room_size < 1000; at++) response[at] = fabsf(response[at]);
    EXPECT(reverb_Setup_load(&setup, (reverb_F32Slice){response, show.room_size}).kind == reverb_IntOrRefusal_ok);
    free(response);
  }
  return setup;
}

// Plays noise, and keeps the least time that each performer's each block has taken. With places, the cues are
// ring-outs until those run out.
static void play(Show show, const reverb_Setup *setup, size_t blocks, float *times) {
  size_t between_cues = show.pace * blocks_per_period(block_size);
  reverb_Reverb performers[MOST_PERFORMERS];
  for (int each = 0; each < show.performers; each++)
    performers[each] = (show.is_sharing ? reverb_Setup_start_sharing : reverb_Setup_start)(setup, 0).ok;

  for (size_t block = 0; block < blocks; block++)
    for (reverb_Reverb *reverb = performers; reverb < performers + show.performers; reverb++, times++) {
      float *audio = new_noise(block_size, block);
      int room = (int)(block / between_cues + 1) % show.rooms;
      double start = microseconds();
      if (block % between_cues == 0 && show.places > 0) ring_out(reverb, room, show.length);
      else if (block % between_cues == 0) cue(reverb, room, show.length);
      process(reverb, audio, block_size);
      float time = (float)(microseconds() - start);
      if (*times == 0 || time < *times) *times = time;
      free(audio);
    }

  for (int each = 0; each < show.performers; each++) reverb_drop_Reverb(&performers[each]);
}

static bool keeps_to_plan(Show show, int seconds) {
  reverb_Setup setup = set_up(show);
  size_t blocks = (size_t)seconds * SAMPLE_RATE / block_size + 1, count = blocks * (size_t)show.performers;
  float *times = new_samples(count);
  for (int each = 0; each < PLAYS; each++) play(show, &setup, blocks, times);

  double hardest = 0, planned = figure * (double)reverb_Setup_peak_work(&setup) / 1e3;
  for (size_t at = 0; at < count; at++) hardest = fmax(hardest, times[at]);
  bool is_kept = hardest <= 1.25 * planned;
  printf("Blocks of %zu, %d rooms of %zu, %d places, %d performers: planned %.1f us, took %.1f%s\n", block_size, show.rooms,
         show.room_size, show.places, show.performers, planned, hardest, is_kept ? "" : ", TOO LONG");

  free(times);
  reverb_drop_Setup(&setup);
  return is_kept;
}

int main(int argc, char **argv) {
  EXPECT(argc == 3);
  seed = block_size = strtoull(argv[1], NULL, 10), figure = atof(argv[2]);
  EXPECT(block_size > 0 && figure > 0);

  int failures = !keeps_to_plan((Show){.rooms = 12, .room_size = 10 * SAMPLE_RATE, .performers = 1, .pace = 1, .length = 6000}, 4);
  for (int each = 0; each < DRAWN_SHOWS; each++) failures += !keeps_to_plan(draw_show(), 1);
  return failures > 0;
}
