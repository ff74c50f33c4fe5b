// Tests ring-outs from C, with rooms of their real sizes.
#include "../common/testing.h"

enum { BLOCK = 64 };

static reverb_Setup setup_with(size_t block_size, int64_t budget, int places) {
  reverb_SetupOrRefusal setup = reverb_Setup_with_places((int64_t)block_size, budget, places);
  EXPECT(setup.kind == reverb_SetupOrRefusal_ok);
  return setup.ok;
}

static void load(reverb_Setup *setup, reverb_F32Slice room) {
  EXPECT(reverb_Setup_load(setup, room).kind == reverb_IntOrRefusal_ok);
}

// Rings out to each of three copies of a room in turn, which mustn't be heard at all.
static void test_nothing_is_lost_or_doubled(reverb_F32Slice room, size_t block_size, size_t blocks, size_t pause, size_t length) {
  reverb_Setup setup = setup_with(block_size, INT64_MAX, 4);
  for (int copy = 0; copy < 3; copy++) load(&setup, room);
  reverb_Reverb moving = reverb_Setup_start(&setup, 0).ok, steady = reverb_Setup_start(&setup, 0).ok;

  size_t size = blocks * block_size;
  float *input = new_noise(size, 7), *audio = new_noise(size, 7), *unmoved = new_noise(size, 7);
  for (size_t block = 0; block < blocks; block++) {
    if (block % pause == 0) EXPECT(ring_out(&moving, (int)((block / pause + 1) % 3), length).rings_out);
    EXPECT(process(&moving, audio + block * block_size, block_size) <= reverb_Setup_peak_work(&setup));
    process(&steady, unmoved + block * block_size, block_size);
  }

  for (size_t time = 0; time < size; time++) EXPECT(fabs(audio[time] - unmoved[time]) < 2e-6);
  for (size_t time = 0; time < size; time += 1 + size / 200) {
    double sum = 0;
    for (size_t delay = 0; delay <= time && delay < room.size; delay++) sum += (double)room.data[delay] * input[time - delay];
    EXPECT(fabs(audio[time] - sum) < 2e-6);
  }

  reverb_drop_Reverb(&moving);
  reverb_drop_Reverb(&steady);
  reverb_drop_Setup(&setup);
  free(input);
  free(audio);
  free(unmoved);
}

// A pure tone bends by at most its amplitude times step^2 in a sample, and a click bends far more. The
// longest room is short enough that each place is used many times.
static void test_held_note_never_clicks(size_t block_size, int places) {
  reverb_Setup setup = setup_with(block_size, INT64_MAX, places);
  for (size_t room = 1; room <= 3; room++) load(&setup, (reverb_F32Slice){rooms[room - 1].data, 4500 * room});
  reverb_Reverb reverb = reverb_Setup_start(&setup, 0).ok;
  reverb_drop_Setup(&setup);

  const double step = 2 * M_PI * 220 / SAMPLE_RATE;
  size_t settled = SAMPLE_RATE, size = 20 * SAMPLE_RATE, next_cue = settled, answers[2] = {0};
  float *audio = new_samples(size + block_size);
  for (size_t time = 0; time < size + block_size; time++) audio[time] = (float)sin(step * (double)time);

  bool *starts_ordinary = calloc(size + block_size + 2048, sizeof *starts_ordinary);
  EXPECT(starts_ordinary);
  uint64_t seed = block_size;
  for (size_t at = 0; at < size; at += block_size) {
    if (at >= next_cue) {
      int room = (int)((next_noise(&seed) + 1) / 2 * 3);
      size_t length = (size_t)(fmax(0, next_noise(&seed)) * SAMPLE_RATE / 2);
      reverb_Cued answer = {.rings_out = false};
      if (next_noise(&seed) < -0.5) answer.wait = (int64_t)cue(&reverb, room, length);
      else answer = ring_out(&reverb, room, length), answers[answer.rings_out]++;
      if (answer.wait > 0) starts_ordinary[at + (size_t)answer.wait] = !answer.rings_out;
      next_cue = at + (size_t)(fabs(next_noise(&seed)) * SAMPLE_RATE / 10);
    }
    process(&reverb, audio + at, block_size);
  }

  double loudest = 0;
  for (size_t time = settled; time < size; time++) loudest = fmax(loudest, fabs(audio[time]));
  EXPECT(answers[true] > 20 && answers[false] > 10 && loudest > 0.1);

  // An ordinary change that interrupts another stops its gains short, which is the tick in NOTES.md.
  for (size_t time = settled; time < size - 1; time++) {
    double tick = starts_ordinary[time] ? 3.0 / reverb_shortest_change : 0;
    EXPECT(fabs(audio[time + 1] - 2 * audio[time] + audio[time - 1]) < loudest * (1.5 * step * step + tick));
  }

  reverb_drop_Reverb(&reverb);
  free(starts_ordinary);
  free(audio);
}

// Ring-outs fill the places, and ordinary cues then interrupt each other in all of them.
static void test_no_mix_of_cues_breaks_the_budget(void) {
  reverb_Setup rehearsal = setup_with(BLOCK, INT64_MAX, 2);
  for (int copy = 0; copy < 2; copy++) load(&rehearsal, rooms[CATHEDRAL]);
  int64_t budget = reverb_Setup_peak_work(&rehearsal), hardest = 0;
  reverb_Setup setup = setup_with(BLOCK, budget, 2);
  for (int copy = 0; copy < 2; copy++) load(&setup, rooms[CATHEDRAL]);

  reverb_Reverb reverb = reverb_Setup_start(&setup, 0).ok;
  uint64_t seed = 1;
  for (int block = 0; block < 15 * SAMPLE_RATE / BLOCK; block++) {
    int room = next_noise(&seed) > 0;
    size_t length = (size_t)(fabs(next_noise(&seed)) * 5000);
    if (next_noise(&seed) > 0.8) ring_out(&reverb, room, length);
    else if (next_noise(&seed) > 0) cue(&reverb, room, length);

    int64_t work = process(&reverb, (float[BLOCK]){1}, BLOCK);
    if (work > hardest) hardest = work;
  }
  EXPECT(budget * 9 / 10 < hardest && hardest <= budget);

  reverb_drop_Reverb(&reverb);
  reverb_drop_Setup(&setup);
  reverb_drop_Setup(&rehearsal);
}

// How many decibels noise dips by in a ring-out into the cathedral, over many takes.
static double dip_from(reverb_F32Slice room, size_t length) {
  enum { WINDOWS = 40 };
  reverb_Setup setup = setup_with(BLOCK, INT64_MAX, 1);
  load(&setup, room);
  load(&setup, rooms[CATHEDRAL]);

  size_t window = (length + room.size / 4) / WINDOWS, takes = 1 + 8000 / window;
  size_t cued_at = room.size / BLOCK * BLOCK, size = cued_at + 2048 + WINDOWS * window;
  double energies[WINDOWS] = {0}, least = INFINITY;
  for (size_t take = 0; take < takes; take++) {
    reverb_Reverb reverb = reverb_Setup_start_sharing(&setup, 0).ok;
    float *audio = new_noise(size + BLOCK, 7 + take);
    size_t start = cued_at;
    for (size_t at = 0; at < size; at += BLOCK) {
      if (at == cued_at) start += (size_t)ring_out(&reverb, 1, length).wait;
      process(&reverb, audio + at, BLOCK);
    }
    for (size_t at = 0; at < WINDOWS * window; at++) energies[at / window] += pow(audio[start + at], 2);
    reverb_drop_Reverb(&reverb);
    free(audio);
  }

  reverb_drop_Setup(&setup);
  for (int each = 0; each < WINDOWS; each++) least = fmin(least, energies[each]);

  // The noise has a power of a third, and so has each room's steady sound.
  return -10 * log10(3 * least / (double)(takes * window));
}

static void test_dips_are_as_the_readme_says(void) {
  const reverb_F32Slice from[] = {{(float[]){1}, 1}, rooms[BEDROOM], rooms[HALL]};
  const size_t lengths[] = {512, SAMPLE_RATE / 10, SAMPLE_RATE, 4 * SAMPLE_RATE};
  const double dips[3][4] = {{24, 15, 7.5, 5}, {9, 9.5, 7, 5}, {3.5, 3.5, 5, 4}};
  for (int row = 0; row < 3; row++)
    for (int column = 0; column < 4; column++) EXPECT(fabs(dip_from(from[row], lengths[column]) - dips[row][column]) < 0.5);
}

int main(void) {
  make_rooms();
  test_nothing_is_lost_or_doubled(rooms[HALL], BLOCK, 60 * SAMPLE_RATE / BLOCK, 750, 4800);
  test_nothing_is_lost_or_doubled(rooms[CATHEDRAL], reverb_max_block_size, 9, 1, 3 * reverb_max_block_size);
  for (int places = 1; places <= reverb_max_places; places++) {
    test_held_note_never_clicks(64, places);
    test_held_note_never_clicks(441, places);
  }
  test_no_mix_of_cues_breaks_the_budget();
  test_dips_are_as_the_readme_says();
  puts("The tests of ring-outs passed.");
}
