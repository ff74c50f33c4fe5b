// Tests the built library from C, with rooms of their real sizes.
#include <string.h>
#include <sys/resource.h>
#include "../common/testing.h"

static reverb_Reverb start_in(int room, size_t block_size, int64_t budget) {
  reverb_Setup setup = load_rooms(block_size, budget);
  reverb_ReverbOrRefusal reverb = reverb_Setup_start(&setup, room);
  EXPECT(reverb.kind == reverb_ReverbOrRefusal_ok);
  reverb_drop_Setup(&setup);
  return reverb.ok;
}

static int64_t least_budget(size_t block_size) {
  reverb_Setup setup = load_rooms(block_size, INT64_MAX);
  int64_t peak = reverb_Setup_peak_work(&setup);
  reverb_drop_Setup(&setup);
  return peak;
}

static double convolved_at(const float *input, size_t input_size, int room, size_t time) {
  double sum = 0;
  for (size_t delay = time < input_size ? 0 : time + 1 - input_size; delay <= time && delay < rooms[room].size; delay++)
    sum += (double)rooms[room].data[delay] * input[time - delay];
  return sum;
}

static void test_cathedral_is_plain_convolution(size_t block_size) {
  size_t input_size = SAMPLE_RATE, size = input_size + rooms[CATHEDRAL].size + block_size;
  float *input = new_noise(input_size, 7), *audio = new_samples(size + block_size);
  memcpy(audio, input, input_size * sizeof *input);

  reverb_Reverb reverb = start_in(CATHEDRAL, block_size, INT64_MAX);
  for (size_t at = 0; at < size; at += block_size) process(&reverb, audio + at, block_size);

  // Rounding is relative to what shares a partition, so the tolerance falls as the tail does.
  for (size_t time = 0; time < size; time += 211) {
    double decay = fmax(0, (double)time - (double)(input_size + 2 * block_size)) / (double)rooms[CATHEDRAL].size;
    EXPECT(fabs(audio[time] - convolved_at(input, input_size, CATHEDRAL, time)) < 2e-6 * pow(10, -3 * decay));
  }

  reverb_drop_Reverb(&reverb);
  free(input);
  free(audio);
}

// A pure tone bends by at most its amplitude times step^2 in a sample, and a click bends far more.
static void test_held_note_never_clicks(size_t block_size) {
  const double step = 2 * M_PI * 220 / SAMPLE_RATE;
  size_t settled = rooms[CATHEDRAL].size + SAMPLE_RATE, size = settled + 5 * SAMPLE_RATE;
  float *note = new_samples(size + block_size), *audio = new_samples(size + block_size);
  for (size_t time = 0; time < size + block_size; time++) audio[time] = note[time] = (float)sin(step * (double)time);

  int64_t budget = least_budget(block_size);
  reverb_Reverb reverb = start_in(BEDROOM, block_size, budget);
  uint64_t seed = block_size;
  size_t next_cue = settled, arrival = 0, cues = 0;
  int room = BEDROOM;
  for (size_t at = 0; at < size; at += block_size) {
    if (at >= next_cue && at < size - SAMPLE_RATE) {
      room = (int)((next_noise(&seed) + 1) / 2 * ROOMS);
      size_t length = cues++ % 3 == 0 ? 0 : (size_t)(fabs(next_noise(&seed)) * SAMPLE_RATE / 2);
      arrival = at + cue(&reverb, room, length) + (length > reverb_shortest_change ? length : reverb_shortest_change);
      next_cue = at + (size_t)(fabs(next_noise(&seed)) * SAMPLE_RATE / 10);
    }
    EXPECT(process(&reverb, audio + at, block_size) <= budget);
  }

  double loudest = 0, sharpest = 0;
  for (size_t time = settled; time < size; time++) {
    loudest = fmax(loudest, fabs(audio[time]));
    sharpest = fmax(sharpest, fabs(audio[time] - 2 * audio[time - 1] + audio[time - 2]));
  }
  EXPECT(cues > 20 && loudest > 0.1 && sharpest < 1.5 * loudest * step * step);

  // The last room has its whole tail from the moment that the change ends.
  EXPECT(arrival < size);
  for (size_t time = arrival; time < size; time += 499)
    EXPECT(fabs(audio[time] - convolved_at(note, size, room, time)) < 1e-5);

  reverb_drop_Reverb(&reverb);
  free(note);
  free(audio);
}

static double level_of(const float *samples, size_t size) {
  double energy = 0;
  for (size_t at = 0; at < size; at++) energy += (double)samples[at] * samples[at];
  return sqrt(energy / (double)size);
}

// A real room returns each overtone in a phase of its own, so some of them cancel during a change.
// Each 10 ms is compared with the two rooms when they're played steadily.
static void test_sung_note_never_drops_out(int from, int to) {
  enum { BLOCK = 64, WINDOW = 480, LENGTH = SAMPLE_RATE, CUED = 3 * SAMPLE_RATE, SIZE = CUED + 2 * LENGTH };
  float *audio[3];
  for (int take = 0; take < 3; take++) {
    audio[take] = new_samples(SIZE);
    for (size_t time = 0; time < SIZE; time++) audio[take][time] = held_note((double)time / SAMPLE_RATE, 60);

    reverb_Reverb reverb = start_in(take == 1 ? to : from, BLOCK, INT64_MAX);
    for (size_t at = 0; at < SIZE; at += BLOCK) {
      if (take == 2 && at == CUED) cue(&reverb, to, LENGTH);
      process(&reverb, audio[take] + at, BLOCK);
    }
    reverb_drop_Reverb(&reverb);
  }

  for (size_t at = CUED; at < SIZE; at += WINDOW) {
    double before = level_of(audio[0] + at, WINDOW), after = level_of(audio[1] + at, WINDOW);
    double level = level_of(audio[2] + at, WINDOW);
    EXPECT(level > 0.5 * fmin(before, after) && level < sqrt(2) * fmax(before, after));
  }
  for (int take = 0; take < 3; take++) free(audio[take]);
}

// Every room is also played steadily, and those sounds are mixed with plain gains. The rooms' lengths
// leave part of the far level's blend stored and part not.
static void test_changes_are_a_plain_crossfade(size_t block_size) {
  enum { COUNT = 6, SIZE = 8 * SAMPLE_RATE };
  const size_t sizes[COUNT] = {3000, 70000, 80000, 90000, 100000, 110000};
  reverb_Setup setup = reverb_Setup_new((int64_t)block_size, INT64_MAX).ok;
  for (int room = 0; room < COUNT; room++) {
    float *response = new_room(sizes[room], (uint64_t)room + 1);
    EXPECT(reverb_Setup_load(&setup, (reverb_F32Slice){response, sizes[room]}).kind == reverb_IntOrRefusal_ok);
    free(response);
  }

  float *steady[COUNT], *audio = new_noise(SIZE + block_size, 7);
  for (int room = 0; room < COUNT; room++) {
    steady[room] = new_noise(SIZE + block_size, 7);
    reverb_Reverb reverb = reverb_Setup_start(&setup, room).ok;
    for (size_t at = 0; at < SIZE; at += block_size) process(&reverb, steady[room] + at, block_size);
    reverb_drop_Reverb(&reverb);
  }

  typedef struct { int room; size_t start, length; } Change;
  Change current = {0, 0, 1}, next = {0, SIZE, 1};
  double from[COUNT] = {1}, gains[COUNT];
  reverb_Reverb reverb = reverb_Setup_start(&setup, 0).ok;
  uint64_t seed = block_size;
  size_t next_cue = 0;
  for (size_t at = 0; at < SIZE; at += block_size) {
    if (at >= next_cue) {
      next.room = (int)((next_noise(&seed) + 1) / 2 * COUNT);
      next.length = reverb_shortest_change + (size_t)(fabs(next_noise(&seed)) * 20000);
      next.start = at + cue(&reverb, next.room, next.length);
      next_cue = next.start + 1 + (size_t)(fabs(next_noise(&seed)) * 20000);
    }
    EXPECT(process(&reverb, audio + at, block_size) <= reverb_Setup_peak_work(&setup));

    for (size_t time = at; time < at + block_size; time++) {
      double progress = fmin(1, (double)(time - current.start) / (double)current.length);
      double moved = progress * progress * (3 - 2 * progress), power = 0, expected = 0;
      for (int room = 0; room < COUNT; room++) {
        gains[room] = (1 - moved) * from[room] + moved * (room == current.room);
        power += gains[room] * gains[room];
      }
      for (int room = 0; room < COUNT; room++) expected += (gains[room] /= sqrt(power)) * steady[room][time];
      EXPECT(fabs(audio[time] - expected) < 2e-6);
      if (time == next.start) current = next, memcpy(from, gains, sizeof from);
    }
  }

  reverb_drop_Reverb(&reverb);
  reverb_drop_Setup(&setup);
  for (int room = 0; room < COUNT; room++) free(steady[room]);
  free(audio);
}

static long page_faults(void) {
  struct rusage usage;
  EXPECT(getrusage(RUSAGE_SELF, &usage) == 0);
  return usage.ru_minflt;
}

// Memory that's allocated but never touched would be paged in by the audio thread.
static void test_memory_is_ready_before_the_show(void) {
  reverb_Reverb reverb = start_in(CATHEDRAL, 64, INT64_MAX);
  float block[64] = {1};
  long before = page_faults();
  for (size_t at = 0; at < rooms[CATHEDRAL].size; at += 64) {
    if (at % 6400 == 0) cue(&reverb, (int)(at / 6400 % ROOMS), SAMPLE_RATE);
    for (int each = 0; each < 64; each++) block[each] = 0.5f;
    process(&reverb, block, 64);
  }

  // The history has some 1,000 pages. A few faults may be for the library's code.
  EXPECT(page_faults() - before < 20);
  reverb_drop_Reverb(&reverb);
}

static void test_refusals(void) {
  EXPECT(reverb_Setup_new(0, 1000).kind == reverb_SetupOrRefusal_failed);

  int64_t needed = least_budget(64);
  reverb_Setup setup = reverb_Setup_new(64, needed - 1).ok;
  EXPECT(reverb_Setup_start(&setup, 0).kind == reverb_ReverbOrRefusal_failed);
  EXPECT(reverb_Setup_load(&setup, rooms[HALL]).kind == reverb_IntOrRefusal_ok);
  EXPECT(reverb_Setup_load(&setup, rooms[BEDROOM]).kind == reverb_IntOrRefusal_ok);
  reverb_IntOrRefusal third = reverb_Setup_load(&setup, rooms[CATHEDRAL]);
  EXPECT(third.kind == reverb_IntOrRefusal_failed && third.failed.kind == reverb_Refusal_over_budget);
  EXPECT(third.failed.over_budget == needed);

  reverb_NothingOrRefusal unknown = reverb_Setup_trim(&setup, 2, NAN), bad = reverb_Setup_trim(&setup, 1, NAN);
  EXPECT(unknown.kind == reverb_NothingOrRefusal_failed && unknown.failed.kind == reverb_Refusal_unknown_room);
  EXPECT(bad.kind == reverb_NothingOrRefusal_failed && bad.failed.kind == reverb_Refusal_bad_factor);

  reverb_Reverb reverb = reverb_Setup_start(&setup, 0).ok;
  float block[64] = {NAN, INFINITY};
  EXPECT(reverb_Reverb_cue(&reverb, 2, 1000).failed.kind == reverb_Refusal_unknown_room);
  EXPECT(reverb_Reverb_process(&reverb, (reverb_MutableF32Slice){block, 63}).failed.kind == reverb_Refusal_bad_block_size);
  EXPECT(reverb_Reverb_process(&reverb, (reverb_MutableF32Slice){block, 64}).ok.silenced == 2 && block[0] == 0);
  reverb_drop_Reverb(&reverb);
  reverb_drop_Setup(&setup);
}

// The loudest samples in the largest partitions make the largest sums that there can be.
static void test_loudest_reversed_room_is_turned_down(void) {
  size_t size = 10 * (size_t)reverb_max_block_size;
  float *response = new_samples(size);
  reverb_Setup setup = reverb_Setup_new(reverb_max_block_size, INT64_MAX).ok;
  for (size_t at = 0; at < size; at++) response[at] = 0x1p32f;
  EXPECT(reverb_Setup_load(&setup, (reverb_F32Slice){response, size}).kind == reverb_IntOrRefusal_ok);

  // With all but 12% of it reversed, the correlation is -0.76. With all but 13%, it's -0.74.
  for (size_t at = size * 12 / 100; at < size; at++) response[at] = -0x1p32f;
  reverb_IntOrRefusal loaded = reverb_Setup_load(&setup, (reverb_F32Slice){response, size});
  EXPECT(loaded.kind == reverb_IntOrRefusal_failed && loaded.failed.kind == reverb_Refusal_cancels_room);
  EXPECT(loaded.failed.cancels_room == 0);
  for (size_t at = 0; at < size * 13 / 100; at++) response[at] = 0x1p32f;
  EXPECT(reverb_Setup_load(&setup, (reverb_F32Slice){response, size}).kind == reverb_IntOrRefusal_ok);

  reverb_drop_Setup(&setup);
  free(response);
}

// The largest trim makes those sums 16 times larger still.
static void test_loudest_trimmed_room_does_not_overflow(void) {
  size_t block_size = reverb_max_block_size, size = 10 * block_size;
  float *audio = new_samples(size + block_size);
  for (size_t at = 0; at < size + block_size; at++) audio[at] = 0x1p32f;
  reverb_Setup setup = reverb_Setup_new(reverb_max_block_size, INT64_MAX).ok;
  EXPECT(reverb_Setup_load(&setup, (reverb_F32Slice){audio, size}).kind == reverb_IntOrRefusal_ok);
  trim(&setup, 0, -reverb_max_trim);

  reverb_Reverb reverb = reverb_Setup_start_sharing(&setup, 0).ok;
  for (size_t at = 0; at <= size; at += block_size) process(&reverb, audio + at, block_size);
  for (size_t time = 0; time < size + block_size; time++)
    EXPECT(fabs(audio[time] / -0x1p68 - fmin((double)time + 1, (double)size)) < 2e-6 * (double)size);

  reverb_drop_Reverb(&reverb);
  reverb_drop_Setup(&setup);
  free(audio);
}

int main(void) {
  make_rooms();

  // This goes first, while malloc has no memory that an earlier test has touched.
  test_memory_is_ready_before_the_show();
  test_refusals();
  test_loudest_reversed_room_is_turned_down();
  test_loudest_trimmed_room_does_not_overflow();
  test_held_note_never_clicks(64);
  test_held_note_never_clicks(441);
  test_held_note_never_clicks(2048);
  for (int from = 0; from < ROOMS; from++)
    for (int step = 1; step < ROOMS; step++) test_sung_note_never_drops_out(from, (from + step) % ROOMS);

  const size_t block_sizes[] = {1, 16, 64, 441, 512, 4096, reverb_max_block_size};
  for (size_t each = 0; each < sizeof block_sizes / sizeof *block_sizes; each++)
    test_cathedral_is_plain_convolution(block_sizes[each]);

  const size_t changing_sizes[] = {9, 32, 64, 100, 441, 2048};
  for (size_t each = 0; each < sizeof changing_sizes / sizeof *changing_sizes; each++)
    test_changes_are_a_plain_crossfade(changing_sizes[each]);

  puts("The C tests passed.");
}
