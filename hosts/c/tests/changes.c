// Tests that ordinary changes are a plain crossfade, with no click or dropout, in rooms of their real sizes.
#include <string.h>
#include "../common/testing.h"

// A pure tone bends by at most its amplitude times step^2 in a sample, and a click bends far more.
static void test_held_note_never_clicks(size_t block_size) {
  const double step = 2 * M_PI * 220 / SAMPLE_RATE;
  size_t settled = rooms[CATHEDRAL].size + SAMPLE_RATE, size = settled + 5 * SAMPLE_RATE;
  float *note = new_samples(size + block_size), *audio = new_samples(size + block_size);
  for (size_t time = 0; time < size + block_size; time++) audio[time] = note[time] = (float)sin(step * (double)time);

  int64_t budget = least_budget(block_size);
  reverb_Reverb reverb = start_in(BEDROOM, block_size, budget);
  uint64_t seed = block_size;
  size_t next_cue = settled, arrival = 0, cues = 0;
  int room = BEDROOM;
  for (size_t at = 0; at < size; at += block_size) {
    if (at >= next_cue && at < size - SAMPLE_RATE) {
      room = (int)((next_noise(&seed) + 1) / 2 * ROOMS);
      size_t length = cues++ % 3 == 0 ? 0 : (size_t)(fabs(next_noise(&seed)) * SAMPLE_RATE / 2);
      arrival = at + cue(&reverb, room, length) + (length > reverb_shortest_change ? length : reverb_shortest_change);
      next_cue = at + (size_t)(fabs(next_noise(&seed)) * SAMPLE_RATE / 10);
    }
    EXPECT(process(&reverb, audio + at, block_size) <= budget);
  }

  double loudest = 0, sharpest = 0;
  for (size_t time = settled; time < size; time++) {
    loudest = fmax(loudest, fabs(audio[time]));
    sharpest = fmax(sharpest, fabs(audio[time] - 2 * audio[time - 1] + audio[time - 2]));
  }
  EXPECT(cues > 20 && loudest > 0.1 && sharpest < 1.5 * loudest * step * step);

  // The last room has its whole tail from the moment that the change ends.
  EXPECT(arrival < size);
  for (size_t time = arrival; time < size; time += 499)
    EXPECT(fabs(audio[time] - convolved_at(note, size, room, time)) < 1e-5);

  reverb_drop_Reverb(&reverb);
  free(note);
  free(audio);
}

static double amplitude_of(const float *samples, size_t size) {
  double energy = 0;
  for (size_t at = 0; at < size; at++) energy += (double)samples[at] * samples[at];
  return sqrt(energy / (double)size);
}

// A real room returns each overtone in a phase of its own, so some of them cancel during a change.
// Each 10 ms is compared with the two rooms when they're played steadily.
static void test_sung_note_never_drops_out(int from, int to) {
  enum { BLOCK = 64, WINDOW = 480, LENGTH = SAMPLE_RATE, CUED = 3 * SAMPLE_RATE, SIZE = CUED + 2 * LENGTH };
  float *audio[3];
  for (int take = 0; take < 3; take++) {
    audio[take] = new_samples(SIZE);
    for (size_t time = 0; time < SIZE; time++) audio[take][time] = held_note((double)time / SAMPLE_RATE, 60);

    reverb_Reverb reverb = start_in(take == 1 ? to : from, BLOCK, INT64_MAX);
    for (size_t at = 0; at < SIZE; at += BLOCK) {
      if (take == 2 && at == CUED) cue(&reverb, to, LENGTH);
      process(&reverb, audio[take] + at, BLOCK);
    }
    reverb_drop_Reverb(&reverb);
  }

  for (size_t at = CUED; at < SIZE; at += WINDOW) {
    double before = amplitude_of(audio[0] + at, WINDOW), after = amplitude_of(audio[1] + at, WINDOW);
    double amplitude = amplitude_of(audio[2] + at, WINDOW);
    EXPECT(amplitude > 0.5 * fmin(before, after) && amplitude < sqrt(2) * fmax(before, after));
  }
  for (int take = 0; take < 3; take++) free(audio[take]);
}

// Every room is also played steadily, and those sounds are mixed with plain gains. The rooms' lengths
// leave part of the far level's blend stored and part not.
static void test_changes_are_a_plain_crossfade(size_t block_size) {
  enum { COUNT = 6, SIZE = 8 * SAMPLE_RATE };
  const size_t sizes[COUNT] = {3000, 70000, 80000, 90000, 100000, 110000};
  reverb_Setup setup = reverb_Setup_new((int64_t)block_size, INT64_MAX).ok;
  for (int room = 0; room < COUNT; room++) {
    float *response = new_room(sizes[room], (uint64_t)room + 1);
    EXPECT(reverb_Setup_load(&setup, (reverb_F32Slice){response, sizes[room]}).kind == reverb_IntOrRefusal_ok);
    free(response);
  }

  float *steady[COUNT], *audio = new_noise(SIZE + block_size, 7);
  for (int room = 0; room < COUNT; room++) {
    steady[room] = new_noise(SIZE + block_size, 7);
    reverb_Reverb reverb = reverb_Setup_start(&setup, room).ok;
    for (size_t at = 0; at < SIZE; at += block_size) process(&reverb, steady[room] + at, block_size);
    reverb_drop_Reverb(&reverb);
  }

  typedef struct { int room; size_t start, length; } Change;
  Change current = {0, 0, 1}, next = {0, SIZE, 1};
  double from[COUNT] = {1}, gains[COUNT];
  reverb_Reverb reverb = reverb_Setup_start(&setup, 0).ok;
  uint64_t seed = block_size;
  size_t next_cue = 0;
  for (size_t at = 0; at < SIZE; at += block_size) {
    if (at >= next_cue) {
      next.room = (int)((next_noise(&seed) + 1) / 2 * COUNT);
      next.length = reverb_shortest_change + (size_t)(fabs(next_noise(&seed)) * 20000);
      next.start = at + cue(&reverb, next.room, next.length);
      next_cue = next.start + 1 + (size_t)(fabs(next_noise(&seed)) * 20000);
    }
    EXPECT(process(&reverb, audio + at, block_size) <= reverb_Setup_peak_work(&setup));

    for (size_t time = at; time < at + block_size; time++) {
      double progress = fmin(1, (double)(time - current.start) / (double)current.length);
      double moved = progress * progress * (3 - 2 * progress), power = 0, expected = 0;
      for (int room = 0; room < COUNT; room++) {
        gains[room] = (1 - moved) * from[room] + moved * (room == current.room);
        power += gains[room] * gains[room];
      }
      for (int room = 0; room < COUNT; room++) expected += (gains[room] /= sqrt(power)) * steady[room][time];
      EXPECT(fabs(audio[time] - expected) < 2e-6);
      if (time == next.start) current = next, memcpy(from, gains, sizeof from);
    }
  }

  reverb_drop_Reverb(&reverb);
  reverb_drop_Setup(&setup);
  for (int room = 0; room < COUNT; room++) free(steady[room]);
  free(audio);
}

int main(void) {
  make_rooms();
  test_held_note_never_clicks(64);
  test_held_note_never_clicks(441);
  test_held_note_never_clicks(2048);
  for (int from = 0; from < ROOMS; from++)
    for (int step = 1; step < ROOMS; step++) test_sung_note_never_drops_out(from, (from + step) % ROOMS);

  const size_t changing_sizes[] = {9, 32, 64, 100, 441, 2048};
  for (size_t each = 0; each < sizeof changing_sizes / sizeof *changing_sizes; each++)
    test_changes_are_a_plain_crossfade(changing_sizes[each]);

  puts("The tests of changes passed.");
}
