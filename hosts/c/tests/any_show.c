// Plays shows that are drawn at random, and compares every sample with a plain model. The rooms are
// a few echoes each, so plain convolution is quick however long they are.
//
// `any_show` plays a show at each block size up to 1,100 and at some larger ones, and then some 300 with
// places for ring-outs and some 100 with trims. `any_show SEED` plays a different set.
#include <string.h>
#include "../common/drawing.h"
#include "../common/testing.h"

enum { MOST_ROOMS = 7, ECHOES = 8 };

typedef struct { size_t size, delays[ECHOES]; float gains[ECHOES]; } Room;
typedef struct { int room; size_t start, length; bool asks_to_ring_out, rings_out; } Change;

// One echo is the room's last sample. The others favor its start, where partitions are small, and
// either side of a block's edge.
static Room draw_room(size_t size, size_t block_size) {
  Room room = {.size = size};
  for (int echo = 0; echo < ECHOES && size > 0; echo++) {
    size_t delay = below(2) ? below(size) : below(size) >> below(12);
    if (delay >= block_size && below(2)) delay -= delay % block_size + below(2);
    room.delays[echo] = echo == 0 ? size - 1 : delay;
    room.gains[echo] = (float)next_noise(&seed) / 4;
  }
  return room;
}

static double sum_of_products(const Room *first, const Room *second) {
  double sum = 0;
  for (int a = 0; a < ECHOES; a++)
    for (int b = 0; b < ECHOES; b++)
      if (first->delays[a] == second->delays[b]) sum += (double)first->gains[a] * second->gains[b];
  return sum;
}

static double correlation(const Room *first, const Room *second) {
  double scale = sqrt(sum_of_products(first, first) * sum_of_products(second, second));
  return scale == 0 ? 0 : sum_of_products(first, second) / scale;
}

// Returns whether the room was accepted. It's turned down for the first earlier one that it would cancel.
static bool load(reverb_Setup *setup, const Room *drawn, int number) {
  const Room *room = &drawn[number];
  float *response = new_samples(room->size);
  for (int echo = 0; echo < ECHOES; echo++) response[room->delays[echo]] += room->gains[echo];
  reverb_IntOrRefusal loaded = reverb_Setup_load(setup, (reverb_F32Slice){response, room->size});
  free(response);

  bool is_accepted = loaded.kind == reverb_IntOrRefusal_ok;
  EXPECT(is_accepted ? loaded.ok == number : loaded.failed.kind == reverb_Refusal_cancels_room);
  int64_t passed = is_accepted ? number : loaded.failed.cancels_room;
  EXPECT(is_accepted || (passed < number && correlation(room, &drawn[passed]) < -0.749));
  for (int earlier = 0; earlier < passed; earlier++) EXPECT(correlation(room, &drawn[earlier]) >= -0.751);
  return is_accepted;
}

// Trims a few rooms at random, and multiplies their echoes in the model. A trim is refused for the first
// other room that it would cancel. Returns the largest factor that's left, or 1.
static double trim_some(reverb_Setup *setup, Room *drawn, int count) {
  Room loaded[MOST_ROOMS];
  double factors[MOST_ROOMS] = {0}, largest = 1;
  memcpy(loaded, drawn, (size_t)count * sizeof *drawn);
  for (int turn = 0; turn < 2 * count; turn++) {
    int number = (int)below((size_t)count);
    float factor = below(3) ? (float)next_noise(&seed) * reverb_max_trim : (float)below(3) - 1;
    Room room = loaded[number];
    for (int echo = 0; echo < ECHOES; echo++) room.gains[echo] *= factor;

    reverb_NothingOrRefusal trimmed = reverb_Setup_trim(setup, number, factor);
    bool is_accepted = trimmed.kind == reverb_NothingOrRefusal_ok;
    EXPECT(is_accepted || trimmed.failed.kind == reverb_Refusal_cancels_room);
    int64_t passed = is_accepted ? count : trimmed.failed.cancels_room;
    EXPECT(is_accepted || (passed < count && passed != number && correlation(&room, &drawn[passed]) < -0.749));
    for (int other = 0; other < passed; other++) EXPECT(other == number || correlation(&room, &drawn[other]) >= -0.751);
    if (is_accepted) drawn[number] = room, factors[number] = factor;
  }
  for (int room = 0; room < count; room++) largest = fmax(largest, fabs(factors[room]));
  return largest;
}

static double sound_of(const Room *room, const float *input, size_t time) {
  double sum = 0;
  for (int echo = 0; echo < ECHOES; echo++)
    if (room->delays[echo] <= time) sum += (double)room->gains[echo] * input[time - room->delays[echo]];
  return sum;
}

static double moved_by(Change change, size_t time) {
  double progress = fmin(1, (double)(time - change.start) / (double)change.length);
  return progress * progress * (3 - 2 * progress);
}

// A change moves the gains from where they were toward its room along an S-curve, at a power of 1.
static void plain_gains(double *gains, const double *from, Change change, size_t time) {
  double moved = moved_by(change, time), power = 0;
  for (int room = 0; room < MOST_ROOMS; room++) {
    gains[room] = (1 - moved) * from[room] + moved * (room == change.room);
    power += gains[room] * gains[room];
  }
  double scale = 1 / sqrt(power);
  for (int room = 0; room < MOST_ROOMS; room++) gains[room] *= scale;
}

// Adds the sound of a share of the input, up to `end`. It starts in the room of `first`, and each later
// change moves it, unless that rings out.
static void add_sound(double *sound, size_t end, const float *share, const Room *drawn, const Change *first, const Change *last) {
  double from[MOST_ROOMS] = {0}, gains[MOST_ROOMS];
  from[first->room] = 1;
  const Change *change = first, *next = first + 1;
  for (size_t time = first->start; time < end; time++) {
    plain_gains(gains, from, *change, time);
    for (int room = 0; room < MOST_ROOMS; room++)
      if (gains[room] > 1e-12) sound[time] += gains[room] * sound_of(&drawn[room], share, time);
    while (next <= last && next->rings_out) next++;
    if (next <= last && time == next->start) change = next++, memcpy(from, gains, sizeof from);
  }
}

// Each ring-out takes its share of what the later ones have left in `rest`, and the first room gets what's
// left after them all.
static double *plain_sound(float *rest, size_t size, const Room *drawn, size_t longest, const Change *first, const Change *last) {
  double *sound = calloc(size, sizeof *sound);
  EXPECT(sound);
  size_t silent_from = size;
  for (const Change *change = last; change > first; change--) {
    if (!change->rings_out) continue;
    float *share = new_samples(size);
    for (size_t time = change->start; time < silent_from; time++)
      rest[time] -= share[time] = (float)(rest[time] * moved_by(*change, time));
    add_sound(sound, silent_from + longest < size ? silent_from + longest : size, share, drawn, change, last);
    if (change->start + change->length < silent_from) silent_from = change->start + change->length;
    free(share);
  }
  add_sound(sound, size, rest, drawn, first, last);
  return sound;
}

// The most places that the ring-outs before this change may still hold when it starts.
static int most_held(const Change *first, const Change *change, size_t longest) {
  int held = 0;
  for (const Change *each = first; each < change; each++)
    held += each->rings_out && change->start < each->start + each->length + longest;
  return held;
}

// With places, three cues in four are asked to ring out.
static void test_show(size_t block_size, size_t longest, int places, bool is_trimmed) {
  Room drawn[MOST_ROOMS];
  size_t longest_loaded = 0;
  int count = 1 + (int)below(MOST_ROOMS), longest_room = (int)below((size_t)count);
  reverb_Setup setup = reverb_Setup_with_places((int64_t)block_size, INT64_MAX, places).ok;
  for (int room = 0; room < count; room++) {
    size_t size = room == longest_room ? longest : below(longest + 1) >> (below(2) ? 0 : below(18));

    // Each try is a sample longer, since every very short room might cancel one of the others.
    do drawn[room] = draw_room(size++, block_size);
    while (!load(&setup, drawn, room));
    if (drawn[room].size > longest_loaded) longest_loaded = drawn[room].size;
  }

  // A trim leaves the budget alone, and makes rounding louder with the room.
  int64_t peak = reverb_Setup_peak_work(&setup);
  double tolerance = 2e-6 * (is_trimmed ? trim_some(&setup, drawn, count) : 1);
  EXPECT(reverb_Setup_peak_work(&setup) == peak);

  size_t blocks = (longest + longest / 2 + 30000) / block_size + 1, size = blocks * block_size;
  float *input = new_noise(size, seed + 1), *audio = new_noise(size, seed + 1);

  // The show is in the first of these at its start. A cue replaces one that would start with it,
  // and a repeat is ignored.
  Change *changes = calloc(blocks + 1, sizeof *changes), *last = changes;
  EXPECT(changes);
  *last = (Change){.room = (int)below((size_t)count), .length = 1};

  // Trims that come after the start aren't heard, by either kind of performer.
  reverb_Reverb reverb = (is_trimmed && below(2) ? reverb_Setup_start_sharing : reverb_Setup_start)(&setup, last->room).ok;
  for (int room = 0; room < count && is_trimmed; room++) trim(&setup, room, 0);
  reverb_drop_Setup(&setup);
  size_t pace = (block_size + 500) << below(5), next_cue = below(pace);
  for (size_t at = 0; at < size; at += block_size) {
    for (; next_cue <= at; next_cue += below(pace)) {
      int room = (int)below((size_t)count);
      size_t length = below(4 * pace) >> below(4);
      bool asks = places > 0 && below(4) > 0;
      reverb_Cued answer = asks ? ring_out(&reverb, room, length) : (reverb_Cued){(int64_t)cue(&reverb, room, length), false};
      size_t start = at + (size_t)answer.wait;
      if (length < 512) length = 512;
      if (room == last->room && length == last->length && asks == last->asks_to_ring_out) {
        EXPECT(start == (last->start > at ? last->start : at) && answer.rings_out == last->rings_out);
        continue;
      }
      if (start != last->start) last++;
      *last = (Change){room, start, length, asks, answer.rings_out};
      EXPECT(answer.rings_out == asks || most_held(changes, last, longest_loaded) >= places);
    }
    EXPECT(process(&reverb, audio + at, block_size) <= peak);
  }

  double *expected = plain_sound(input, size, drawn, longest_loaded, changes, last);
  for (size_t time = 0; time < size; time++) {
    if (!(fabs(audio[time] - expected[time]) < tolerance)) {
      fprintf(stderr, "In blocks of %zu with %d places, sample %zu is %.7f and not %.7f.\n", block_size, places, time,
              audio[time], expected[time]);
      exit(1);
    }
  }

  reverb_drop_Reverb(&reverb);
  free(expected);
  free(changes);
  free(input);
  free(audio);
}

int main(int argc, char **argv) {
  seed = argc > 1 ? strtoull(argv[1], NULL, 10) : 0;
  for (size_t block_size = 1; block_size <= 1100; block_size++) test_show(block_size, below(80000) >> (below(4) ? 0 : below(8)), 0, false);

  // These reach every larger size of transform, up to the far level of the largest block.
  for (size_t block_size = 2048; block_size < reverb_max_block_size; block_size *= 2)
    test_show(block_size - below(block_size / 2), block_size * (block_size <= 65536 ? 24 : 6), 0, false);
  test_show(reverb_max_block_size, 10 * (size_t)reverb_max_block_size, 0, false);

  // These rooms are mostly shorter, so that places are used again and again.
  for (size_t block_size = 1; block_size <= 1100; block_size += 1 + block_size / 100)
    test_show(block_size, below(60000) >> below(5), 1 + (int)below(reverb_max_places), false);
  for (size_t block_size = 2048; block_size <= 65536; block_size *= 2)
    test_show(block_size - below(block_size / 2), block_size * 12, 1 + (int)below(reverb_max_places), false);

  // The shortest of these rooms are alike enough for some trims to be refused.
  for (size_t block_size = 1; block_size <= 8192; block_size += 1 + block_size / 16)
    test_show(block_size, below(80000) >> (below(3) ? 0 : below(17)), (int)below(reverb_max_places + 1), true);

  puts("Every show matched the plain model.");
}
