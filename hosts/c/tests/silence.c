// Tests, at every block size up to 1,100 and at some larger ones, that the output is exactly silent as soon
// after a tail as is promised.
#include "../common/drawing.h"
#include "../common/testing.h"
#include "../common/timing.h"

static size_t limit_for(size_t block_size) { return block_size > 1024 ? 16 * block_size : 16384; }

// The room ends as loudly as it starts. Half of them end just into a period, where a partition may start.
static size_t load_room(reverb_Setup *setup, size_t period) {
  size_t size = period * below(20) + 1 + (below(2) ? 0 : below(period));
  float *response = new_noise(size, seed);
  response[0] = response[size - 1] = 1;
  for (size_t at = 0; at < size; at++) response[at] = fabsf(response[at]);
  EXPECT(reverb_Setup_load(setup, (reverb_F32Slice){response, size}).kind == reverb_IntOrRefusal_ok);
  free(response);
  return size;
}

// Cues of both kinds come while the performer sings. They may go on through the silence, and then any room
// may be heard. Otherwise an ordinary one has the last word, and only its room's tail counts.
static bool is_silent_in_time(size_t block_size, bool keeps_cueing) {
  size_t period = blocks_per_period(block_size) * block_size, sizes[ROOMS], longest = 0;
  reverb_Setup setup = reverb_Setup_with_places((int64_t)block_size, INT64_MAX, (int)below(3)).ok;
  for (int room = 0; room < ROOMS; room++) {
    sizes[room] = load_room(&setup, period);
    if (sizes[room] > longest) longest = sizes[room];
  }

  int last_room = (int)below(ROOMS);
  size_t last_cue = 4 * period, last_sung = 8 * period + below(8 * period);
  size_t tail_end = last_sung + (keeps_cueing ? longest : sizes[last_room]) - 1;
  size_t silent_from = tail_end + limit_for(block_size), size = silent_from + 10 * period;
  float *audio = new_samples(size + block_size);
  for (size_t time = 0; time <= last_sung; time++) audio[time] = (float)next_noise(&seed);

  reverb_Reverb reverb = reverb_Setup_start_sharing(&setup, (int)below(ROOMS)).ok;
  for (size_t at = 0; at < size; at += block_size) {
    if (at == last_cue) cue(&reverb, last_room, period);
    else if ((at < last_cue || keeps_cueing) && below(2 * period) < block_size) {
      int room = (int)below(ROOMS);
      if (below(2)) cue(&reverb, room, below(8 * period));
      else ring_out(&reverb, room, below(8 * period));
    }
    process(&reverb, audio + at, block_size);
  }

  size_t end = size;
  while (end > 0 && audio[end - 1] == 0) end--;
  EXPECT(end > last_sung);
  if (end > silent_from) fprintf(stderr, "In blocks of %zu, noise outlasts a tail by %zu samples.\n", block_size, end - 1 - tail_end);

  free(audio);
  reverb_drop_Reverb(&reverb);
  reverb_drop_Setup(&setup);
  return end <= silent_from;
}

int main(void) {
  int failures = 0;
  for (size_t block_size = 1; block_size <= 1100; block_size++)
    for (int take = 0; take < 4; take++) failures += !is_silent_in_time(block_size, take % 2);

  // Just over a power of two, a window is at its longest for the block.
  for (size_t power = 1024; power < reverb_max_block_size; power *= 2) {
    failures += !is_silent_in_time(power + 1, below(2));
    if (power <= 65536) failures += !is_silent_in_time(2 * power - below(power), below(2));
  }

  EXPECT(failures == 0);
  puts("Every tail was followed by silence in time.");
}
