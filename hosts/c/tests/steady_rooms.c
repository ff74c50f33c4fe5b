// Tests that a steady room is plain convolution, at its real size and at the largest.
#include <string.h>
#include "../common/testing.h"

static void test_cathedral_is_plain_convolution(size_t block_size) {
  size_t input_size = SAMPLE_RATE, size = input_size + rooms[CATHEDRAL].size + block_size;
  float *input = new_noise(input_size, 7), *audio = new_samples(size + block_size);
  memcpy(audio, input, input_size * sizeof *input);

  reverb_Reverb reverb = start_in(CATHEDRAL, block_size, INT64_MAX);
  for (size_t at = 0; at < size; at += block_size) process(&reverb, audio + at, block_size);

  // Rounding is relative to what shares a partition, so the tolerance falls as the tail does.
  for (size_t time = 0; time < size; time += 211) {
    double decay = fmax(0, (double)time - (double)(input_size + 2 * block_size)) / (double)rooms[CATHEDRAL].size;
    EXPECT(fabs(audio[time] - convolved_at(input, input_size, CATHEDRAL, time)) < 2e-6 * pow(10, -3 * decay));
  }

  reverb_drop_Reverb(&reverb);
  free(input);
  free(audio);
}

// The loudest samples in the largest partitions, with the largest trim, make the largest sums that there can be.
static void test_loudest_trimmed_room_does_not_overflow(void) {
  size_t block_size = reverb_max_block_size, size = 10 * block_size;
  float *audio = new_samples(size + block_size);
  for (size_t at = 0; at < size + block_size; at++) audio[at] = 0x1p32f;
  reverb_Setup setup = reverb_Setup_new(reverb_max_block_size, INT64_MAX).ok;
  EXPECT(reverb_Setup_load(&setup, (reverb_F32Slice){audio, size}).kind == reverb_IntOrRefusal_ok);
  trim(&setup, 0, -reverb_max_trim);

  reverb_Reverb reverb = reverb_Setup_start_sharing(&setup, 0).ok;
  for (size_t at = 0; at <= size; at += block_size) process(&reverb, audio + at, block_size);
  for (size_t time = 0; time < size + block_size; time++)
    EXPECT(fabs(audio[time] / -0x1p68 - fmin((double)time + 1, (double)size)) < 2e-6 * (double)size);

  reverb_drop_Reverb(&reverb);
  reverb_drop_Setup(&setup);
  free(audio);
}

int main(void) {
  make_rooms();
  const size_t block_sizes[] = {1, 16, 64, 441, 512, 4096, reverb_max_block_size};
  for (size_t each = 0; each < sizeof block_sizes / sizeof *block_sizes; each++)
    test_cathedral_is_plain_convolution(block_sizes[each]);

  test_loudest_trimmed_room_does_not_overflow();
  puts("The tests of steady rooms passed.");
}
