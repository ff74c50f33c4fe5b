// Tests that refusals, and their reasons, reach a caller in C.
#include "../common/testing.h"

static void test_refusals(void) {
  EXPECT(reverb_Setup_new(0, 1000).kind == reverb_SetupOrRefusal_failed);

  int64_t needed = least_budget(64);
  reverb_Setup setup = reverb_Setup_new(64, needed - 1).ok;
  EXPECT(reverb_Setup_start(&setup, 0).kind == reverb_ReverbOrRefusal_failed);
  EXPECT(reverb_Setup_load(&setup, rooms[HALL]).kind == reverb_IntOrRefusal_ok);
  EXPECT(reverb_Setup_load(&setup, rooms[BEDROOM]).kind == reverb_IntOrRefusal_ok);
  reverb_IntOrRefusal third = reverb_Setup_load(&setup, rooms[CATHEDRAL]);
  EXPECT(third.kind == reverb_IntOrRefusal_failed && third.failed.kind == reverb_Refusal_over_budget);
  EXPECT(third.failed.over_budget == needed);

  reverb_NothingOrRefusal unknown = reverb_Setup_trim(&setup, 2, NAN), bad = reverb_Setup_trim(&setup, 1, NAN);
  EXPECT(unknown.kind == reverb_NothingOrRefusal_failed && unknown.failed.kind == reverb_Refusal_unknown_room);
  EXPECT(bad.kind == reverb_NothingOrRefusal_failed && bad.failed.kind == reverb_Refusal_bad_factor);

  reverb_Reverb reverb = reverb_Setup_start(&setup, 0).ok;
  float block[64] = {NAN, INFINITY};
  EXPECT(reverb_Reverb_cue(&reverb, 2, 1000).failed.kind == reverb_Refusal_unknown_room);
  EXPECT(reverb_Reverb_process(&reverb, (reverb_MutableF32Slice){block, 63}).failed.kind == reverb_Refusal_bad_block_size);
  EXPECT(reverb_Reverb_process(&reverb, (reverb_MutableF32Slice){block, 64}).ok.silenced == 2 && block[0] == 0);
  reverb_drop_Reverb(&reverb);
  reverb_drop_Setup(&setup);
}

// The loudest samples in the largest partitions make the largest sums that there can be.
static void test_loudest_reversed_room_is_turned_down(void) {
  size_t size = 10 * (size_t)reverb_max_block_size;
  float *response = new_samples(size);
  reverb_Setup setup = reverb_Setup_new(reverb_max_block_size, INT64_MAX).ok;
  for (size_t at = 0; at < size; at++) response[at] = 0x1p32f;
  EXPECT(reverb_Setup_load(&setup, (reverb_F32Slice){response, size}).kind == reverb_IntOrRefusal_ok);

  // With all but 12% of it reversed, the correlation is -0.76. With all but 13%, it's -0.74.
  for (size_t at = size * 12 / 100; at < size; at++) response[at] = -0x1p32f;
  reverb_IntOrRefusal loaded = reverb_Setup_load(&setup, (reverb_F32Slice){response, size});
  EXPECT(loaded.kind == reverb_IntOrRefusal_failed && loaded.failed.kind == reverb_Refusal_cancels_room);
  EXPECT(loaded.failed.cancels_room == 0);
  for (size_t at = 0; at < size * 13 / 100; at++) response[at] = 0x1p32f;
  EXPECT(reverb_Setup_load(&setup, (reverb_F32Slice){response, size}).kind == reverb_IntOrRefusal_ok);

  reverb_drop_Setup(&setup);
  free(response);
}

int main(void) {
  make_rooms();
  test_refusals();
  test_loudest_reversed_room_is_turned_down();
  puts("The tests of refusals passed.");
}
