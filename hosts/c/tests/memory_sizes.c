// Tests how much memory a place and a trim take, and when a trim gives it back.
#include "paged_allocator.h"
#include "scenes.h"

static size_t performer_size(reverb_ReverbOrRefusal start(const reverb_Setup *, int64_t), int places) {
  reverb_Setup setup = load_rooms_with_places(64, places);
  owner = PERFORMER;
  reverb_Reverb reverb = start(&setup, HALL).ok;
  owner = NOBODY;
  size_t size = size_of(PERFORMER);
  reverb_drop_Reverb(&reverb);
  reverb_drop_Setup(&setup);
  return size;
}

// For either kind of performer, a place takes about as much memory as a sharing one who has none.
static void test_a_place_needs_no_copy_of_the_rooms(void) {
  size_t without_rooms = performer_size(reverb_Setup_start_sharing, 0), with_rooms = performer_size(reverb_Setup_start, 0);
  size_t allowed = 4 * (without_rooms + 4096);
  EXPECT(performer_size(reverb_Setup_start_sharing, 4) <= without_rooms + allowed);
  EXPECT(performer_size(reverb_Setup_start, 4) <= with_rooms + allowed);
}

// A trim's copy of its room lasts until it has been replaced and its sharing performers are gone.
static void test_a_trim_takes_one_copy_of_its_room(void) {
  size_t sharing_size = performer_size(reverb_Setup_start_sharing, 0), ordinary_size = performer_size(reverb_Setup_start, 0);
  owner = SETUP;
  reverb_Setup setup = load_rooms(64, INT64_MAX);
  size_t untrimmed = size_of(SETUP);
  trim(&setup, CATHEDRAL, 2);
  size_t copy = size_of(SETUP) - untrimmed;
  EXPECT(copy > 8 * rooms[CATHEDRAL].size && copy < 8.5 * rooms[CATHEDRAL].size);
  trim(&setup, CATHEDRAL, -3);
  EXPECT(size_of(SETUP) == untrimmed + copy);

  owner = PERFORMER;
  reverb_Reverb ordinary = reverb_Setup_start(&setup, HALL).ok, sharing = reverb_Setup_start_sharing(&setup, HALL).ok;
  EXPECT(size_of(PERFORMER) == ordinary_size + sharing_size);

  owner = SETUP;
  trim(&setup, CATHEDRAL, 1);
  EXPECT(size_of(SETUP) > untrimmed + 8 * rooms[CATHEDRAL].size);
  owner = NOBODY;
  play_every_scene(&sharing, 64);
  reverb_drop_Reverb(&sharing);
  EXPECT(size_of(SETUP) == untrimmed);
  reverb_drop_Reverb(&ordinary);
  reverb_drop_Setup(&setup);
}

int main(void) {
  use_paged_allocator();
  make_rooms();
  test_a_place_needs_no_copy_of_the_rooms();
  test_a_trim_takes_one_copy_of_its_room();
  EXPECT(block_count == 0);
  puts("The tests of memory sizes passed.");
}
