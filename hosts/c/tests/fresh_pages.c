// Tests that a performer's memory is paged in when they start, even if the allocator gives fresh pages.
#include <unistd.h>
#include "paged_allocator.h"
#include "scenes.h"

// How many pages of the library's blocks the system has yet to provide.
static size_t missing_pages(void) {
  size_t missing = 0, page_size = (size_t)sysconf(_SC_PAGESIZE);
  for (Block *block = blocks; block < blocks + block_count; block++) {
    for (size_t at = 0; at < block->size; at += page_size) {
      unsigned char state;
      EXPECT(mincore((char *)block->start + at, 1, &state) == 0);
      missing += !(state & 1);
    }
  }
  return missing;
}

// A page that's first touched by the audio thread makes it wait for the system. Any allocator may
// give fresh pages for zeros, and this one always does.
static void test_playing_touches_no_new_page(size_t block_size, int places) {
  reverb_Setup setup = load_rooms_with_places(block_size, places);

  // With a crowd of rooms, each level stores some of its blend, and even their gains fill a page.
  // Most are short, since loading compares every pair.
  for (int each = 0; each < 512; each++) {
    reverb_F32Slice room = {rooms[BEDROOM].data, each < 16 ? rooms[BEDROOM].size : 100};
    EXPECT(reverb_Setup_load(&setup, room).kind == reverb_IntOrRefusal_ok);
  }
  reverb_Reverb performers[] = {reverb_Setup_start(&setup, CATHEDRAL).ok, reverb_Setup_start_sharing(&setup, CATHEDRAL).ok};
  for (int each = 0; each < 2; each++) {
    size_t before = missing_pages();
    play_every_scene(&performers[each], block_size);
    EXPECT(missing_pages() == before);
    reverb_drop_Reverb(&performers[each]);
  }

  reverb_drop_Setup(&setup);
}

int main(void) {
  use_paged_allocator();
  make_rooms();
  const size_t block_sizes[] = {1, 64, 100, 441, 4096};
  for (size_t each = 0; each < sizeof block_sizes / sizeof *block_sizes; each++) {
    test_playing_touches_no_new_page(block_sizes[each], 0);
    test_playing_touches_no_new_page(block_sizes[each], reverb_max_places);
  }

  EXPECT(block_count == 0);
  puts("The tests of fresh pages passed.");
}
