// Tests threads that start and drop ordinary performers from one Setup at the same time.
#include <pthread.h>
#include <stdatomic.h>
#include "../common/testing.h"

enum { THREADS = 4 };

// This allocator doesn't make the threads take turns, as the paged one would.
static atomic_long live_blocks;
static void *counted_allocate(size_t size) { live_blocks++; return calloc(size, 1); }
static void *counted_resize(void *start, size_t size) { live_blocks += !start; return realloc(start, size); }
static void counted_release(void *start) { live_blocks -= start != NULL; free(start); }

static void *come_and_go(void *setup) {
  for (int round = 0; round < 20000; round++) {
    reverb_Reverb reverb = reverb_Setup_start(setup, 0).ok;
    reverb_drop_Reverb(&reverb);
  }
  return NULL;
}

// However many threads start and drop performers at once, nothing is freed too soon or never.
static void test_performers_come_and_go_at_once(void) {
  reverb_Setup setup = reverb_Setup_new(1, INT64_MAX).ok;
  for (int room = 0; room < 32; room++)
    EXPECT(reverb_Setup_load(&setup, (reverb_F32Slice){rooms[BEDROOM].data, 1}).kind == reverb_IntOrRefusal_ok);

  long before = live_blocks;
  pthread_t threads[THREADS];
  for (int each = 0; each < THREADS; each++) EXPECT(pthread_create(&threads[each], NULL, come_and_go, &setup) == 0);
  for (int each = 0; each < THREADS; each++) EXPECT(pthread_join(threads[each], NULL) == 0);
  EXPECT(before > 0 && live_blocks == before);
  reverb_drop_Setup(&setup);
  EXPECT(live_blocks == 0);
}

int main(void) {
  static const reverb_Allocator counting = {counted_allocate, counted_allocate, counted_resize, counted_release};
  reverb_use_allocator(&counting);
  make_rooms();
  test_performers_come_and_go_at_once();
  puts("The test of starting at once passed.");
}
