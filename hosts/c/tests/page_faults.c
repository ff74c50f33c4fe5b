// Tests that playing causes no page faults with the system's own allocator. It's alone in its program, so that
// malloc has no memory that an earlier test has touched.
#include <sys/resource.h>
#include "../common/testing.h"

static long page_faults(void) {
  struct rusage usage;
  EXPECT(getrusage(RUSAGE_SELF, &usage) == 0);
  return usage.ru_minflt;
}

// Memory that's allocated but never touched would be paged in by the audio thread.
static void test_memory_is_ready_before_the_show(void) {
  reverb_Reverb reverb = start_in(CATHEDRAL, 64, INT64_MAX);
  float block[64] = {1};
  long before = page_faults();
  for (size_t at = 0; at < rooms[CATHEDRAL].size; at += 64) {
    if (at % 6400 == 0) cue(&reverb, (int)(at / 6400 % ROOMS), SAMPLE_RATE);
    for (int each = 0; each < 64; each++) block[each] = 0.5f;
    process(&reverb, block, 64);
  }

  // The history has some 1,000 pages. A few faults may be for the library's code.
  EXPECT(page_faults() - before < 20);
  reverb_drop_Reverb(&reverb);
}

int main(void) {
  make_rooms();
  test_memory_is_ready_before_the_show();
  puts("The test of page faults passed.");
}
