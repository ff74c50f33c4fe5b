// Tests what an audio thread relies on: a call returns, on a small stack, without the heap.
#include <pthread.h>
#include <string.h>
#include <sys/mman.h>
#include "../common/testing.h"

#if !defined reverb_stet_finishes_Reverb_process || !defined reverb_stet_finishes_Reverb_cue || !defined reverb_stet_finishes_Reverb_ring_out
#error "The release says that process, cue or ring_out may stop. `stet release -v` says why."
#endif

// README.md asks the mixer for the first of these. The second is this test's own limit on the library's frames,
// which leaves the rest as a margin. Both have room to spare, since any edit can move the frames by a few KB.
enum { STACK_ASKED = 128 << 10, STACK_USED = 64 << 10 };
_Static_assert(reverb_stet_stack <= STACK_ASKED, "A call asks for more stack than README.md says.");
_Static_assert(reverb_stet_own_stack <= STACK_USED, "A call's own frames leave too little margin.");

static _Thread_local size_t heap_calls;
static void *allocate(size_t size) { return heap_calls++, malloc(size); }
static void *allocate_zeros(size_t size) { return heap_calls++, calloc(size, 1); }
static void *resize(void *block, size_t size) { return heap_calls++, realloc(block, size); }
static void release(void *block) { heap_calls++, free(block); }

enum { SIZE = SAMPLE_RATE };
typedef struct { reverb_Reverb reverb; size_t block_size; int places; float *audio; uintptr_t stack_top; } Show;

// Interrupts every change, which takes a call down its deepest paths. No two cues have the same length.
// With places, they're ring-outs until those run out.
static void *play(void *argument) {
  Show *show = argument;
  show->stack_top = (uintptr_t)__builtin_frame_address(0);
  for (size_t at = 0; at < SIZE; at += show->block_size) {
    int room = (int)(at / 3000 % ROOMS);
    if (show->places > 0) ring_out(&show->reverb, room, 10000 + at);
    else cue(&show->reverb, room, 10000 + at);
    process(&show->reverb, show->audio + at, show->block_size);
  }
  EXPECT(heap_calls == 0);
  return NULL;
}

// These are the thread's first calls of the library. Its stack is painted, to see how far they go.
static void test_new_thread_with_a_small_stack(size_t block_size, int places) {
  reverb_Setup setup = load_rooms_with_places(block_size, places);
  Show show = {reverb_Setup_start(&setup, CATHEDRAL).ok, block_size, places, new_noise(SIZE + block_size, 7), 0};
  reverb_drop_Setup(&setup);
  EXPECT(heap_calls > 0);

  enum { STACK_SIZE = 256 << 10, PAINT = 0xa5 };
  unsigned char *stack = mmap(NULL, STACK_SIZE, PROT_READ | PROT_WRITE, MAP_PRIVATE | MAP_ANONYMOUS, -1, 0);
  EXPECT(stack != MAP_FAILED);
  memset(stack, PAINT, STACK_SIZE);

  pthread_attr_t attributes;
  pthread_t thread;
  EXPECT(pthread_attr_init(&attributes) == 0 && pthread_attr_setstack(&attributes, stack, STACK_SIZE) == 0);
  EXPECT(pthread_create(&thread, &attributes, play, &show) == 0 && pthread_join(thread, NULL) == 0);

  unsigned char *deepest = stack;
  while (*deepest == PAINT) deepest++;
  EXPECT(show.stack_top - (uintptr_t)deepest <= STACK_USED);

  pthread_attr_destroy(&attributes);
  munmap(stack, STACK_SIZE);
  reverb_drop_Reverb(&show.reverb);
  free(show.audio);
}

int main(void) {
  static const reverb_Allocator counting = {allocate, allocate_zeros, resize, release};
  reverb_use_allocator(&counting);
  make_rooms();

  const size_t block_sizes[] = {1, 64, 100, 256, 441, 4096};
  for (size_t each = 0; each < sizeof block_sizes / sizeof *block_sizes; each++) {
    test_new_thread_with_a_small_stack(block_sizes[each], 0);
    test_new_thread_with_a_small_stack(block_sizes[each], reverb_max_places);
  }

  puts("The audio thread's tests passed.");
}
