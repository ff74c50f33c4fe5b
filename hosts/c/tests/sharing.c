// Tests performers on separate threads. A race seldom shows in the sound, so most of these look at
// the memory itself: each of the library's blocks gets pages of its own, which can then be protected.
#include <pthread.h>
#include <stdatomic.h>
#include <string.h>
#include <sys/mman.h>
#include <unistd.h>
#include "../common/testing.h"

// The blocks that are in use. Each is labeled with the owner that its thread was working for.
typedef enum { NOBODY, SETUP, PERFORMER, OTHER_SHOW } Owner;
typedef struct { void *start; size_t size; Owner owner; } Block;
static Block blocks[8192];
static size_t block_count;
static pthread_mutex_t blocks_lock = PTHREAD_MUTEX_INITIALIZER;
static _Thread_local Owner owner;

static void *allocate(size_t size) {
  void *start = mmap(NULL, size + 1, PROT_READ | PROT_WRITE, MAP_PRIVATE | MAP_ANONYMOUS, -1, 0);
  pthread_mutex_lock(&blocks_lock);
  EXPECT(start != MAP_FAILED && block_count < sizeof blocks / sizeof *blocks);
  blocks[block_count++] = (Block){start, size, owner};
  pthread_mutex_unlock(&blocks_lock);
  return start;
}

// This fails if the block has already been freed.
static Block forget(void *start) {
  pthread_mutex_lock(&blocks_lock);
  size_t at = 0;
  while (at < block_count && blocks[at].start != start) at++;
  EXPECT(at < block_count);
  Block block = blocks[at];
  blocks[at] = blocks[--block_count];
  pthread_mutex_unlock(&blocks_lock);
  return block;
}

static void release(void *start) {
  if (start) EXPECT(munmap(start, forget(start).size + 1) == 0);
}

static void *resize(void *start, size_t size) {
  if (!start) return allocate(size);
  Block old = forget(start);
  void *moved = memcpy(allocate(size), start, old.size < size ? old.size : size);
  EXPECT(munmap(start, old.size + 1) == 0);
  return moved;
}

// Returns how many bytes the owner has.
static size_t protect(Owner whose, int access) {
  size_t size = 0;
  for (Block *block = blocks; block < blocks + block_count; block++) {
    if (block->owner != whose) continue;
    EXPECT(mprotect(block->start, block->size + 1, access) == 0);
    size += block->size;
  }
  return size;
}

// Two cues in three are ring-outs, which are ordinary cues to a performer who has no places.
static void cue_turn(reverb_Reverb *reverb, size_t turn, size_t length) {
  if (turn / 2 % 3 == 0) cue(reverb, (int)(turn % ROOMS), length);
  else ring_out(reverb, (int)(turn % ROOMS), length);
}

// Plays steadily, then through whole changes, and then through interrupted ones.
static void play_every_scene(reverb_Reverb *reverb, size_t block_size) {
  float *audio = new_noise(3 * SAMPLE_RATE + block_size, 7);
  for (size_t at = 0; at < 3 * SAMPLE_RATE; at += block_size) {
    if (at >= SAMPLE_RATE && at % 6000 < block_size)
      cue_turn(reverb, at / 6000, at < 2 * SAMPLE_RATE ? 0 : SAMPLE_RATE);
    process(reverb, audio + at, block_size);
  }
  free(audio);
}

// A sharing performer's write to a room, or to the count of its owners, would crash this test, and
// so would a glance at another performer.
static void test_playing_only_reads_what_is_shared(size_t block_size, int places) {
  owner = SETUP;
  reverb_Setup setup = load_rooms_with_places(block_size, places);
  owner = PERFORMER;
  reverb_Reverb resting = reverb_Setup_start_sharing(&setup, HALL).ok;
  owner = NOBODY;
  reverb_Reverb playing = reverb_Setup_start_sharing(&setup, CATHEDRAL).ok;

  EXPECT(protect(SETUP, PROT_READ) > rooms[CATHEDRAL].size * sizeof(float));
  EXPECT(protect(PERFORMER, PROT_NONE) > 0);
  play_every_scene(&playing, block_size);
  protect(SETUP, PROT_READ | PROT_WRITE);
  protect(PERFORMER, PROT_READ | PROT_WRITE);

  reverb_drop_Setup(&setup);
  reverb_drop_Reverb(&resting);
  reverb_drop_Reverb(&playing);
  EXPECT(block_count == 0);
}

// Starting only reads the Setup, so it can't have become an owner of anything there. The performer
// then plays, and is dropped, with everyone else's memory out of reach.
static void test_ordinary_performers_share_nothing(size_t block_size, int places) {
  owner = SETUP;
  reverb_Setup setup = load_rooms_with_places(block_size, places);

  // An empty room and a faint one are each kept in a way of their own.
  for (size_t size = 0; size < 2; size++)
    EXPECT(reverb_Setup_load(&setup, (reverb_F32Slice){(float[]){1e-12f}, size}).kind == reverb_IntOrRefusal_ok);

  // So is a trimmed one.
  trim(&setup, BEDROOM, -2);
  owner = PERFORMER;
  reverb_Reverb sharing = reverb_Setup_start_sharing(&setup, HALL).ok;
  protect(SETUP, PROT_READ);
  reverb_Reverb resting = reverb_Setup_start(&setup, HALL).ok;
  EXPECT(protect(PERFORMER, PROT_NONE) > 0);
  owner = NOBODY;
  reverb_Reverb playing = reverb_Setup_start(&setup, CATHEDRAL).ok;

  EXPECT(protect(SETUP, PROT_NONE) > 0);
  play_every_scene(&playing, block_size);
  reverb_drop_Reverb(&playing);
  protect(SETUP, PROT_READ | PROT_WRITE);
  protect(PERFORMER, PROT_READ | PROT_WRITE);

  reverb_drop_Setup(&setup);
  EXPECT(protect(SETUP, PROT_READ | PROT_WRITE) > rooms[CATHEDRAL].size * sizeof(float));
  reverb_drop_Reverb(&sharing);
  EXPECT(protect(SETUP, PROT_READ | PROT_WRITE) == 0);
  reverb_drop_Reverb(&resting);
  EXPECT(block_count == 0);
}

// The Setup is dropped halfway through, in the middle of a change.
static void test_both_kinds_sound_the_same(size_t block_size, int places) {
  enum { SIZE = 4 * SAMPLE_RATE };
  reverb_Setup setup = load_rooms_with_places(block_size, places);
  reverb_Reverb performers[] = {reverb_Setup_start_sharing(&setup, HALL).ok, reverb_Setup_start(&setup, HALL).ok,
                                reverb_Setup_start(&setup, HALL).ok};
  float *audio[] = {new_noise(SIZE, 7), new_noise(SIZE, 7), new_noise(SIZE, 7)};
  for (size_t block = 0; block < SIZE / block_size; block++) {
    if (block == SIZE / block_size / 2) reverb_drop_Setup(&setup);
    size_t at = block * block_size;
    int64_t work[3];
    for (int each = 0; each < 3; each++) {
      cue_turn(&performers[each], at / 10000, at < SIZE / 4 ? 0 : SAMPLE_RATE);
      work[each] = process(&performers[each], audio[each] + at, block_size);
      EXPECT(work[each] == work[0] && memcmp(audio[each] + at, audio[0] + at, block_size * sizeof(float)) == 0);
    }
  }

  for (int each = 0; each < 3; each++) reverb_drop_Reverb(&performers[each]), free(audio[each]);
}

// How many pages of the library's blocks the system has yet to provide.
static size_t missing_pages(void) {
  size_t missing = 0, page_size = (size_t)sysconf(_SC_PAGESIZE);
  for (Block *block = blocks; block < blocks + block_count; block++) {
    for (size_t at = 0; at < block->size; at += page_size) {
      unsigned char state;
      EXPECT(mincore((char *)block->start + at, 1, &state) == 0);
      missing += !(state & 1);
    }
  }
  return missing;
}

// A page that's first touched by the audio thread makes it wait for the system. Any allocator may
// give fresh pages for zeros, and this one always does.
static void test_playing_touches_no_new_page(size_t block_size, int places) {
  reverb_Setup setup = load_rooms_with_places(block_size, places);

  // With a crowd of rooms, each level stores some of its blend, and even their gains fill a page.
  // Most are short, since loading compares every pair.
  for (int each = 0; each < 512; each++) {
    reverb_F32Slice room = {rooms[BEDROOM].data, each < 16 ? rooms[BEDROOM].size : 100};
    EXPECT(reverb_Setup_load(&setup, room).kind == reverb_IntOrRefusal_ok);
  }
  reverb_Reverb performers[] = {reverb_Setup_start(&setup, CATHEDRAL).ok, reverb_Setup_start_sharing(&setup, CATHEDRAL).ok};
  for (int each = 0; each < 2; each++) {
    size_t before = missing_pages();
    play_every_scene(&performers[each], block_size);
    EXPECT(missing_pages() == before);
    reverb_drop_Reverb(&performers[each]);
  }

  reverb_drop_Setup(&setup);
}

static size_t performer_size(reverb_ReverbOrRefusal start(const reverb_Setup *, int64_t), int places) {
  reverb_Setup setup = load_rooms_with_places(64, places);
  owner = PERFORMER;
  reverb_Reverb reverb = start(&setup, HALL).ok;
  owner = NOBODY;
  size_t size = protect(PERFORMER, PROT_READ | PROT_WRITE);
  reverb_drop_Reverb(&reverb);
  reverb_drop_Setup(&setup);
  return size;
}

// For either kind of performer, a place takes about as much memory as a sharing one who has none.
static void test_a_place_needs_no_copy_of_the_rooms(void) {
  size_t without_rooms = performer_size(reverb_Setup_start_sharing, 0), with_rooms = performer_size(reverb_Setup_start, 0);
  size_t allowed = 4 * (without_rooms + 4096);
  EXPECT(performer_size(reverb_Setup_start_sharing, 4) <= without_rooms + allowed);
  EXPECT(performer_size(reverb_Setup_start, 4) <= with_rooms + allowed);
}

static size_t size_of(Owner whose) { return protect(whose, PROT_READ | PROT_WRITE); }

// A trim's copy of its room lasts until it has been replaced and its sharing performers are gone.
static void test_a_trim_takes_one_copy_of_its_room(void) {
  size_t sharing_size = performer_size(reverb_Setup_start_sharing, 0), ordinary_size = performer_size(reverb_Setup_start, 0);
  owner = SETUP;
  reverb_Setup setup = load_rooms(64, INT64_MAX);
  size_t untrimmed = size_of(SETUP);
  trim(&setup, CATHEDRAL, 2);
  size_t copy = size_of(SETUP) - untrimmed;
  EXPECT(copy > 8 * rooms[CATHEDRAL].size && copy < 8.5 * rooms[CATHEDRAL].size);
  trim(&setup, CATHEDRAL, -3);
  EXPECT(size_of(SETUP) == untrimmed + copy);

  owner = PERFORMER;
  reverb_Reverb ordinary = reverb_Setup_start(&setup, HALL).ok, sharing = reverb_Setup_start_sharing(&setup, HALL).ok;
  EXPECT(size_of(PERFORMER) == ordinary_size + sharing_size);

  owner = SETUP;
  trim(&setup, CATHEDRAL, 1);
  EXPECT(size_of(SETUP) > untrimmed + 8 * rooms[CATHEDRAL].size);
  owner = NOBODY;
  play_every_scene(&sharing, 64);
  reverb_drop_Reverb(&sharing);
  EXPECT(size_of(SETUP) == untrimmed);
  reverb_drop_Reverb(&ordinary);
  reverb_drop_Setup(&setup);
}

// Each thread may have a Setup of its own, for the sharing performers that it plays.
static void test_separate_setups_share_nothing(void) {
  owner = OTHER_SHOW;
  reverb_Setup other_setup = load_rooms(64, INT64_MAX);
  reverb_Reverb other = reverb_Setup_start_sharing(&other_setup, HALL).ok;
  owner = NOBODY;

  EXPECT(protect(OTHER_SHOW, PROT_NONE) > 0);
  reverb_Setup setup = load_rooms(64, INT64_MAX);
  reverb_Reverb reverb = reverb_Setup_start_sharing(&setup, HALL).ok;
  play_every_scene(&reverb, 64);
  reverb_drop_Setup(&setup);
  reverb_drop_Reverb(&reverb);
  protect(OTHER_SHOW, PROT_READ | PROT_WRITE);

  reverb_drop_Setup(&other_setup);
  reverb_drop_Reverb(&other);
  EXPECT(block_count == 0);
}

enum { SOLO_SIZE = 2 * SAMPLE_RATE, SOLOISTS = 4 };
typedef struct { const reverb_Setup *setup; float *audio; } Solo;

static void *play_solo(void *argument) {
  Solo *solo = argument;
  reverb_Reverb reverb = reverb_Setup_start(solo->setup, HALL).ok;
  for (size_t at = 0; at < SOLO_SIZE; at += 64) {
    if (at % 6400 == 0) cue_turn(&reverb, at / 6400, SAMPLE_RATE / 4);
    process(&reverb, solo->audio + at, 64);
  }
  reverb_drop_Reverb(&reverb);
  return NULL;
}

// Each ordinary performer can start, play and stop on a thread of its own.
static void test_performers_on_separate_threads(int places) {
  reverb_Setup setup = load_rooms_with_places(64, places);
  Solo solos[SOLOISTS], alone = {&setup, new_noise(SOLO_SIZE, 7)};
  pthread_t threads[SOLOISTS];
  for (int each = 0; each < SOLOISTS; each++) {
    solos[each] = (Solo){&setup, new_noise(SOLO_SIZE, 7)};
    EXPECT(pthread_create(&threads[each], NULL, play_solo, &solos[each]) == 0);
  }
  for (int each = 0; each < SOLOISTS; each++) EXPECT(pthread_join(threads[each], NULL) == 0);

  play_solo(&alone);
  for (int each = 0; each < SOLOISTS; each++) {
    EXPECT(memcmp(solos[each].audio, alone.audio, SOLO_SIZE * sizeof(float)) == 0);
    free(solos[each].audio);
  }
  free(alone.audio);
  reverb_drop_Setup(&setup);
}

static void *play_started(void *reverb) {
  play_every_scene(reverb, 64);
  return NULL;
}

// The mixer may trim while ordinary performers play on other threads. Their tails show what they had.
static void test_trims_while_performers_play(void) {
  reverb_Setup setup = load_rooms_with_places(64, 1);
  trim(&setup, HALL, 0.5f);
  reverb_Reverb performers[SOLOISTS], undisturbed = reverb_Setup_start(&setup, HALL).ok;
  play_every_scene(&undisturbed, 64);
  float expected[64] = {0};
  process(&undisturbed, expected, 64);

  pthread_t threads[SOLOISTS];
  for (int each = 0; each < SOLOISTS; each++) performers[each] = reverb_Setup_start(&setup, HALL).ok;
  for (int each = 0; each < SOLOISTS; each++) EXPECT(pthread_create(&threads[each], NULL, play_started, &performers[each]) == 0);
  for (int turn = 0; turn < 66; turn++) trim(&setup, turn % ROOMS, (float)(turn / 2 - 16));
  for (int each = 0; each < SOLOISTS; each++) {
    EXPECT(pthread_join(threads[each], NULL) == 0);
    float tail[64] = {0};
    process(&performers[each], tail, 64);
    EXPECT(tail[0] != 0 && memcmp(tail, expected, sizeof tail) == 0);
    reverb_drop_Reverb(&performers[each]);
  }
  reverb_drop_Reverb(&undisturbed);
  reverb_drop_Setup(&setup);
}

// The next test needs an allocator that doesn't make its threads take turns.
static atomic_long live_blocks;
static void *counted_allocate(size_t size) { live_blocks++; return calloc(size, 1); }
static void *counted_resize(void *start, size_t size) { live_blocks += !start; return realloc(start, size); }
static void counted_release(void *start) { live_blocks -= start != NULL; free(start); }

static void *come_and_go(void *setup) {
  for (int round = 0; round < 20000; round++) {
    reverb_Reverb reverb = reverb_Setup_start(setup, 0).ok;
    reverb_drop_Reverb(&reverb);
  }
  return NULL;
}

// However many threads start and drop performers at once, nothing is freed too soon or never.
static void test_performers_come_and_go_at_once(void) {
  static const reverb_Allocator counting = {counted_allocate, counted_allocate, counted_resize, counted_release};
  reverb_use_allocator(&counting);
  reverb_Setup setup = reverb_Setup_new(1, INT64_MAX).ok;
  for (int room = 0; room < 32; room++)
    EXPECT(reverb_Setup_load(&setup, (reverb_F32Slice){rooms[BEDROOM].data, 1}).kind == reverb_IntOrRefusal_ok);

  long before = live_blocks;
  pthread_t threads[SOLOISTS];
  for (int each = 0; each < SOLOISTS; each++) EXPECT(pthread_create(&threads[each], NULL, come_and_go, &setup) == 0);
  for (int each = 0; each < SOLOISTS; each++) EXPECT(pthread_join(threads[each], NULL) == 0);
  EXPECT(before > 0 && live_blocks == before);
  reverb_drop_Setup(&setup);
  EXPECT(live_blocks == 0);
}

int main(int argc, char **argv) {
  make_rooms();

  // A process can only choose its allocator once.
  if (argc > 1 && strcmp(argv[1], "counts") == 0) {
    test_performers_come_and_go_at_once();
    return 0;
  }

  static const reverb_Allocator paged = {allocate, allocate, resize, release};
  reverb_use_allocator(&paged);
  const size_t block_sizes[] = {1, 64, 100, 441, 4096};
  for (int places = 0; places <= reverb_max_places; places += reverb_max_places) {
    for (size_t each = 0; each < sizeof block_sizes / sizeof *block_sizes; each++) {
      test_playing_only_reads_what_is_shared(block_sizes[each], places);
      test_ordinary_performers_share_nothing(block_sizes[each], places);
      test_both_kinds_sound_the_same(block_sizes[each], places);
      test_playing_touches_no_new_page(block_sizes[each], places);
    }
    test_performers_on_separate_threads(places);
  }

  test_a_place_needs_no_copy_of_the_rooms();
  test_a_trim_takes_one_copy_of_its_room();
  test_trims_while_performers_play();
  test_separate_setups_share_nothing();
  EXPECT(block_count == 0);
  puts("The tests of sharing passed.");
}
