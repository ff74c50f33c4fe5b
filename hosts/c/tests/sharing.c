// Tests what performers share, and that ordinary ones can play on separate threads. A race seldom shows in the
// sound, so most of these protect the memory that a performer mustn't touch.
#include "paged_allocator.h"
#include "scenes.h"

// A sharing performer's write to a room, or to the count of its owners, would crash this test, and
// so would a glance at another performer.
static void test_playing_only_reads_what_is_shared(size_t block_size, int places) {
  owner = SETUP;
  reverb_Setup setup = load_rooms_with_places(block_size, places);
  owner = PERFORMER;
  reverb_Reverb resting = reverb_Setup_start_sharing(&setup, HALL).ok;
  owner = NOBODY;
  reverb_Reverb playing = reverb_Setup_start_sharing(&setup, CATHEDRAL).ok;

  EXPECT(size_of(SETUP) > rooms[CATHEDRAL].size * sizeof(float));
  protect(SETUP, PROT_READ);
  EXPECT(size_of(PERFORMER) > 0);
  protect(PERFORMER, PROT_NONE);
  play_every_scene(&playing, block_size);
  protect(SETUP, PROT_READ | PROT_WRITE);
  protect(PERFORMER, PROT_READ | PROT_WRITE);

  reverb_drop_Setup(&setup);
  reverb_drop_Reverb(&resting);
  reverb_drop_Reverb(&playing);
  EXPECT(block_count == 0);
}

// Starting only reads the Setup, so it can't have become an owner of anything there. The performer
// then plays, and is dropped, with everyone else's memory out of reach.
static void test_ordinary_performers_share_nothing(size_t block_size, int places) {
  owner = SETUP;
  reverb_Setup setup = load_rooms_with_places(block_size, places);

  // An empty room and a faint one are each kept in a way of their own.
  for (size_t size = 0; size < 2; size++)
    EXPECT(reverb_Setup_load(&setup, (reverb_F32Slice){(float[]){1e-12f}, size}).kind == reverb_IntOrRefusal_ok);

  // So is a trimmed one.
  trim(&setup, BEDROOM, -2);
  owner = PERFORMER;
  reverb_Reverb sharing = reverb_Setup_start_sharing(&setup, HALL).ok;
  protect(SETUP, PROT_READ);
  reverb_Reverb resting = reverb_Setup_start(&setup, HALL).ok;
  EXPECT(size_of(PERFORMER) > 0);
  protect(PERFORMER, PROT_NONE);
  owner = NOBODY;
  reverb_Reverb playing = reverb_Setup_start(&setup, CATHEDRAL).ok;

  EXPECT(size_of(SETUP) > 0);
  protect(SETUP, PROT_NONE);
  play_every_scene(&playing, block_size);
  reverb_drop_Reverb(&playing);
  protect(SETUP, PROT_READ | PROT_WRITE);
  protect(PERFORMER, PROT_READ | PROT_WRITE);

  reverb_drop_Setup(&setup);
  EXPECT(size_of(SETUP) > rooms[CATHEDRAL].size * sizeof(float));
  reverb_drop_Reverb(&sharing);
  EXPECT(size_of(SETUP) == 0);
  reverb_drop_Reverb(&resting);
  EXPECT(block_count == 0);
}

// The Setup is dropped halfway through, in the middle of a change.
static void test_both_kinds_sound_the_same(size_t block_size, int places) {
  enum { SIZE = 4 * SAMPLE_RATE };
  reverb_Setup setup = load_rooms_with_places(block_size, places);
  reverb_Reverb performers[] = {reverb_Setup_start_sharing(&setup, HALL).ok, reverb_Setup_start(&setup, HALL).ok,
                                reverb_Setup_start(&setup, HALL).ok};
  float *audio[] = {new_noise(SIZE, 7), new_noise(SIZE, 7), new_noise(SIZE, 7)};
  for (size_t block = 0; block < SIZE / block_size; block++) {
    if (block == SIZE / block_size / 2) reverb_drop_Setup(&setup);
    size_t at = block * block_size;
    int64_t work[3];
    for (int each = 0; each < 3; each++) {
      cue_turn(&performers[each], at / 10000, at < SIZE / 4 ? 0 : SAMPLE_RATE);
      work[each] = process(&performers[each], audio[each] + at, block_size);
      EXPECT(work[each] == work[0] && memcmp(audio[each] + at, audio[0] + at, block_size * sizeof(float)) == 0);
    }
  }

  for (int each = 0; each < 3; each++) reverb_drop_Reverb(&performers[each]), free(audio[each]);
}

// Each thread may have a Setup of its own, for the sharing performers that it plays.
static void test_separate_setups_share_nothing(void) {
  owner = OTHER_SHOW;
  reverb_Setup other_setup = load_rooms(64, INT64_MAX);
  reverb_Reverb other = reverb_Setup_start_sharing(&other_setup, HALL).ok;
  owner = NOBODY;

  EXPECT(size_of(OTHER_SHOW) > 0);
  protect(OTHER_SHOW, PROT_NONE);
  reverb_Setup setup = load_rooms(64, INT64_MAX);
  reverb_Reverb reverb = reverb_Setup_start_sharing(&setup, HALL).ok;
  play_every_scene(&reverb, 64);
  reverb_drop_Setup(&setup);
  reverb_drop_Reverb(&reverb);
  protect(OTHER_SHOW, PROT_READ | PROT_WRITE);

  reverb_drop_Setup(&other_setup);
  reverb_drop_Reverb(&other);
  EXPECT(block_count == 0);
}

enum { SOLO_SIZE = 2 * SAMPLE_RATE, SOLOISTS = 4 };
typedef struct { const reverb_Setup *setup; float *audio; } Solo;

static void *play_solo(void *argument) {
  Solo *solo = argument;
  reverb_Reverb reverb = reverb_Setup_start(solo->setup, HALL).ok;
  for (size_t at = 0; at < SOLO_SIZE; at += 64) {
    if (at % 6400 == 0) cue_turn(&reverb, at / 6400, SAMPLE_RATE / 4);
    process(&reverb, solo->audio + at, 64);
  }
  reverb_drop_Reverb(&reverb);
  return NULL;
}

// Each ordinary performer can start, play and stop on a thread of its own.
static void test_performers_on_separate_threads(int places) {
  reverb_Setup setup = load_rooms_with_places(64, places);
  Solo solos[SOLOISTS], alone = {&setup, new_noise(SOLO_SIZE, 7)};
  pthread_t threads[SOLOISTS];
  for (int each = 0; each < SOLOISTS; each++) {
    solos[each] = (Solo){&setup, new_noise(SOLO_SIZE, 7)};
    EXPECT(pthread_create(&threads[each], NULL, play_solo, &solos[each]) == 0);
  }
  for (int each = 0; each < SOLOISTS; each++) EXPECT(pthread_join(threads[each], NULL) == 0);

  play_solo(&alone);
  for (int each = 0; each < SOLOISTS; each++) {
    EXPECT(memcmp(solos[each].audio, alone.audio, SOLO_SIZE * sizeof(float)) == 0);
    free(solos[each].audio);
  }
  free(alone.audio);
  reverb_drop_Setup(&setup);
}

static void *play_started(void *reverb) {
  play_every_scene(reverb, 64);
  return NULL;
}

// The mixer may trim while ordinary performers play on other threads. Their tails show what they had.
static void test_trims_while_performers_play(void) {
  reverb_Setup setup = load_rooms_with_places(64, 1);
  trim(&setup, HALL, 0.5f);
  reverb_Reverb performers[SOLOISTS], undisturbed = reverb_Setup_start(&setup, HALL).ok;
  play_every_scene(&undisturbed, 64);
  float expected[64] = {0};
  process(&undisturbed, expected, 64);

  pthread_t threads[SOLOISTS];
  for (int each = 0; each < SOLOISTS; each++) performers[each] = reverb_Setup_start(&setup, HALL).ok;
  for (int each = 0; each < SOLOISTS; each++) EXPECT(pthread_create(&threads[each], NULL, play_started, &performers[each]) == 0);
  for (int turn = 0; turn < 66; turn++) trim(&setup, turn % ROOMS, (float)(turn / 2 - 16));
  for (int each = 0; each < SOLOISTS; each++) {
    EXPECT(pthread_join(threads[each], NULL) == 0);
    float tail[64] = {0};
    process(&performers[each], tail, 64);
    EXPECT(tail[0] != 0 && memcmp(tail, expected, sizeof tail) == 0);
    reverb_drop_Reverb(&performers[each]);
  }
  reverb_drop_Reverb(&undisturbed);
  reverb_drop_Setup(&setup);
}

int main(void) {
  use_paged_allocator();
  make_rooms();
  const size_t block_sizes[] = {1, 64, 100, 441, 4096};
  for (int places = 0; places <= reverb_max_places; places += reverb_max_places) {
    for (size_t each = 0; each < sizeof block_sizes / sizeof *block_sizes; each++) {
      test_playing_only_reads_what_is_shared(block_sizes[each], places);
      test_ordinary_performers_share_nothing(block_sizes[each], places);
      test_both_kinds_sound_the_same(block_sizes[each], places);
    }
    test_performers_on_separate_threads(places);
  }

  test_trims_while_performers_play();
  test_separate_setups_share_nothing();
  EXPECT(block_count == 0);
  puts("The tests of sharing passed.");
}
