// A plug-in that holds the library, and uses it as README.md says. plug_in_host.c loads it.
#include "plug_in.h"
#include "../common/testing.h"

static Calls calls;
static bool is_whole_show;
static reverb_Heap heap;
static reverb_Reverb reverb;

#define CALL(...) \
  do { \
    if (calls == PLAIN) __VA_ARGS__; \
    else EXPECT(reverb_TRY(calls == WITH_HEAP ? &heap : NULL, __VA_ARGS__) == reverb_RETURNED); \
  } while (0)

static reverb_Setup load_one_sample(void) {
  reverb_Setup setup = reverb_Setup_new(64, 1000).ok;
  EXPECT(reverb_Setup_load(&setup, (reverb_F32Slice){(float[]){1}, 1}).kind == reverb_IntOrRefusal_ok);
  return setup;
}

static void start(Calls how, bool is_whole) {
  calls = how, is_whole_show = is_whole;
  if (is_whole_show) make_rooms();
  static reverb_Setup setup;
  CALL(setup = is_whole_show ? load_rooms_with_places(64, 1) : load_one_sample());
  CALL(reverb = reverb_Setup_start(&setup, 0).ok);
  CALL(reverb_drop_Setup(&setup));
}

static void prepare_thread(void) { reverb_TRY(NULL, 0); }

static void play_block(void) {
  float block[64] = {1};
  CALL(process(&reverb, block, 64));
  EXPECT(is_whole_show || fabs(block[0] - 1) < 1e-6);
}

static void play_three_blocks(void) {
  play_block();
  CALL(cue(&reverb, 0, 512));
  play_block();
  CALL(ring_out(&reverb, 0, 512));
  play_block();
}

static void cue_turn(int turn) {
  if (turn % 4 < 2) CALL(ring_out(&reverb, turn % ROOMS, 6000));
  else CALL(cue(&reverb, turn % ROOMS, 6000));
}

// It has interrupted changes, ring-outs with and without a place, and calls that are refused.
static void play_whole_show(void) {
  for (int turn = 1; turn <= 12; turn++) {
    cue_turn(turn);
    for (int block = 0; block < 20; block++) play_block();
  }

  CALL(reverb_Reverb_cue(&reverb, ROOMS, 0));
  CALL(reverb_Reverb_ring_out(&reverb, 0, -1));
  CALL(reverb_Reverb_process(&reverb, (reverb_MutableF32Slice){(float[]){0}, 1}));
}

static void play(void) { is_whole_show ? play_whole_show() : play_three_blocks(); }

const PlugIn plug_in = {start, prepare_thread, play};
