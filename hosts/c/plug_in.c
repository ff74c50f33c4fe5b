// A plug-in that holds the library, and uses it as README.md says. plug_in_host.c loads it.
#include "plug_in.h"
#include "testing.h"

static Calls calls;
static reverb_Heap heap;
static reverb_Reverb reverb;

#define CALL(...) \
  do { \
    if (calls == PLAIN) __VA_ARGS__; \
    else EXPECT(reverb_TRY(calls == WITH_HEAP ? &heap : NULL, __VA_ARGS__) == reverb_RETURNED); \
  } while (0)

static void load_room(reverb_Setup *setup) {
  EXPECT(reverb_Setup_load(setup, (reverb_F32Slice){(float[]){1}, 1}).kind == reverb_IntOrRefusal_ok);
}

static void start(Calls how) {
  calls = how;
  static reverb_Setup setup;
  CALL(setup = reverb_Setup_new(64, 1000).ok);
  CALL(load_room(&setup));
  CALL(reverb = reverb_Setup_start(&setup, 0).ok);
  CALL(reverb_drop_Setup(&setup));
}

static void prepare_thread(void) {}

static void play_block(void) {
  float block[64] = {1};
  CALL(process(&reverb, block, 64));
  EXPECT(fabs(block[0] - 1) < 1e-6);
}

static void play(void) {
  play_block();
  CALL(cue(&reverb, 0, 512));
  play_block();
  CALL(ring_out(&reverb, 0, 512));
  play_block();
}

const PlugIn plug_in = {start, prepare_thread, play};
