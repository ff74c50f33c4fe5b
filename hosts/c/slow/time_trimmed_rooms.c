// Times a sharing performer who visits twelve ten-second rooms in 48 s, and prints the microseconds that
// playing took. Each room is first trimmed by 0.5, as many times as the argument says.
#include "../common/testing.h"
#include "../common/timing.h"

int main(int argc, char **argv) {
  enum { BLOCK = 64, COUNT = 12, SIZE = 10 * SAMPLE_RATE, BLOCKS_IN_ROOM = 4 * SAMPLE_RATE / BLOCK };
  EXPECT(argc == 2);
  reverb_Setup setup = reverb_Setup_new(BLOCK, INT64_MAX).ok;
  for (int room = 0; room < COUNT; room++) {
    float *response = new_room(SIZE, (uint64_t)room + 1);
    EXPECT(reverb_Setup_load(&setup, (reverb_F32Slice){response, SIZE}).kind == reverb_IntOrRefusal_ok);
    free(response);
  }
  for (int turn = 0; turn < atoi(argv[1]) * COUNT; turn++) trim(&setup, turn % COUNT, 0.5f);

  reverb_Reverb reverb = reverb_Setup_start_sharing(&setup, 0).ok;
  float *audio = new_noise(COUNT * BLOCKS_IN_ROOM * BLOCK, 7), *block = audio;
  double start = microseconds();
  for (int room = 0; room < COUNT; room++) {
    cue(&reverb, room, SAMPLE_RATE);
    for (int each = 0; each < BLOCKS_IN_ROOM; each++, block += BLOCK) process(&reverb, block, BLOCK);
  }
  printf("%.0f\n", microseconds() - start);

  free(audio);
  reverb_drop_Reverb(&reverb);
  reverb_drop_Setup(&setup);
}
