#!/bin/sh
# Releases the library for C, and runs the C programs that call it. Only a release's header says
# which calls are sure to return.
set -eu

stet release reverb.stet --lib c -o dist/c
for program in mixer musical; do
  cc -O2 -Wall -Wextra -iquote dist/c hosts/c/$program.c dist/c/libreverb.a -pthread -lm -Wl,-z,now -o dist/$program
done

# These replace the allocator, which takes the runtime's C file.
for program in audio_thread sharing; do
  cc -O2 -Wall -Wextra -iquote dist/c hosts/c/$program.c dist/c/reverb_rt.c dist/c/libreverb.a -pthread -lm -Wl,-z,now -o dist/$program
done

dist/audio_thread
dist/sharing
dist/sharing counts
dist/mixer dist/song.wav > dist/mixer.txt
diff test/mixer.expected dist/mixer.txt
[ "$(wc -c < dist/song.wav)" -eq 960044 ]
[ "$(dist/musical)" = "The sound's level is 0.1374." ]
