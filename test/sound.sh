#!/bin/sh
# Runs the C tests of the sound on the release, which is what a mixer ships. It uses the widest vector
# code that the machine has.
set -eu

stet release reverb.stet --lib c -o dist/sound
for program in test any_show ring_outs silence; do
  cc -O2 -Wall -Wextra -iquote dist/sound hosts/c/$program.c dist/sound/libreverb.a -pthread -lm -Wl,-z,now -o dist/sound/$program
  dist/sound/$program
done
