#!/bin/sh
# Runs the C tests of the sound, on the widest vector code that the machine has.
set -eu

stet build --lib c reverb.stet -o dist/sound
for program in test any_show ring_outs; do
  cc -O2 -Wall -Wextra -iquote dist/sound hosts/c/$program.c dist/sound/libreverb.a -pthread -lm -Wl,-z,now -o dist/sound/$program
  dist/sound/$program
done
