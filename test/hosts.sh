#!/bin/sh
# Builds the library for C, and runs the C programs that call it.
set -eu

stet build --lib c reverb.stet -o dist/c
cc -O2 -Wall -Wextra -iquote dist/c hosts/c/test.c dist/c/libreverb.a -pthread -lm -o dist/test
dist/test
