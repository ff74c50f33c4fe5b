#!/bin/sh
# Checks that trimmed rooms play within 5% of untrimmed ones, by the medians of 21 alternated runs. It
# needs a quiet machine.
set -eu
. hosts/c/build.sh

dist=dist/trims
stet release reverb.stet --lib c -o $dist
compile time_trimmed_rooms hosts/c/slow/time_trimmed_rooms.c
cd $dist
for run in $(seq 21); do echo "$(./time_trimmed_rooms 0) $(./time_trimmed_rooms 1)"; done > times.txt

median() { cut -d ' ' -f "$1" times.txt | sort -n | sed -n 11p; }
echo "Playing took $(median 1) us untrimmed, and $(median 2) us trimmed."
[ $((100 * $(median 2))) -le $((105 * $(median 1))) ]
