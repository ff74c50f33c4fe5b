#!/bin/sh
# Releases the library for C, which is what a mixer ships, and runs the C programs on that. It uses the widest
# vector code that the machine has, and only a release's header says which calls are sure to return.
set -eu
. hosts/c/build.sh

# No audio thread may reach the system's allocator, in a program or in a plug-in among copies of itself.
check_plug_in() {
  compile program -rdynamic hosts/c/tests/plug_in_host.c hosts/c/tests/plug_in.c -ldl
  $dist/program

  # A plug-in may be built with the runtime's C file or without.
  compile_alone host hosts/c/tests/plug_in_host.c -ldl
  for runtime in "" $dist/reverb_rt.c; do
    compile plug_in.so -shared -fPIC -s hosts/c/tests/plug_in.c $runtime
    for copy in $(seq 40); do cp $dist/plug_in.so $dist/copy$copy.so; done
    $dist/host $dist/plug_in.so $dist/copy*.so
  done
}

check_examples() {
  compile mixer hosts/c/example/mixer.c
  $dist/mixer $dist/song.wav > $dist/mixer.txt
  diff test/mixer.expected $dist/mixer.txt
  [ "$(wc -c < $dist/song.wav)" -eq 960044 ]

  compile musical hosts/c/bench/musical.c
  [ "$($dist/musical)" = "The sound's level is 0.1374." ]
}

# README.md's example, by its own commands. They run in a folder where dist/c is a copy of this release.
check_readme() {
  mkdir -p $dist/readme/dist/c
  cp $dist/*.h $dist/libreverb.a $dist/readme/dist/c
  sed -n '/^```c$/,/^```$/p' README.md | sed '1d;$d' > $dist/readme/example.c
  commands=$(grep '^    .*dist/example$' README.md)
  [ "$(cd $dist/readme && sh -ec "$commands")" = "$(printf '0.50\n0.25')" ]
}

# The checks run side by side, and all of them finish even if one fails.
start() {
  "$@" &
  started="$started $!"
}

dist=dist/release
rm -rf $dist
stet release reverb.stet --lib c -o $dist

started=""
for name in steady_rooms changes refusals page_faults any_show ring_outs silence; do start run_test $name; done

# These replace the allocator, which takes the runtime's C file.
for name in audio_thread sharing starting_at_once memory_sizes fresh_pages; do
  start run_test $name $dist/reverb_rt.c
done

start check_plug_in
start check_examples
start check_readme

status=0
for check in $started; do wait "$check" || status=1; done
exit $status
