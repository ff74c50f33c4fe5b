#!/bin/sh
# Builds the release into a program, and into a plug-in that a host plays among copies of itself. No audio
# thread may reach the system's allocator in either.
set -eu

rm -rf dist/plug_in
stet release reverb.stet --lib c -o dist/plug_in
cd dist/plug_in
hosts=../../hosts/c
cc -O2 -Wall -Wextra -rdynamic -iquote . $hosts/plug_in_host.c $hosts/plug_in.c libreverb.a -pthread -lm -ldl -Wl,-z,now -o program
./program

# A plug-in may be built with the runtime's C file or without.
cc -O2 -Wall -Wextra $hosts/plug_in_host.c -pthread -lm -ldl -o host
for runtime in "" reverb_rt.c; do
  cc -O2 -Wall -Wextra -shared -fPIC -s -iquote . $hosts/plug_in.c $runtime libreverb.a -pthread -lm -Wl,-z,now -o plug_in.so
  for copy in $(seq 40); do cp plug_in.so copy$copy.so; done
  ./host ./plug_in.so ./copy*.so
done
