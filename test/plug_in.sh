#!/bin/sh
# Builds the release into a plug-in, as README.md says, and has a host play it among copies of itself.
set -eu

stet release reverb.stet --lib c -o dist/plug_in
cd dist/plug_in
cc -O2 -Wall -Wextra -shared -fPIC -iquote . ../../hosts/c/plug_in.c libreverb.a -pthread -lm -Wl,-z,now -o plug_in.so
cc -O2 -Wall -Wextra ../../hosts/c/plug_in_host.c -pthread -ldl -o host
cp plug_in.so copy.so
./host ./copy.so ./plug_in.so
