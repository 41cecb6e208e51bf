#!/bin/sh
# Plays the whole parade through real vector instructions, which the other tests don't use. The
# checksums are those of the plain driver in tests/.
set -eu
folder=$(mktemp -d)
trap 'rm -r "$folder"' EXIT

for option in "" --no-avx512; do
  stet build bench/parade/main.stet -o "$folder/parade" $option
  "$folder/parade" | tee "$folder/printed"
  grep -q '14504 dimmed, 684 bridged, 303 resent, checksum 058e4c2889124324' "$folder/printed"
  grep -q '139 dimmed, 18 bridged, 3 resent, checksum 1f6ebc68a652c77a' "$folder/printed"
  grep -q '14504 dimmed, 9293 bridged, 303 resent, checksum d5d8fd065854f98f' "$folder/printed"
  grep -q '14504 dimmed, 514 bridged, 303 resent, checksum dae19bcf75ac7c57' "$folder/printed"
  grep -q '14504 dimmed, 3986 bridged, 303 resent, checksum 097b10164fd853e1' "$folder/printed"
done
