#!/bin/sh
# The tests run vector code a lane at a time, on small steps. This runs the real instructions, with
# and without AVX-512, on steps of up to two million candidates. The benchmark fails if any step's
# survivors differ from the plain version's.
set -e

folder=$(mktemp -d)
trap 'rm -rf "$folder"' EXIT

stet build bench/main.stet -o "$folder/widest"
stet build bench/main.stet --no-avx512 -o "$folder/narrower"
"$folder/widest"
"$folder/narrower"
