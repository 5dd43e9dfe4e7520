#!/bin/sh
# The tests run vector code a lane at a time, on small steps. This runs the real instructions, with
# and without AVX-512, on steps of up to two million candidates, and on searches of thousands of steps.
set -e

folder=$(mktemp -d)
trap 'rm -rf "$folder"' EXIT

# These cover every survivor, settled step and path that bench/load.stet reads. They came from the
# package's first version, which chose its survivors and kept its paths in other ways.
cat > "$folder/digests" <<END
reader, no cap aaab51e7
reader, cap 4 2eaed8bd
routes, no cap c818c0d7
routes, cap 3 9ec2c202
END

for option in "" --no-avx512; do
  # This fails if any step's survivors differ from the plain version's.
  stet build bench/main.stet $option -o "$folder/shapes"
  "$folder/shapes"

  stet build bench/load.stet $option -o "$folder/load"
  "$folder/load" | awk 'NR > 1 { print $1, $2, $3, $NF }' | diff "$folder/digests" -
done
