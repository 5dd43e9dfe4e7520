#!/bin/sh
# This fails if a step with a cap takes longer than PERFORMANCE.md says, measured against plainly
# sorting the same step.
set -e

folder=$(mktemp -d)
trap 'rm -rf "$folder"' EXIT

stet build bench/caps.stet -o "$folder/caps"
"$folder/caps"

stet build bench/capped_searches.stet -o "$folder/searches"
"$folder/searches"
