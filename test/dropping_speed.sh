#!/bin/sh
# This fails if dropping results one by one takes longer than PERFORMANCE.md says.
set -e

folder=$(mktemp -d)
trap 'rm -rf "$folder"' EXIT

stet build bench/dropping.stet -o "$folder/dropping"
"$folder/dropping"
