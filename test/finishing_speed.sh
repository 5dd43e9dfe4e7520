#!/bin/sh
# This fails if finishing candidates slow the handwriting reader more than PERFORMANCE.md says, or
# if results get slower to take in as paths grow. It also checks them at their real size.
set -e

folder=$(mktemp -d)
trap 'rm -rf "$folder"' EXIT

stet build bench/finishing.stet -o "$folder/finishing"
"$folder/finishing"
