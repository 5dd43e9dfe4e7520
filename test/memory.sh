#!/bin/sh
# This fails if a program that keeps a search has more memory resident than PERFORMANCE.md says. The
# other tests measure a copy of the search, which leaves out room that's reserved and unused.
set -e

if [ ! -r /proc/self/status ]; then
  echo "It reads a program's resident memory from Linux's /proc." > "${SKIP_FILE:-/dev/stderr}"
  exit 0
fi

folder=$(mktemp -d)
trap 'rm -rf "$folder"' EXIT

stet build bench/memory.stet -o "$folder/memory"
"$folder/memory" > "$folder/searches"

run_half() {
  awk "NR % 2 == $1" "$folder/searches" | while read -r name seed; do
    "$folder/memory" "$name" "$seed"
  done
}

# Two at a time keeps it under a minute.
run_half 0 &
even=$!
run_half 1 &
odd=$!
status=0
wait "$even" || status=1
wait "$odd" || status=1
exit "$status"
