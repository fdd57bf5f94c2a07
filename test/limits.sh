#!/bin/sh
# Checks that no program takes its host far past max_bytes.
set -eu

stet build bench/limits.stet -o tmp/limits
for greed in wide_routes the_same_freely deep_routes widening_routes calls handlers pairs \
    freed_pairs copies repacked_calls detached_calls; do
  tmp/limits "$greed"
done
