#!/bin/sh
# Checks that no program takes its host far past max_bytes.
set -eu

stet build bench/limits.stet -o tmp/limits
for greed in wide_routes deep_routes; do
  tmp/limits "$greed"
done
