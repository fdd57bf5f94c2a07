#!/bin/sh
# Checks the memory that a host takes to compile very long functions.
set -eu

stet build bench/lists.stet -o tmp/lists
tmp/lists call 20000
for item in branch if_else kind_test inlined_branch loop_of_pairs request handled mixed; do
  tmp/lists "$item" 8000
done

stet build bench/shifts.stet -o tmp/shifts
for count in 4000 20000; do
  tmp/shifts plain "$count"
  tmp/shifts conditional "$count"
done
