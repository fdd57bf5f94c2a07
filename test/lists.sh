#!/bin/sh
# Checks the memory that a host takes to compile very long functions.
set -eu

stet build bench/lists.stet -o tmp/lists
tmp/lists call 20000
for item in branch if_else kind_test inlined_branch loop_of_pairs request handled mixed; do
  tmp/lists "$item" 8000
done
