#!/bin/sh
# Checks the memory that a host takes to compile very long functions.
set -eu

stet build bench/lists.stet -o tmp/lists
tmp/lists call 20000
tmp/lists branch 8000
