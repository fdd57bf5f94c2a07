#!/bin/sh
# Checks what things cost on the optimized machine. A .stet script would get a development build.
set -eu

stet build bench/costs.stet -o tmp/costs
tmp/costs
stet build bench/hosting.stet -o tmp/hosting
tmp/hosting
