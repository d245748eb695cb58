#!/bin/sh
# Runs every large sum of Kronecker products by itself, and holds each call to its time.
set -e
stet build tests/large_sums.stet -o tmp/timed_sums
tmp/timed_sums | TIMED=1 xargs -t -n 1 tmp/timed_sums
