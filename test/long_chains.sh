#!/bin/sh
# Only a built program shows the search's real time and memory.
set -e
stet build tests/long_chains.stet -o tmp/long_chains
tmp/long_chains | xargs -n 1 -P 3 tmp/long_chains
