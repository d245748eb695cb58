#!/bin/sh
# Only a built program shows the search's real time and memory.
set -e
stet build tests/long_chains.stet -o tmp/long_chains
for chain in $(tmp/long_chains); do
  echo "$chain"
  tmp/long_chains "$chain"
done
