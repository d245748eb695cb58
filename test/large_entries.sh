#!/bin/sh
# The ticket's large cases of reading and changing one entry.
set -e
stet build tests/large_entries.stet -o tmp/large_entries
tmp/large_entries
