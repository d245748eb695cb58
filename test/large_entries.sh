#!/bin/sh
# Reading and changing one entry of matrices with up to a million rows.
set -e
stet build tests/large_entries.stet -o tmp/large_entries
tmp/large_entries
