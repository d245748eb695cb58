#!/bin/sh
# The ticket's large cases of block matrices.
set -e
stet build tests/large_blocks.stet -o tmp/large_blocks
tmp/large_blocks
