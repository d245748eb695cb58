#!/bin/sh
# Block matrices with up to a million rows.
set -e
stet build tests/large_blocks.stet -o tmp/large_blocks
tmp/large_blocks
