#!/bin/sh
# Tests run on one core, a lane at a time, so only a built program uses real threads and vectors.
set -e
stet build tests/million_rows.stet -o tmp/million_rows
tmp/million_rows
