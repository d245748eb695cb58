#!/bin/sh
# Large sums of two Kronecker products. slow/large_sums.sh adds the dearest, and checks the times.
set -e
stet build tests/large_sums.stet -o tmp/large_sums
echo cycle_exact cycle_floats poisson shifted_poisson covariance repeated_measures |
  xargs -n 1 -P 3 tmp/large_sums
