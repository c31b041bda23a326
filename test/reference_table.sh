#!/bin/sh
# Checks the benchmark's digits and times in an optimized build, which has the real vector code and threads,
# and then on one core.
set -e
stet build bench/check.stet -o tmp/check
tmp/check
STET_CORES=1 tmp/check
