#!/bin/sh
# Checks the benchmark's digits and times in an optimized build, which has the real vector code
# and threads, and then on one core.
set -e
stet build checks/benchmark.stet -o tmp/benchmark
tmp/benchmark
STET_CORES=1 tmp/benchmark
