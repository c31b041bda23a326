#!/bin/sh
# Checks that large coils are refused quickly, in an optimized build.
set -e
stet build bench/refusals.stet -o tmp/refusals
tmp/refusals
