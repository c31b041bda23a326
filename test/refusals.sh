#!/bin/sh
# Checks that large coils are refused quickly, in an optimized build.
set -e
stet build checks/refusals.stet -o tmp/refusals
tmp/refusals
