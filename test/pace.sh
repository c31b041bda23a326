#!/bin/sh
# Checks the time of large jobs at 17 digits, in an optimized build.
set -e
stet build checks/pace.stet -o tmp/pace
tmp/pace
