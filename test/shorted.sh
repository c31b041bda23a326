#!/bin/sh
# Checks that shorting a coil takes about as long as its three inductances, in an optimized build.
set -e
stet build checks/shorted.stet -o tmp/shorted
tmp/shorted
