#!/bin/sh
# Checks that a winding's start doesn't slow it down, in an optimized build.
set -e
stet build checks/starts.stet -o tmp/starts
tmp/starts
