#!/bin/sh
# Checks that large jobs with sheets take only seconds, in an optimized build.
set -e
stet build checks/sheets.stet -o tmp/sheets
tmp/sheets
