#!/bin/sh
# Checks the memory of large, awkward coils, each in a process of its own.
set -e
stet build bench/memory.stet -o tmp/memory
jobs=$(tmp/memory)
for job in $jobs; do tmp/memory "$job"; done
