#!/bin/sh
# Checks the memory of large, awkward coils, each in a process of its own.
set -e
stet build checks/memory.stet -o tmp/memory
jobs=$(tmp/memory)
for job in $jobs; do tmp/memory "$job"; done
