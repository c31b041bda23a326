#!/bin/sh
# Runs the tests again on optimized code, so that their extreme cases reach the real vector code.
set -e
stet test --optimized
