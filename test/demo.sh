#!/bin/sh
# Checks what the demo prints for a number of digits, and for arguments that it can't use.
set -e
stet build demo/main.stet -o tmp/demo

tmp/demo 17 > tmp/demo.out
test "$(wc -l < tmp/demo.out)" -eq 300
test "$(head -n 1 tmp/demo.out)" = "$(printf 'loops radius=20 distance=1\t8.0158903575004420e-9')"

for arguments in 0 x "17 17"; do
  status=0
  tmp/demo $arguments > tmp/demo.out 2> tmp/demo.err || status=$?
  test $status -eq 2
  test ! -s tmp/demo.out
  test "$(cat tmp/demo.err)" = "give the number of digits, or no argument for 1000"
done
