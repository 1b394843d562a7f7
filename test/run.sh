#!/bin/sh
# Tries the built program, $PROGRAM, in an empty folder.
set -eu

echo '{"trace":1,"request":{"authorize":["1-1-1","ann",5]}}' |
  "$PROGRAM" processor shop > out
echo '{"trace":1,"answer":"approved"}' | diff - out
