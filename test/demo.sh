#!/bin/sh
# Runs the demo as README.md does, and checks that it prints what's in demo/expected.txt.
set -eu

demo=$(dirname "$0")/../demo
decoder="python3 '$demo/decoder.py'"
code=0
python3 "$demo/make_trace.py" > trace
"$PROGRAM" --radio "$decoder" --scheduler "$decoder" --control "$decoder" trace > out || code=$?
diff "$demo/expected.txt" out
test "$code" = 1
