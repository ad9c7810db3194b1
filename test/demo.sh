#!/bin/sh
# Runs README.md's two examples, and checks both of their outputs.
set -eu

demo=$(dirname "$0")/../demo
decoder="python3 '$demo/decoder.py'"
python3 "$demo/make_trace.py" > trace

# Both examples have markers, so they exit with 1.
run() {
  code=0
  "$PROGRAM" "$@" trace > out 2> err || code=$?
  test "$code" = 1
}

run --radio "$decoder" --scheduler "$decoder" --control "$decoder"
diff "$demo/expected.txt" out
diff - err <<END
traceweave: the radio decoder exited with code 70
traceweave: the radio decoder exited with code 70
END

run --only radio --radio "$decoder" --from 1.003
diff - out <<END
! 0+268           LEFT OUT 7 records and 1 skipped range
  268+26              1.003500 radio     event 1    cell 2 hears -74 dBm
END
echo "traceweave: left out 8 records and 1 skipped range" | diff - err
