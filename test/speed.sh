#!/bin/sh
# Checks that the built program, $PROGRAM, runs faster than real time, even while it films.
set -eu

expect_faster_than_real_time() {
  timeout 30 "$PROGRAM" run "$1" --seconds 30 --gif film.gif > out \
    || { echo "$1 failed, or took longer than the 30 seconds that it simulates"; exit 1; }
  tail -n 1 out | grep -q 'locked$' || { echo "$1 didn't end up locked"; exit 1; }
}

harbor=$(dirname "$0")/../examples/harbor.json
expect_faster_than_real_time "$harbor"

# The same scene, with the most holes that a disc may have.
sed 's/"count": 32/"count": 1000/; s/"hole_mm": 0.8/"hole_mm": 0.025/' "$harbor" > largest.json
grep -q '"count": 1000' largest.json
expect_faster_than_real_time largest.json

# The same again, with the most pictures a second.
sed 's/"pictures_per_second": 12.5/"pictures_per_second": 1000/' largest.json > fastest.json
grep -q '"pictures_per_second": 1000' fastest.json
expect_faster_than_real_time fastest.json

# The same again, with every hole of both discs moved, and all of the receiver's on one wide path.
awk 'NR == 1 {
  print "{\"camera_drilling\": {\"scatter_mm\": 0.04, \"misses\": [{\"hole\": 1, \"hole_mm\": 0.01}]},"
  print "\"receiver_drilling\": {\"misses\": ["
  for (hole = 1; hole <= 1000; hole++) {
    printf "{\"hole\": %d, \"out_mm\": %f, \"hole_mm\": 0.05}%s\n", hole, (hole - 500) * 25 / 999,
      hole < 1000 ? "," : "]},"
  }
  next
} 1' fastest.json > drilled.json
"$PROGRAM" inspect drilled.json | grep -q '^1000: .* light 400%$'
expect_faster_than_real_time drilled.json

# The fastest set again, with the receiver's disc starting off its mark.
sed '1s/{/{"receiver_start_degrees": -123.4,/' fastest.json > turned.json
grep -q receiver_start_degrees turned.json
expect_faster_than_real_time turned.json
