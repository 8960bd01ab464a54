#!/bin/sh
# Tests the output and exit codes of the built program, $PROGRAM. It runs in an empty folder.
set -eu

# Runs a command, saves what it prints in the files out and err, and checks its exit code.
expect_exit() {
  expected_code=$1
  shift
  code=0
  "$@" > out 2> err || code=$?
  if [ "$code" != "$expected_code" ]; then
    echo "$*: expected exit code $expected_code, but got $code: $(cat err)"
    exit 1
  fi
}

expect_text() {
  grep -qF -- "$2" "$1" || { echo "expected '$2' in $1, but got: $(cat "$1")"; exit 1; }
}

# Checks that the file out lists each turn once, in order and with 32 lines, up to its last count.
expect_each_turn() {
  awk '$3 == "turn" && ($4 != ++turns ":" || $5 != 32) { bad = 1 }
    $4 == "turns," { gsub(",", "", $3); total = $3 + 0 }
    END { exit bad || turns == 0 || turns != total }' out \
    || { echo "a turn was left out, repeated or short of lines"; exit 1; }
}

examples=$(dirname "$0")/../examples

# Each example locks, is knocked out of step once, and locks again.
printf 'locked\nlock lost\nlocked\n' > expected
for kit in harbor walker hand_drilled; do
  expect_exit 0 "$PROGRAM" run "$examples/$kit.json" --gif "$kit.gif"
  sed -n 's/.* s  lock/lock/p' out | diff expected -
  expect_text "$kit.gif" GIF89a
done

# A run gives the same text and film on one core as on all, and its film can be thrown away.
harbor=$examples/harbor.json
STET_CORES=1 "$PROGRAM" run "$harbor" --seconds 20 --turns --gif one.gif > one
expect_exit 0 "$PROGRAM" run "$harbor" --seconds 20 --turns --gif all.gif
cmp one out
cmp one.gif all.gif
expect_each_turn
expect_exit 0 "$PROGRAM" run "$harbor" --seconds 20 --turns --gif /dev/null
cmp one out
expect_exit 2 "$PROGRAM" run "$harbor" --gif /dev/zero

# Hand-drilled discs change the picture, but no turn and no change of the lock.
drilled=$examples/hand_drilled.json
STET_CORES=1 "$PROGRAM" run "$drilled" --seconds 20 --gif drilled.gif > out
expect_exit 0 "$PROGRAM" run "$drilled" --seconds 20 --turns --gif all.gif
cmp drilled.gif all.gif
if cmp -s one out || cmp -s one.gif all.gif; then echo "the drilling doesn't show"; exit 1; fi
grep ' s  ' one > expected
grep ' s  ' out | diff expected -
expect_exit 0 "$PROGRAM" inspect "$drilled"
expect_text out 'poor lines: 6, 12, 19, 27'

# From another start it still locks twice, and lists only whole turns, with or without a film.
sed '1s/{/{"receiver_start_degrees": 100,/' "$harbor" > turned.json
STET_CORES=1 "$PROGRAM" run turned.json --seconds 60 --turns --gif /dev/null > turned
expect_exit 0 "$PROGRAM" run turned.json --seconds 60 --turns
cmp turned out
expect_each_turn
printf 'locked\nlock lost\nlocked\n' > expected
sed -n 's/.* s  lock/lock/p' out | diff expected -

# A film whose news is cut off by `head` leaves nothing behind.
mkdir films
"$PROGRAM" run "$harbor" --seconds 1000 --turns --gif films/seen.gif | head -n 1 > out
[ -z "$(ls -A films)" ] || { echo "a film that was cut off left $(ls -A films)"; exit 1; }

# Nor does one that's stopped by a signal. It ends at once, by that signal, and keeps the old film.
for stop in HUP:129 INT:130 TERM:143; do
  for film in films/seen.gif /dev/null; do
    cp one.gif films/seen.gif
    expect_exit "${stop#*:}" timeout --foreground --preserve-status -k 4 -s "${stop%:*}" 0.3 \
      "$PROGRAM" run "$harbor" --seconds 100000 --gif "$film"
    cmp one.gif films/seen.gif
    if grep -q turns, out || [ -s err ]; then echo "a stopped run went on: $(cat out err)"; exit 1; fi
    [ "$(ls -A films)" = seen.gif ] || { echo "${stop%:*} left $(ls -A films)"; exit 1; }
  done
done

# A run this long gives each end of the wire a core of its own.
STET_CORES=1 "$PROGRAM" run "$harbor" --seconds 600 --turns > one
expect_exit 0 "$PROGRAM" run "$harbor" --seconds 600 --turns
cmp one out
expect_each_turn

# Discs that take 22 seconds over a line can lock, and still have to notice when the pulses stop.
cat > crawl.json <<'END'
{
  "disc": {
    "diameter_mm": 300, "spindle_mm": 8, "hole_mm": 2,
    "holes": {"count": 3, "first_radius_mm": 130, "last_radius_mm": 100}
  },
  "pictures_per_second": 1000,
  "camera_motor": {"lag_seconds": 0, "drags": [
    {"from_seconds": 0, "for_seconds": 9999, "percent": 99.9985}
  ]},
  "receiver_motor": {"lag_seconds": 0, "drags": [
    {"from_seconds": 0, "for_seconds": 9999, "percent": 99.9992},
    {"from_seconds": 600, "for_seconds": 9999, "percent": 100}
  ]},
  "dropouts": [{"from_seconds": 600, "for_seconds": 9999}]
}
END
expect_exit 0 "$PROGRAM" run crawl.json --seconds 655
expect_text out 'lock lost'
expect_text out searching

# The kits that README.md times are good ones.
for kit in fastest finest; do
  expect_exit 0 "$PROGRAM" run "$examples/$kit.json" --seconds 5
  expect_text out 'turns, locked'
done

expect_exit 0 "$PROGRAM" watch "$examples/harbor.json" --seconds 0.2
expect_text out searching

expect_exit 0 "$PROGRAM" template "$examples/walker.json" -o disc.svg
expect_text disc.svg 'Drill 30 picture holes'

echo '{}' > empty.json
expect_exit 1 "$PROGRAM" run empty.json
expect_text err 'bad kit'

expect_exit 2 "$PROGRAM" template missing
expect_text err 'no such file or folder'

expect_exit 0 "$PROGRAM" --help
expect_text out usage
