#!/bin/sh
# Tests the output and exit codes of the built program, $PROGRAM. It runs in an empty folder.
set -eu

# Runs a command, saves what it prints in the files out and err, and checks its exit code.
expect_exit() {
  expected_code=$1
  shift
  code=0
  "$@" > out 2> err || code=$?
  if [ "$code" != "$expected_code" ]; then
    echo "$*: expected exit code $expected_code, but got $code: $(cat err)"
    exit 1
  fi
}

expect_text() {
  grep -qF -- "$2" "$1" || { echo "expected '$2' in $1, but got: $(cat "$1")"; exit 1; }
}

cat > kit.json <<'KIT'
{
  "disc": {
    "diameter_mm": 200, "spindle_mm": 8, "hole_mm": 1,
    "holes": {"count": 24, "first_radius_mm": 90, "last_radius_mm": 67}
  }
}
KIT

expect_exit 0 "$PROGRAM" template kit.json -o disc.svg
expect_text disc.svg 'Drill 24 picture holes'

expect_exit 2 "$PROGRAM" template missing
expect_text err 'no such file or folder'

expect_exit 0 "$PROGRAM" --help
expect_text out usage
