#!/bin/sh
# Tests the output and exit codes of the built program, $PROGRAM. It runs in an empty folder.
set -e
set -u

# Runs a command, saves what it prints in the files out and err, and checks its exit code.
expect_exit() {
  expected_code=$1
  shift
  code=0
  "$@" > out 2> err || code=$?
  if [ "$code" != "$expected_code" ]; then
    echo "$*: expected exit code $expected_code, but got $code: $(cat err)"
    exit 1
  fi
}

expect_text() {
  grep -qF -- "$2" "$1" || { echo "expected '$2' in $1, but got: $(cat "$1")"; exit 1; }
}

mkdir ship
printf 'v 0 0 0\nv 6 0 0\nv 0 1 0\nv 0 0 1\nf 1 3 2\nf 1 2 4\nf 1 4 3\n' > ship/hull.obj
cat > ship/ship.json <<'END'
{ "forward": [1, 0, 0],
  "parts": [{"name": "hull", "mesh": "hull.obj", "density": 500}],
  "engines": [{"name": "main", "at": [0, 0.25, 0.25], "thrust": 1000}] }
END
expect_exit 1 "$PROGRAM" ship
expect_text out '"hull" has 3 open edges'

echo 'f 2 3 4' >> ship/hull.obj
expect_exit 0 "$PROGRAM" ship
expect_text out 'Balance point   (1.5, 0.25, 0.25) m'

# A link can't lead out of the ship's folder.
mv ship/hull.obj outside.obj
ln -s ../outside.obj ship/hull.obj
expect_exit 2 "$PROGRAM" ship

expect_exit 2 "$PROGRAM" missing
expect_text err 'no such file or folder'

expect_exit 0 "$PROGRAM" --help
expect_text out usage
