#!/bin/sh
# Tests the files and exit codes of the built program, $PROGRAM. It runs in an empty folder.
set -eu

# Runs a command, saves what it prints in the files out and err, and checks its exit code.
expect_exit() {
  expected_code=$1
  shift
  code=0
  "$@" > out 2> err || code=$?
  if [ "$code" != "$expected_code" ]; then
    echo "$*: expected exit code $expected_code, but got $code: $(cat err)"
    exit 1
  fi
}

printf 'P5\n2 2\n255\nabcd' > scan.pgm
expect_exit 0 "$PROGRAM" scan.pgm new.pgm
cmp scan.pgm new.pgm

ln -s scan.pgm link.pgm
expect_exit 2 "$PROGRAM" scan.pgm link.pgm
grep -q 'overwrite the scan' err

expect_exit 2 "$PROGRAM" missing.pgm new.pgm
grep -q 'no such file or folder' err

expect_exit 0 "$PROGRAM" --help
grep -q usage out

# A pipe can't be read a piece at a time.
mkfifo pipe.pgm
cat scan.pgm > pipe.pgm &
expect_exit 0 "$PROGRAM" pipe.pgm piped.pgm
cmp scan.pgm piped.pgm

# A link at OUT is followed, an old file keeps its mode, and nothing else is left behind.
mkdir pages
echo old > pages/old.pgm
chmod 640 pages/old.pgm
ln -s old.pgm pages/link.pgm
expect_exit 0 "$PROGRAM" scan.pgm pages/link.pgm
test -L pages/link.pgm
cmp scan.pgm pages/old.pgm
expect_exit 0 "$PROGRAM" scan.pgm pages/old.pgm
ls -l pages/old.pgm | grep -q '^-rw-r-----'
test "$(ls -A pages | wc -l)" -eq 2

expect_exit 0 "$PROGRAM" scan.pgm /dev/null
expect_exit 3 "$PROGRAM" scan.pgm pages
