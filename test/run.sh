#!/bin/sh
# Tests the output and exit codes of the built program, $PROGRAM. It runs in an empty folder.
set -eu

# Runs a command, saves what it prints in the files out and err, and checks its exit code.
expect_exit() {
  expected_code=$1
  shift
  code=0
  "$@" > out 2> err || code=$?
  if [ "$code" != "$expected_code" ]; then
    echo "$*: expected exit code $expected_code, but got $code: $(cat err)"
    exit 1
  fi
}

expect_text() {
  grep -qF -- "$2" "$1" || { echo "expected '$2' in $1, but got: $(cat "$1")"; exit 1; }
}

cat > project <<'END'
fps 25
length 4
beats 1 2 3
take a
  at 0 rating 10 framing wide subject 50 50
take b
  at 0 rating 9 framing medium subject 50 50
unusable a 2.5 end
END
expect_exit 0 "$PROGRAM" project
expect_text out '2 shots, 100 frames, cost 70'

echo 'pin a 3 4' | cat project - > clash
expect_exit 1 "$PROGRAM" clash
expect_text err 'line 9: pin a 3 4'
test ! -s out

# A warning about a lead follows the list, and is left out if the list couldn't be written.
echo 'pin a 0 2' | cat project - > held
expect_exit 0 sh -c '"$PROGRAM" --edl --lead 2 held 2>&1'
tail -n 1 out > last
expect_text last 'roughcut: warning: the cut into shot 2 got 0f of its 2f lead'

if [ -w /dev/full ]; then
  expect_exit 3 sh -c '"$PROGRAM" --edl --lead 2 held > /dev/full'
  test "$(wc -l < err)" -eq 1
  expect_exit 0 sh -c '"$PROGRAM" --edl --lead 2 held 2> /dev/full'

  expect_exit 3 sh -c '"$PROGRAM" project > /dev/full'
  expect_text err 'the edit list is incomplete'
fi

expect_exit 2 "$PROGRAM" missing
expect_text err 'no such file or folder'

expect_exit 0 "$PROGRAM" --help
expect_text out usage
expect_text out '--lead N'
