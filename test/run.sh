#!/bin/sh
# Tests the output and exit codes of the built program, $PROGRAM. It runs in an empty folder.
set -eu

# Runs a command, saves what it prints in the files out and err, and checks its exit code.
expect_exit() {
  expected_code=$1
  shift
  code=0
  "$@" > out 2> err || code=$?
  if [ "$code" != "$expected_code" ]; then
    echo "$*: expected exit code $expected_code, but got $code: $(cat err)"
    exit 1
  fi
}

expect_text() {
  grep -qF -- "$2" "$1" || { echo "expected '$2' in $1, but got: $(cat "$1")"; exit 1; }
}

echo 'C4 D4 E4 F4 | G4 F4 E4 D4' > tune
expect_exit 0 "$PROGRAM" tune
expect_text out 'Best: a new group every'
[ "$(head -c 4 round.wav)" = RIFF ]

# The tune's file is safe under another name, and when it comes through standard input.
cp tune original
ln -s tune link
ln tune hard_link
expect_exit 2 "$PROGRAM" tune -o link
expect_text err 'would overwrite the tune'
expect_exit 2 "$PROGRAM" tune -o hard_link
expect_exit 2 "$PROGRAM" - -o tune < tune
expect_text err 'would overwrite the tune'
cmp tune original

# A pipe doesn't say where its tune came from, whether it's standard input or has a name.
cat tune | expect_exit 2 "$PROGRAM" - -o tune
expect_text err 'may be a tune'
cat tune | expect_exit 2 "$PROGRAM" - -o link
mkfifo pipe
timeout 60 sh -c 'cat tune > pipe' &
expect_exit 2 "$PROGRAM" pipe -o tune
wait
expect_text err 'may be a tune'
cmp tune original

# Here the tune's file only appears after the program has started.
{ sleep 1; tee late < tune; } | expect_exit 2 "$PROGRAM" - -o late
cmp late original

expect_exit 0 "$PROGRAM" - -o redirected.wav < tune
cmp round.wav redirected.wav
cat tune | expect_exit 0 "$PROGRAM" - -o redirected.wav
cat tune | expect_exit 0 "$PROGRAM" - -o /dev/null

# Twice through, this tune just fits in a WAV, but not with 100 beats before the second group.
printf 'tempo: 10\nC4 r:999 r:1000' | expect_exit 1 "$PROGRAM" - -g 2 -s 100 -o long.wav
expect_text err 'too long for a WAV'
[ ! -e long.wav ]

# Written out in full, this small file would be ten billion notes.
{ echo '[a'; yes C4:1/24 | head -n 100000; echo ']'; yes =a | head -n 100000; } > copies
expect_exit 1 "$PROGRAM" copies -o long.wav
expect_text err 'too long for a WAV'
[ ! -e long.wav ]

expect_exit 2 "$PROGRAM" missing
expect_text err 'no such file or folder'

expect_exit 0 "$PROGRAM" --help
expect_text out usage
