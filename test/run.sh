#!/bin/sh
# Tests the output and exit codes of the built program, $PROGRAM. It runs in an empty folder.
set -eu

# Runs a command, saves what it prints in the files out and err, and checks its exit code.
expect_exit() {
  expected_code=$1
  shift
  code=0
  "$@" > out 2> err || code=$?
  if [ "$code" != "$expected_code" ]; then
    echo "$*: expected exit code $expected_code, but got $code: $(cat err)"
    exit 1
  fi
}

expect_text() {
  grep -qF -- "$2" "$1" || { echo "expected '$2' in $1, but got: $(cat "$1")"; exit 1; }
}

echo 'C4 D4 E4 F4 | G4 F4 E4 D4' > tune
expect_exit 0 "$PROGRAM" tune
expect_text out 'Best: a new group every'
[ "$(head -c 4 round.wav)" = RIFF ]

# The tune's file is safe under another name, and when it comes through standard input.
cp tune original
ln -s tune link
ln tune hard_link
expect_exit 2 "$PROGRAM" tune -o link
expect_text err 'would overwrite the tune'
expect_exit 2 "$PROGRAM" tune -o hard_link
expect_exit 2 "$PROGRAM" - -o tune < tune
expect_text err 'would overwrite the tune'
cmp tune original

# A pipe doesn't say where its tune came from, whether it's standard input or has a name.
cat tune | expect_exit 2 "$PROGRAM" - -o tune
expect_text err 'may be a tune'
cat tune | expect_exit 2 "$PROGRAM" - -o link
mkfifo pipe
timeout 60 sh -c 'cat tune > pipe' &
expect_exit 2 "$PROGRAM" pipe -o tune
wait
expect_text err 'may be a tune'
cmp tune original

# Here the tune's file only appears after the program has started.
{ sleep 1; tee late < tune; } | expect_exit 2 "$PROGRAM" - -o late
cmp late original

expect_exit 0 "$PROGRAM" - -o redirected.wav < tune
cmp round.wav redirected.wav
cat tune | expect_exit 0 "$PROGRAM" - -o redirected.wav
cat tune | expect_exit 0 "$PROGRAM" - -o /dev/null

# --save-tune doesn't overwrite the tune either, by any name or however it's read.
for name in tune link hard_link; do
  expect_exit 2 "$PROGRAM" tune -t $name
  expect_text err '--save-tune needs a new name'
  expect_exit 2 "$PROGRAM" - -t $name < tune
  cat tune | expect_exit 2 "$PROGRAM" - -t $name
done
cmp tune original

# Nor the WAV, even by a link that leads nowhere until the WAV is saved.
ln -s fresh.wav link_to_wav
expect_exit 2 "$PROGRAM" tune -o fresh.wav -t link_to_wav
expect_text err '--save-tune needs a new name'
[ ! -e fresh.wav ]

# A link takes its name, whether it leads to a file or nowhere.
printf 'RIFF0000WAVEfmt my own recording' > me.wav
cp me.wav my_recording
: > empty
for target in me.wav empty gone no/folder tune/inside taken; do
  ln -s $target taken
  expect_exit 2 "$PROGRAM" tune -t taken
  expect_text err '--save-tune needs a new name'
  [ "$(readlink taken)" = $target ]
  rm taken
done
cmp me.wav my_recording
[ ! -s empty ]
[ ! -e gone ]

# A file that holds this very tune already is left alone.
expect_exit 0 "$PROGRAM" tune -t saved
ln saved same_saved
expect_exit 0 "$PROGRAM" tune --save-tune saved
[ saved -ef same_saved ]
ln -s saved link_to_saved
expect_exit 0 "$PROGRAM" tune -t link_to_saved

# Devices take the text, even if the shell has sent one to a file. Folders and named pipes can't.
expect_exit 0 "$PROGRAM" tune -t /dev/null
expect_exit 0 "$PROGRAM" tune -t /dev/stderr
cmp err saved
expect_exit 0 "$PROGRAM" tune -t /dev/fd/3 3> third
cmp third saved
expect_exit 2 "$PROGRAM" tune -t /dev/fd/3 3>> me.wav
cmp me.wav my_recording
mkdir folder
expect_exit 3 "$PROGRAM" tune -t folder
expect_exit 3 "$PROGRAM" tune -t pipe
expect_exit 3 "$PROGRAM" tune -t nowhere/saved
[ ! -s out ]

# Twice through, this tune just fits in a WAV, but not with 100 beats before the second group.
printf 'tempo: 10\nC4 r:999 r:1000' | expect_exit 1 "$PROGRAM" - -g 2 -s 100 -o long.wav
expect_text err 'too long for a WAV'
[ ! -e long.wav ]

# Written out in full, this small file would be ten billion notes.
{ echo '[a'; yes C4:1/24 | head -n 100000; echo ']'; yes =a | head -n 100000; } > copies
expect_exit 1 "$PROGRAM" copies -o long.wav
expect_text err 'too long for a WAV'
[ ! -e long.wav ]

expect_exit 2 "$PROGRAM" missing
expect_text err 'no such file or folder'

expect_exit 0 "$PROGRAM" --help
expect_text out usage
expect_text out '-t, --save-tune FILE'
