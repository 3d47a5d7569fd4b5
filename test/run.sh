#!/bin/sh
# Tests the output and exit codes of the built program, $PROGRAM. It runs in an empty folder.
set -eu

# Runs a command, saves what it prints in the files out and err, and checks its exit code.
expect_exit() {
  expected_code=$1
  shift
  code=0
  "$@" > out 2> err || code=$?
  if [ "$code" != "$expected_code" ]; then
    echo "$*: expected exit code $expected_code, but got $code: $(cat err)"
    exit 1
  fi
}

expect_text() {
  grep -qF -- "$2" "$1" || { echo "expected '$2' in $1, but got: $(cat "$1")"; exit 1; }
}

printf 'sample,workshop,Fe,Al,Cs\nk1,Bay,1,0,3\n' > zero.csv
expect_exit 1 "$PROGRAM" zero.csv
expect_text err 'line 2: Al is "0"'

expect_exit 2 "$PROGRAM" missing
expect_text err 'no such file or folder'

# However the readings come in, and whichever of its names --out has, their file is left alone.
printf 'sample,workshop,Fe,Al,Cs\na,Bay,3,1,1\nb,Bay,1,3,1\nc,Bay,1,1,3\n' > original.csv
cp original.csv in.csv
ln -s in.csv soft.csv
ln in.csv hard.csv

named() { "$PROGRAM" in.csv "$@"; }
redirected() { "$PROGRAM" "$@" < in.csv; }
piped() { cat in.csv | "$PROGRAM" "$@"; }
named_pipe() { cat in.csv | "$PROGRAM" /dev/stdin "$@"; }
filtered() { sed s/Bay/Cove/ in.csv | "$PROGRAM" "$@"; }

for route in named redirected piped named_pipe filtered; do
  for name in in.csv ./in.csv soft.csv hard.csv; do
    expect_exit 2 "$route" -o "$name"
    expect_text err 'would overwrite the readings'
    cmp "$name" original.csv
  done

  # So is any other file of readings.
  tr 3 4 < original.csv > other
  expect_exit 2 "$route" -o other
  tr 3 4 < original.csv | cmp - other

  # Any other file is replaced, even one of the same size, and a stream is written to.
  tr w v < original.csv > other
  expect_exit 0 "$route" -o other
  expect_text other '<svg'
  expect_exit 0 "$route" -o /dev/stdout
  cmp out other
done

mkfifo fifo
timeout 20 cat fifo > received &
expect_exit 0 timeout 20 "$PROGRAM" in.csv -o fifo
wait
expect_text received '<svg'

# The warning about strays is given even if the output's reader leaves early.
printf 'sample,workshop,Fe,Al,Cs\na,Bay,10,10,11\nb,Bay,10,11,10\nc,Bay,11,10,10\nd,Bay,99,1,9\n' > stray.csv
seq 20000 | sed 's/$/,,1,2,3/' >> stray.csv
"$PROGRAM" stray.csv --distances 2> err | head -n 2 > out
expect_text err '1 stray sherd still counts'

expect_exit 0 "$PROGRAM" --help
expect_text out usage
