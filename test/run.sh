#!/bin/sh
# Tests the output and exit codes of the built program, $PROGRAM. It runs in an empty folder.
set -eu

# Runs a command, saves what it prints in the files out and err, and checks its exit code.
expect_exit() {
  expected_code=$1
  shift
  code=0
  "$@" > out 2> err || code=$?
  if [ "$code" != "$expected_code" ]; then
    echo "$*: expected exit code $expected_code, but got $code: $(cat err)"
    exit 1
  fi
}

expect_text() {
  grep -qF -- "$2" "$1" || { echo "expected '$2' in $1, but got: $(cat "$1")"; exit 1; }
}

printf 'error = target - output\noutput = K/s * error\n' > in
expect_exit 0 "$PROGRAM" in --text
expect_text out 'output/target = K/(s + K)'

expect_exit 2 "$PROGRAM" missing
expect_text err 'no such file or folder'

expect_exit 0 "$PROGRAM" --help
expect_text out usage

# However the equations arrive, and whatever the output calls their file, they aren't overwritten.
# A copy of them is another file, so it can be.
as_operand() { "$PROGRAM" "$1" -o "$2"; }
as_stdin() { "$PROGRAM" -o "$2" < "$1"; }
as_device() { "$PROGRAM" /dev/stdin -o "$2" < "$1"; }

cp in original
ln in hard
ln -s in soft
for way in as_operand as_device as_stdin; do
  for source in in hard soft; do
    for target in in ./in "$PWD/in" hard soft; do
      expect_exit 2 $way $source "$target"
      expect_text err 'the handout would overwrite the equations'
      cmp in original
    done

    cp in copy
    expect_exit 0 $way $source copy
    expect_text copy 'output/target = K/(s + K)'
  done
done

# An output that can't be written is reported as that, and not as equations that can't be read.
ln -s circle circle
mkdir folder
for way in as_operand as_stdin; do
  for target in folder missing/out in/out circle circle/out "$(printf '%0300d' 0)"; do
    expect_exit 3 $way in "$target"
    expect_text err "the handout wasn't written"
  done
done
