#!/bin/sh
# Tests the output and exit codes of the built program, $PROGRAM. It runs in an empty folder.
set -eu

# Runs a command, saves what it prints in the files out and err, and checks its exit code.
expect_exit() {
  expected_code=$1
  shift
  code=0
  "$@" > out 2> err || code=$?
  if [ "$code" != "$expected_code" ]; then
    echo "$*: expected exit code $expected_code, but got $code: $(cat err)"
    exit 1
  fi
}

expect_text() {
  grep -qF -- "$2" "$1" || { echo "expected '$2' in $1, but got: $(cat "$1")"; exit 1; }
}

printf '1 m1 0 100 A G\n' > north.bim
printf 'hill ram 0 0 1 -9\nhill ewe 0 0 2 -9\n' > north.fam
printf '\154\033\001\004' > north.bed
printf 'marker\thill:ram\thill:ewe\nm1:A\t2\t-\n' > expected
expect_exit 0 "$PROGRAM" show north.bed
diff expected out

# A pipe can't be read out of order, or twice.
cp north.bim piped.bim
cp north.fam piped.fam
mkfifo piped.bed
for command in merge transpose; do
  timeout 60 sh -c 'cat north.bed > piped.bed' &
  expect_exit 0 "$PROGRAM" $command piped.bed --out "piped-$command"
  wait
  expect_exit 0 "$PROGRAM" $command north.bed --out "north-$command"
  diff -r "north-$command" "piped-$command"
done

expect_exit 2 "$PROGRAM" show missing.bed
expect_text err 'no such file or folder'

expect_exit 0 "$PROGRAM" --help
expect_text out usage
