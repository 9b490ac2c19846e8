#!/bin/sh
# Tests the output and exit codes of the built program, $PROGRAM. It runs in an empty folder.
set -eu
examples=$(dirname "$0")/../examples

# Runs a command, saves what it prints in the files out and err, and checks its exit code.
expect_exit() {
  expected_code=$1
  shift
  code=0
  "$@" > out 2> err || code=$?
  if [ "$code" != "$expected_code" ]; then
    echo "$*: expected exit code $expected_code, but got $code: $(cat err)"
    exit 1
  fi
}

expect_text() {
  grep -qF -- "$2" "$1" || { echo "expected '$2' in $1, but got: $(cat "$1")"; exit 1; }
}

for job in "$examples"/*.json; do
  expect_exit 0 "$PROGRAM" "$job"
  diff "${job%.json}.txt" out
done

echo '{' > broken.json
expect_exit 1 "$PROGRAM" broken.json

expect_exit 2 "$PROGRAM" missing
expect_text err 'no such file or folder'

expect_exit 0 "$PROGRAM" --help
expect_text out usage

expect_exit 2 "$PROGRAM" --no-such-option

# A closed pipe ends the command by SIGPIPE. This pipe's only reader is closed before it starts.
mkfifo pipe
expect_exit 141 sh -c 'exec 3<> pipe 4> pipe 3<&-; "$0" "$1" >&4' "$PROGRAM" "$examples/extension.json"

if [ -w /dev/full ]; then
  expect_exit 3 sh -c '"$0" "$1" > /dev/full' "$PROGRAM" "$examples/extension.json"
  expect_text err 'the output is incomplete'

  for flag in --help -h; do
    expect_exit 3 sh -c '"$0" "$1" > /dev/full' "$PROGRAM" "$flag"
    expect_text err 'the output is incomplete'
  done

  # Whatever the command line is, losing its output ends with 3. One that prints nothing keeps its
  # code. An empty word stands for no argument.
  cp "$examples/extension.json" job.json
  for first in '' job.json broken.json missing --help -h --version --; do
    for second in '' job.json --help -h; do
      usual_code=0
      "$PROGRAM" $first $second < job.json > usual 2> err || usual_code=$?
      if [ -s usual ]; then
        expect_exit 3 sh -c '"$0" "$@" < job.json > /dev/full' "$PROGRAM" $first $second
        expect_text err 'the output is incomplete'
      else
        expect_exit "$usual_code" sh -c '"$0" "$@" < job.json > /dev/full' "$PROGRAM" $first $second
      fi
    done
  done
fi
