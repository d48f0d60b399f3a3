#!/bin/sh
# Tests the output and exit codes of the built program, $PROGRAM. It runs in an empty folder.
set -eu

# Runs a command, saves what it prints in the files out and err, and checks its exit code.
expect_exit() {
  expected_code=$1
  shift
  code=0
  "$@" > out 2> err || code=$?
  if [ "$code" != "$expected_code" ]; then
    echo "$*: expected exit code $expected_code, but got $code: $(cat err)"
    exit 1
  fi
}

expect_text() {
  grep -qF -- "$2" "$1" || { echo "expected '$2' in $1, but got: $(cat "$1")"; exit 1; }
}

printf '\036\371' > average
expect_exit 0 "$PROGRAM" run --file average -x 200 -y 100
expect_text out 'Answer: 150'

expect_exit 1 "$PROGRAM" run 11bf
expect_text err 'cut off'

expect_exit 2 "$PROGRAM" run --file missing
expect_text err 'no such file or folder'

expect_exit 0 "$PROGRAM" --help
expect_text out '-a, --asm FILE'
expect_text out 'A line may begin with one label'
expect_text out 'source [HEX]'
expect_text out 'smug beat a48dfaa28dfaa18d61 -i 1 --from a28dfaf38d3bf461'

expect_exit 0 "$PROGRAM" beat --help
expect_text out '--from HEX'

to_full_disk() { "$PROGRAM" "$@" > /dev/full; }

expect_exit 3 to_full_disk run 2ef9
expect_text err 'smug: output was lost'
mv err lost

# Each form of help is written with 0, or else lost just as a reply is.
for command in '' beat run source; do
  for form in "$command --help" "$command -h" "help $command"; do
    expect_exit 0 "$PROGRAM" $form
    expect_text out "usage: smug $command"
    cmp err /dev/null
    expect_exit 3 to_full_disk $form
    cmp err lost
  done
done
