#!/bin/sh
# Tests the output and exit codes of the built program, $PROGRAM. It runs in an empty folder.
set -eu

# Runs a command, saves what it prints in the files out and err, and checks its exit code.
expect_exit() {
  expected_code=$1
  shift
  code=0
  "$@" > out 2> err || code=$?
  if [ "$code" != "$expected_code" ]; then
    echo "$*: expected exit code $expected_code, but got $code: $(cat err)"
    exit 1
  fi
}

expect_text() {
  grep -qF -- "$2" "$1" || { echo "expected '$2' in $1, but got: $(cat "$1")"; exit 1; }
}

# A comment may hold any bytes, and lines may end either way.
printf '// caf\351 \000\r\non tick() {\n\tkick(ball);\n}' > team.kick
expect_exit 0 "$PROGRAM" pack team.kick entry
expect_exit 0 "$PROGRAM" unpack entry
cmp team.kick out

head -c 12 entry > cut
expect_exit 1 "$PROGRAM" unpack cut restored
expect_text err 'truncated'
test ! -e restored

printf 'on tick() {\n  kick(ball)\n}\n' > bad.kick
expect_exit 1 "$PROGRAM" pack bad.kick entry
expect_text err 'bad.kick:3:1: expected `;`'

ln -s team.kick link
expect_exit 2 "$PROGRAM" pack team.kick link
expect_text err 'would replace the input'

# Output that can't be written is trouble with a file, whatever the command would have said.
if [ -w /dev/full ]; then
  for command in 'report entry --limit 1024' 'report entry --limit 1' 'unpack entry' generate; do
    expect_exit 2 sh -c "\"\$PROGRAM\" $command > /dev/full"
    expect_text err 'the disk is full'
  done
fi

expect_exit 0 "$PROGRAM" --help
expect_text out usage
