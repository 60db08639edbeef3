#!/bin/sh
# Tests the output and exit codes of $PROGRAM on real links, devices, pipes and streams.
set -eu
. "$(dirname "$0")/helpers.sh"

# Starts a scene with a source, team.kick, and its archive, entry. A comment may hold any bytes, and
# lines may end either way.
begin() {
  new_scene "$1"
  printf '// caf\351 \000\r\non tick() {\n\tkick(ball);\n}' > team.kick
  expect_exit 0 "$PROGRAM" pack team.kick entry
}

begin round_trip
expect_exit 0 "$PROGRAM" unpack entry > out
cmp team.kick out

new_scene help
expect_exit 0 "$PROGRAM" --help > out
expect_text out usage

begin truncated_archive
head -c 12 entry > cut
expect_exit 1 "$PROGRAM" unpack cut restored
expect_text err 'truncated'
test ! -e restored

begin syntax_error
printf 'on tick() {\n  kick(ball)\n}\n' > bad.kick
expect_exit 1 "$PROGRAM" pack bad.kick entry
expect_text err 'bad.kick:3:1: expected `;`'

# A pipe that fails gives `pack` an empty source.
begin empty_source
cp entry kept
head -c 12 entry > cut
"$PROGRAM" unpack cut 2> /dev/null | expect_exit 2 "$PROGRAM" pack /dev/stdin entry --limit 512
expect_text err 'the source is empty'
cmp entry kept
: | expect_exit 0 "$PROGRAM" pack /dev/stdin /dev/null
expect_exit 0 "$PROGRAM" pack /dev/null /dev/stdout >> kept

begin link_to_input
ln -s team.kick link
expect_exit 2 "$PROGRAM" pack team.kick link
expect_text err 'would replace the input'

# A link is judged by the file that it leads to.
begin link_to_other_source
echo 'let a = 1;' > other.kick
ln -s other.kick other_link
for command in 'pack team.kick' 'unpack entry'; do
  expect_exit 2 "$PROGRAM" $command other_link
  expect_text err other_link
  expect_text err --force
  test "$(cat other.kick)" = 'let a = 1;'
done

# Devices and pipes aren't checked.
begin devices_and_pipes
expect_exit 0 "$PROGRAM" pack team.kick /dev/null
cat team.kick | "$PROGRAM" pack /dev/stdin /dev/stdout 2> err | cmp - entry
mkfifo pipe
expect_exit 2 timeout 20 "$PROGRAM" pack team.kick pipe
timeout 20 cat pipe > piped &
expect_exit 0 timeout 20 "$PROGRAM" unpack entry pipe
wait $!
cmp piped team.kick

# Nor is a standard stream that has been sent to a file.
begin standard_streams
echo 'earlier' > log
"$PROGRAM" pack team.kick /dev/stdout >> log 2> err
"$PROGRAM" pack team.kick /dev/fd/1 >> log 2> err
"$PROGRAM" unpack entry /dev/stdout >> log
"$PROGRAM" unpack entry /dev/stderr 2>> log
"$PROGRAM" unpack entry /dev/fd/2 2>> log
echo 'earlier' | cat - entry entry team.kick team.kick team.kick | cmp - log

# Any other descriptor's file would be replaced, so it's checked.
begin other_descriptors
echo 'let a = 1;' > other.kick
expect_exit 2 "$PROGRAM" pack team.kick /dev/fd/3 3>> other.kick
test "$(cat other.kick)" = 'let a = 1;'
expect_exit 0 "$PROGRAM" unpack entry /dev/fd/3 3> fresh
cmp fresh team.kick

# A name is judged, and printed, as it was typed.
begin name_as_typed
echo 'let a = 1;' > other.kick
expect_exit 2 "$PROGRAM" pack team.kick /dev/./stdout >> other.kick
expect_text err "/dev/./stdout isn't an archive"

# A file that's saved while the command is at work is kept too. The pipe holds the command up.
for pair in 'pack team.kick' 'unpack entry'; do
  set -- $pair
  begin "saved_during_$1"
  mkfifo pipe
  timeout 20 sh -c "{ echo 'new work' > late; cat $2; } > pipe" &
  expect_exit 2 timeout 20 "$PROGRAM" "$1" pipe late
  wait $!
  test "$(cat late)" = 'new work'
done

# `report` loses nothing of a pipe by looking at its first byte.
begin report_of_a_pipe
"$PROGRAM" report entry > expected
for file in team.kick entry; do
  cat $file | "$PROGRAM" report /dev/stdin | cmp - expected
done

# Output that can't be written is trouble with a file, whatever the command would have said.
if [ -w /dev/full ]; then
  begin full_output
  for command in 'report entry --limit 1024' 'report entry --limit 1' 'unpack entry' generate \
      'costs team.kick --limit 1'; do
    expect_exit 2 "$PROGRAM" $command > /dev/full
    expect_text err 'the disk is full'
  done
fi
