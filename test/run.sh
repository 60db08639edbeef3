#!/bin/sh
# Tests the output and exit codes of the built program, $PROGRAM.
set -eu
. "$(dirname "$0")/helpers.sh"

# A comment may hold any bytes, and lines may end either way.
printf '// caf\351 \000\r\non tick() {\n\tkick(ball);\n}' > team.kick
expect_exit 0 "$PROGRAM" pack team.kick entry
expect_exit 0 "$PROGRAM" unpack entry > out
cmp team.kick out

head -c 12 entry > cut
expect_exit 1 "$PROGRAM" unpack cut restored
expect_text err 'truncated'
test ! -e restored

# A pipe that fails gives `pack` an empty source.
cp entry kept
"$PROGRAM" unpack cut 2> /dev/null | expect_exit 2 "$PROGRAM" pack /dev/stdin entry --limit 512
expect_text err 'the source is empty'
cmp entry kept
: | expect_exit 0 "$PROGRAM" pack /dev/stdin /dev/null
"$PROGRAM" pack /dev/null /dev/stdout >> kept 2> err

printf 'on tick() {\n  kick(ball)\n}\n' > bad.kick
expect_exit 1 "$PROGRAM" pack bad.kick entry
expect_text err 'bad.kick:3:1: expected `;`'

ln -s team.kick link
expect_exit 2 "$PROGRAM" pack team.kick link
expect_text err 'would replace the input'

# A link is judged by the file that it leads to.
echo 'let a = 1;' > other.kick
ln -s other.kick other_link
for command in 'pack team.kick' 'unpack entry'; do
  expect_exit 2 "$PROGRAM" $command other_link
  expect_text err other_link
  expect_text err --force
  test "$(cat other.kick)" = 'let a = 1;'
done

# Devices and pipes aren't checked, and nor is a standard stream that has been sent to a file.
expect_exit 0 "$PROGRAM" pack team.kick /dev/null
mkfifo pipe
expect_exit 2 timeout 20 "$PROGRAM" pack team.kick pipe
timeout 20 cat pipe > piped &
expect_exit 0 timeout 20 "$PROGRAM" unpack entry pipe
wait $!
cmp piped team.kick

cat team.kick | "$PROGRAM" pack /dev/stdin /dev/stdout 2> err | cmp - entry

echo 'earlier' > log
"$PROGRAM" pack team.kick /dev/stdout >> log 2> err
"$PROGRAM" pack team.kick /dev/fd/1 >> log 2> err
"$PROGRAM" unpack entry /dev/stdout >> log
"$PROGRAM" unpack entry /dev/stderr 2>> log
"$PROGRAM" unpack entry /dev/fd/2 2>> log
echo 'earlier' | cat - entry entry team.kick team.kick team.kick | cmp - log

# Any other descriptor's file would be replaced, so it's checked.
expect_exit 2 "$PROGRAM" pack team.kick /dev/fd/3 3>> other.kick
test "$(cat other.kick)" = 'let a = 1;'
expect_exit 0 "$PROGRAM" unpack entry /dev/fd/3 3> fresh
cmp fresh team.kick

# A name is judged, and printed, as it was typed.
expect_exit 2 sh -c '"$PROGRAM" pack team.kick /dev/./stdout >> other.kick'
expect_text err "/dev/./stdout isn't an archive"

# A file that's saved while the command is at work is kept too. The pipe holds the command up.
for pair in 'pack team.kick' 'unpack entry'; do
  set -- $pair
  rm -f late
  timeout 20 sh -c "{ echo 'new work' > late; cat $2; } > pipe" &
  expect_exit 2 timeout 20 "$PROGRAM" "$1" pipe late
  wait $!
  test "$(cat late)" = 'new work'
done

# An earlier build packed 20,000,001 bytes into this small archive.
oversized=$archives/oversized.kpk
expect_exit 1 "$PROGRAM" report "$oversized"
expect_exit 1 "$PROGRAM" unpack "$oversized" huge.kick
test ! -e huge.kick
expect_text err 'larger than 20,000,000 bytes; raise --max-source'

# With the bound raised, it opens, and packs to the same bytes.
expect_exit 0 "$PROGRAM" unpack "$oversized" huge.kick --max-source 20000001
test "$(cksum < huge.kick)" = '3876972025 20000001'
expect_exit 1 "$PROGRAM" pack huge.kick huge.kpk
expect_exit 0 "$PROGRAM" pack huge.kick huge.kpk --max-source 20000001
cmp huge.kpk "$oversized"

# A source of exactly the default is accepted.
head -c 20000000 huge.kick > largest.kick
expect_exit 0 "$PROGRAM" pack largest.kick largest.kpk
expect_exit 0 "$PROGRAM" unpack largest.kpk > out
cmp largest.kick out

# A source is read only as far as the bound, so even one with no end is refused.
for command in 'pack /dev/stdin endless' 'report /dev/stdin' 'costs /dev/stdin'; do
  yes | expect_exit 1 timeout 20 "$PROGRAM" $command
  expect_text err '/dev/stdin: the source is larger than'
done

# `report` loses nothing of a pipe by looking at its first byte.
"$PROGRAM" report entry > expected
for file in team.kick entry; do
  cat $file | "$PROGRAM" report /dev/stdin | cmp - expected
done

# Output that can't be written is trouble with a file, whatever the command would have said.
if [ -w /dev/full ]; then
  for command in 'report entry --limit 1024' 'report entry --limit 1' 'unpack entry' generate \
      'costs team.kick --limit 1'; do
    expect_exit 2 sh -c "\"\$PROGRAM\" $command > /dev/full"
    expect_text err 'the disk is full'
  done
fi

expect_exit 0 "$PROGRAM" --help > out
expect_text out usage
