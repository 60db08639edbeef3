#!/bin/sh
# Tests $PROGRAM on sources at the default --max-source, and past it.
set -eu
. "$(dirname "$0")/helpers.sh"

# An earlier build packed 20,000,001 bytes into this small archive.
oversized=$archives/oversized.kpk

new_scene oversized_archive
expect_exit 1 "$PROGRAM" report "$oversized"
expect_exit 1 "$PROGRAM" unpack "$oversized" huge.kick
test ! -e huge.kick
expect_text err 'larger than 20,000,000 bytes; raise --max-source'

# With the bound raised, it opens, and packs to the same bytes.
new_scene either_side_of_the_default
expect_exit 0 "$PROGRAM" unpack "$oversized" huge.kick --max-source 20000001
test "$(cksum < huge.kick)" = '3876972025 20000001'
expect_exit 1 "$PROGRAM" pack huge.kick huge.kpk
expect_exit 0 "$PROGRAM" pack huge.kick huge.kpk --max-source 20000001
cmp huge.kpk "$oversized"

# With one byte less, it needs no option.
head -c 20000000 huge.kick > largest.kick
expect_exit 0 "$PROGRAM" pack largest.kick largest.kpk
expect_exit 0 "$PROGRAM" unpack largest.kpk > out
cmp largest.kick out

# A source is read only as far as the bound, so even one with no end is refused.
new_scene endless_source
for command in 'pack /dev/stdin endless' 'report /dev/stdin' 'costs /dev/stdin'; do
  yes | expect_exit 1 timeout 20 "$PROGRAM" $command
  expect_text err '/dev/stdin: the source is larger than'
done
