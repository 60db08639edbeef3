#!/bin/sh
# Checks what `$PROGRAM costs` says against `pack`, on large sources.
set -eu
. "$(dirname "$0")/helpers.sh"

# A generated team's largest items have their lines to themselves, so sed can cut them. The time
# limits are loose enough for a slow, busy machine. They're there to catch work for each item.
"$PROGRAM" generate --size 300000 > team
timeout 60 "$PROGRAM" costs team --top 3 | tr -d , > listing
now=$(packed_size team)
grep -qx "Now: $now bytes." listing
sed -n 's/^team:\([0-9]*\)-\([0-9]*\): saves \([0-9]*\): .*/\1,\2d \3/p' listing > cuts
test "$(wc -l < cuts)" -eq 3
while read -r lines saving; do
  sed "$lines" team > rest
  test "$(packed_size rest)" -eq "$((now - saving))"
done < cuts

cut -d ' ' -f 1 cuts > all.sed
sed -f all.sed team > rest
grep -q "(3 of [0-9]*): $(packed_size rest) bytes.$" listing

expect_items() {
  timeout 60 "$PROGRAM" costs "$1" --top 1 --only "$2" > listing
  expect_text listing "(1 of $3)"
}

repeated 200000 '/**/' > one_line
expect_items one_line comments 200,000

repeated 200000 '//\n' > one_run
expect_items one_run comments 1

# Each `b` is used by the next, so only the innermost is unused.
{ echo 'let b = 1;'; repeated 100000 'player a { let b = b;'; repeated 100000 '}'; } > deep
expect_items deep declarations 200,001
expect_items deep unused 1

# A file's name is printed as it was typed, and nothing is written.
mkdir alone
name=$(printf 'alone/caf\351 1.kick')
echo 'team "a";' > "$name"
"$PROGRAM" costs "$name" | LC_ALL=C grep -qF "$name:1-1: saves "
test "$(ls -A alone | wc -l)" -eq 1
