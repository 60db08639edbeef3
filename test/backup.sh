#!/bin/sh
# Tests `$PROGRAM pack --backup` on real links, devices and folders.
set -eu
. "$(dirname "$0")/helpers.sh"

# Takes the exit code to expect, and then more arguments for packing team.kick with a backup.
pack() {
  wanted=$1
  shift
  expect_exit "$wanted" timeout 60 "$PROGRAM" pack ../team.kick "$@" --backup
}

# Starts a scene in which the named file holds the previous entry.
begin() {
  new_scene "$1"
  cp ../previous "$2"
}

expect_refusal() {
  pack 2 e.kpk
  pack 2 e.kpk --force
  expect_text err "$1"
  cmp e.kpk ../previous
}

echo 'let a = 1;' > team.kick
"$PROGRAM" pack team.kick previous 2> err
echo 'let b = 2;' > team.kick
"$PROGRAM" pack team.kick new 2> err
mkdir elsewhere

begin outside_the_working_folder ../elsewhere/e.kpk
pack 0 "$PWD/../elsewhere/e.kpk"
cmp ../elsewhere/e.bak ../previous

latin=$(printf 'caf\351')
begin not_utf8 "$latin.kpk"
pack 0 "$latin.kpk"
cmp "$latin.bak" ../previous

begin private e.kpk
chmod 600 e.kpk
pack 0 e.kpk
ls -l e.bak | grep -q '^-rw-------'

# The backup is named after the link, and holds the bytes that it led to.
begin archive_is_a_link ../elsewhere/real.kpk
ln -s ../elsewhere/real.kpk e.kpk
pack 0 e.kpk
test -L e.kpk
test ! -L e.bak
test ! -e ../elsewhere/real.bak
cmp e.bak ../previous
cmp ../elsewhere/real.kpk ../new

begin backup_is_a_link e.kpk
ln -s ../elsewhere/kept e.bak
pack 0 e.kpk
cmp ../elsewhere/kept ../previous

begin hard_link e.kpk
ln e.kpk e.bak
pack 0 e.kpk
cmp e.bak ../previous
cmp e.kpk ../new

# None of these would hold the old entry afterwards.
begin backup_leads_to_archive e.kpk
ln -s e.kpk e.bak
expect_refusal 'e.bak is the same file as the archive'

begin archive_leads_to_backup e.bak
ln -s e.bak e.kpk
expect_refusal 'e.bak is the same file as the archive'

begin backup_leads_to_device e.kpk
ln -s /dev/null e.bak
expect_refusal "e.bak isn't an ordinary file"

begin backup_is_a_pipe e.kpk
mkfifo e.bak
expect_refusal "e.bak isn't an ordinary file"

for target in /dev/stderr e.bak missing/file; do
  begin "backup_leads_to_$(basename $target)" e.kpk
  ln -s $target e.bak
  expect_refusal e.bak
done

begin backup_leads_to_source e.kpk
ln -s ../team.kick e.bak
expect_refusal 'e.bak would replace the input'
test "$(cat ../team.kick)" = 'let b = 2;'

# A device has no backup, and nor has a standard stream that has been sent to a file.
begin device e.bak
ln -s /dev/null e.kpk
pack 0 e.kpk
pack 0 /dev/null
cmp e.bak ../previous

begin stream log
pack 0 /dev/fd/1 >> log
cat ../previous ../new | cmp - log

# Two runs at once reach one file, and one of them goes through a link in another folder.
echo 'let c = 3;' > ../other.kick
"$PROGRAM" pack ../other.kick ../other 2> err
all_three=$(cksum ../previous ../new ../other | cut -d ' ' -f 1 | sort)
for try in $(seq 40); do
  begin "at_once_$try" e.kpk
  mkdir sub
  ln -s ../e.kpk sub/e.kpk
  timeout 60 "$PROGRAM" pack ../other.kick sub/e.kpk --backup 2> sub/err &
  pack 0 e.kpk
  wait $!
  test "$(cksum e.kpk e.bak sub/e.bak | cut -d ' ' -f 1 | sort)" = "$all_three"
done

# There's room for the backup, but not for the new entry.
begin no_room e.kpk
cp ../new e.bak
"$PROGRAM" generate --size 20000 > ../larger.kick
expect_exit 2 sh -c 'trap "" XFSZ; ulimit -f 1; exec "$PROGRAM" pack ../larger.kick e.kpk --backup'
cmp e.kpk ../previous
cmp e.bak ../new
test "$(ls -A | wc -l)" -eq 3

# What's kept isn't a source, so --max-source doesn't bound it.
begin large e.kpk
head -c 30000000 /dev/zero >> e.kpk
sum=$(cksum < e.kpk)
pack 0 e.kpk
test "$(cksum < e.bak)" = "$sum"
