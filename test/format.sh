#!/bin/sh
# Checks that $PROGRAM opens archives that an earlier build wrote, and would write them the same way.
# It runs in an empty folder.
#
# If this fails, the models have changed, and archives that people already have would be refused.
# Don't just pack these again: undo the change, or raise the version in src/container.stet.
set -eu

archives=$(dirname "$0")/archives

# Takes an archive's name, and what `cksum` prints for its source.
check() {
  "$PROGRAM" unpack "$archives/$1.kpk" "$1"
  test "$(cksum < "$1")" = "$2" || { echo "$1.kpk unpacks to something else"; exit 1; }
  "$PROGRAM" pack "$1" "$1.kpk" 2> "$1.report"
  cmp "$1.kpk" "$archives/$1.kpk"
}

# This has every production, byte and kind of gap, shadowed names, deep nesting and long repeats.
check oddities '1141169240 9723'

# The number of counters depends on the source's size, so there's a team for each larger table. They
# were generated, in several styles.
check team_20k '2328890004 20132'
check team_40k '1626685278 40923'
check team_70k '719866910 70315'
check team_140k '573531497 140057'
