#!/bin/sh
# Checks that $PROGRAM opens archives that an earlier build wrote in version 1 of the format, and that
# it writes the latest version just as earlier builds did.
#
# If this fails, the models have changed, and archives that people already have would be refused.
# Don't just change the sums: undo the change, or add a version to src/versions.stet.
set -eu
. "$(dirname "$0")/helpers.sh"

# Takes an archive's name, and what `cksum` prints for its source and for that source packed again.
check() {
  "$PROGRAM" unpack "$archives/$1.kpk" "$1"
  test "$(cksum < "$1")" = "$2" || fail "$1.kpk unpacks to something else"
  "$PROGRAM" pack "$1" "$1.kpk" 2> "$1.report"
  test "$(cksum < "$1.kpk")" = "$3" || fail "$1 packs to something else"
}

check harbour '1277326750 4471' '327378193 621'

# This has every production, byte and kind of gap, shadowed names, deep nesting and long repeats.
check oddities '1141169240 9723' '1219986127 1374'

# This takes the mixers' corrections to their limit, which is where the versions differ.
check counting '1684097016 22904' '3375194342 1077'

# The number of counters depends on the source's size, so there's a team for each larger table. They
# were generated, in several styles.
check team_20k '2328890004 20132' '2356098656 2382'
check team_40k '1626685278 40923' '646953163 3634'
check team_70k '719866910 70315' '1041030284 6754'
check team_140k '573531497 140057' '29771741 10477'
