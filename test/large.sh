#!/bin/sh
# Runs $PROGRAM on megabytes of source, both ordinary and awkward.
set -eu
. "$(dirname "$0")/helpers.sh"

# The time limit is loose enough for a slow, busy machine. It's there to catch quadratic work.
round_trip() {
  timeout 60 "$PROGRAM" pack "$1" "$1.kpk" 2> "$1.report"
  timeout 30 "$PROGRAM" unpack "$1.kpk" | cmp - "$1"
}

"$PROGRAM" generate --size 3000000 > team
round_trip team
baseline=$(sed -n 's/^Coding by byte frequencies would take \(.*\) bytes.$/\1/p' team.report | tr -d ,)
test "$((6 * $(wc -c < team.kpk)))" -lt "$baseline"

# Some changes to the format show only at this size. See format.sh before you change the second sum.
test "$(cksum < team)" = '4221080760 3000160' || fail 'the generator has changed'
test "$(cksum < team.kpk)" = '586108807 210631' || fail 'the format has changed'

{ printf 'let a = '; repeated 100000 '(['; repeated 100000 '])'; echo ';'; } > deep
round_trip deep

repeated 30000 'let v%d = v%d;\n' > many_names
round_trip many_names

{ repeated 200000 ' '; printf 'let '; repeated 200000 'x'; echo ' = 1;'; } > long_runs
round_trip long_runs

# An archive is as close to noise as a comment can get.
{ printf '//'; tr -d '\n' < team.kpk; } > noise
round_trip noise
