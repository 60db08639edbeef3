#!/bin/sh
# Checks that $PROGRAM packs the end of a long source as well as its start.
set -eu
. "$(dirname "$0")/helpers.sh"

# Prints lines that each begin with $2, have $3 words that are drawn from $5, and end with $4, until
# there are $1 bytes. The words are separated by `|`.
drawn() {
  awk -v size="$1" -v before="$2" -v count="$3" -v after="$4" -v choices="$5" 'BEGIN {
    word_count = split(choices, words, "|")
    for (seed = 1; size > 0; size -= length(line) + 1) {
      line = before
      for (i = 0; i < count; i++) {
        seed = seed * 48271 % 2147483647
        line = line words[1 + int(seed / 2147483647 * word_count)]
      }
      line = line after
      print line
    }
  }'
}

# Takes a name, and then what `drawn` does. The lines are all drawn alike, so eight times the source
# should take eight times the bytes. It may be 1% more, since on noise the rate rises by about half
# of that before it levels off.
check() {
  name=$1 size=$2
  shift 2
  drawn "$((size / 8))" "$@" > "$name.start"
  drawn "$size" "$@" > "$name"
  start=$(packed_size "$name.start")
  whole=$(packed_size "$name")
  test "$whole" -le "$((8 * start * 101 / 100))" ||
    fail "$name: an eighth packed into $start bytes, but the whole into $whole"
}

# The checks run side by side, and all of them are waited for.
checks=
start_check() {
  check "$@" &
  checks="$checks $!"
}

digits='0|1|2|3|4|5|6|7|8|9'
lower='a|b|c|d|e|f|g|h|i|j|k|l|m|n|o|p|q|r|s|t|u|v|w|x|y|z'
upper='A|B|C|D|E|F|G|H|I|J|K|L|M|N|O|P|Q|R|S|T|U|V|W|X|Y|Z'

# There's noise for each of the models.
start_check base64 2000000 '// ' 76 '' "$digits|$lower|$upper|+|/"
start_check strings 1200000 'team "' 64 '";' "$digits|a|b|c|d|e|f"
start_check numbers 1500000 'let a = ' 40 ';' "$digits"
start_check names 600000 'let a = a' 40 ';' "$(echo ".$lower" | sed 's/|/|./g')"
start_check syntax 1000000 'let a = a' 40 ';' '+a|-a|*a|/a|<a|>a|%a|()|[a]'
start_check spacing 1000000 'let a = 1;' 60 '' ' |\t|\n|\r|\r\n'

failures=0
for id in $checks; do wait "$id" || failures=$((failures + 1)); done
test "$failures" = 0

# Each character of base64 holds six bits, so no packer could get that under 1,425,000 bytes.
size=$(wc -c < base64.kpk)
test "$size" -lt 1550000 || fail "2 MB of base64 packed into $size bytes"
