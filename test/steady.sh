#!/bin/sh
# Checks that $PROGRAM packs the end of a long source as well as its start. It runs in an empty folder.
set -eu

# Prints lines that each begin with $2, have $3 words that are drawn from $5, and end with $4, until
# there are $1 bytes. The words are separated by `|`.
drawn() {
  awk -v size="$1" -v before="$2" -v count="$3" -v after="$4" -v choices="$5" 'BEGIN {
    word_count = split(choices, words, "|")
    for (seed = 1; size > 0; size -= length(line) + 1) {
      line = before
      for (i = 0; i < count; i++) {
        seed = seed * 48271 % 2147483647
        line = line words[1 + int(seed / 2147483647 * word_count)]
      }
      line = line after
      print line
    }
  }'
}

# Prints the size of a source's archive.
packed_size() {
  "$PROGRAM" pack "$1" "$1.kpk" 2> "$1.report"
  wc -c < "$1.kpk"
}

digits='0|1|2|3|4|5|6|7|8|9'
lower='a|b|c|d|e|f|g|h|i|j|k|l|m|n|o|p|q|r|s|t|u|v|w|x|y|z'
upper='A|B|C|D|E|F|G|H|I|J|K|L|M|N|O|P|Q|R|S|T|U|V|W|X|Y|Z'

# Each character of base64 holds six bits, so no packer could get this under 1,425,000 bytes.
drawn 2000000 '// ' 76 '' "$digits|$lower|$upper|+|/" > base64
size=$(packed_size base64)
test "$size" -lt 1550000 || { echo "2 MB of base64 packed into $size bytes"; exit 1; }
