# What the scripts in this folder share. Each starts in an empty folder, with the built program's
# path in $PROGRAM. This file has no #! line, so it isn't run as one of them.

archives=$(dirname "$0")/archives
top=$PWD
scene=

# Moves to a new, empty folder with this name, so that no check relies on what another has left.
new_scene() {
  scene=$1
  mkdir "$top/$scene"
  cd "$top/$scene"
}

fail() {
  echo "${scene:+$scene: }$1" >&2
  exit 1
}

# Takes an exit code and a command that should give it. Its messages go in the file err.
expect_exit() {
  expected_code=$1
  shift
  code=0
  "$@" 2> err || code=$?
  test "$code" = "$expected_code" ||
    fail "$*: expected exit code $expected_code, but got $code: $(cat err)"
}

# Takes a file and some text that it should have.
expect_text() {
  grep -qF -- "$2" "$1" || fail "expected '$2' in $1, but got: $(cat "$1")"
}

# Takes a count and a format, and prints the format that many times. A first %d in it is the number
# of times so far, and a second is half of that.
repeated() {
  awk -v count="$1" -v format="$2" 'BEGIN { for (i = 0; i < count; i++) printf format, i, i / 2 }'
}

# Packs the source FILE into FILE.kpk, and prints the size of that.
packed_size() {
  "$PROGRAM" pack "$1" "$1.kpk" 2> "$1.report" || fail "$(cat "$1.report")"
  wc -c < "$1.kpk" | tr -d ' '
}
