#!/bin/sh
# Tests the output and exit codes of the built program, $PROGRAM. It runs in an empty folder.
set -eu

# Runs a command, saves what it prints in the files out and err, and checks its exit code.
expect_exit() {
  expected_code=$1
  shift
  code=0
  "$@" > out 2> err || code=$?
  if [ "$code" != "$expected_code" ]; then
    echo "$*: expected exit code $expected_code, but got $code: $(cat err)"
    exit 1
  fi
}

expect_text() {
  grep -qF -- "$2" "$1" || { echo "expected '$2' in $1, but got: $(cat "$1")"; exit 1; }
}

here=$(dirname "$0")
expect_exit 0 "$PROGRAM" "$here/../examples/village.json" maps.html
diff "$here/expected/village.txt" out
expect_text maps.html 'North wall (recommended)'

# A second run gives the same maps, byte for byte.
expect_exit 0 "$PROGRAM" "$here/../examples/village.json" again.html
cmp maps.html again.html

expect_exit 2 "$PROGRAM" "$here/../examples/village.json" nowhere/maps.html
expect_text err nowhere/maps.html
expect_text err "the maps' folder"
test ! -e nowhere

mkdir real
ln -s real linked
expect_exit 0 "$PROGRAM" "$here/../examples/village.json" linked/maps.html
cmp maps.html real/maps.html

# Another site file is safe, whether it's named or reached by a link.
cp "$here/../examples/village.json" south.json
ln -s south.json link.html
expect_exit 2 "$PROGRAM" "$here/../examples/village.json" south.json
expect_text err 'must end in .html'
expect_exit 2 "$PROGRAM" "$here/../examples/village.json" link.html
expect_text err 'is a link'
cmp "$here/../examples/village.json" south.json

# Runs the example with this name for the maps, and runs the rest of the arguments as a command
# meanwhile. The site comes through a pipe, which holds the run up after it has checked that name.
run_during() {
  maps=$1
  shift
  rm -f pipe.json
  mkfifo pipe.json
  "$PROGRAM" pipe.json "$maps" &
  { "$@"; cat "$here/../examples/village.json"; } > pipe.json
  wait $!
}

# A link that's made during the run isn't followed either.
echo precious > notes.txt
expect_exit 3 run_during late.html ln -s notes.txt late.html
expect_text err "the maps weren't saved"
expect_text notes.txt precious
diff "$here/expected/village.txt" out

# The report is still printed if the maps' folder goes away.
expect_exit 3 run_during real/maps.html rm -r real
expect_text err "the maps weren't saved"
diff "$here/expected/village.txt" out

expect_exit 2 "$PROGRAM" missing maps.html
expect_text err 'no such file or folder'

expect_exit 0 "$PROGRAM" --help
expect_text out usage
