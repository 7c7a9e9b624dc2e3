#!/bin/sh
# Tests the output and exit codes of the built program, $PROGRAM. It runs in an empty folder.
set -eu

# Runs a command, saves what it prints in the files out and err, and checks its exit code.
expect_exit() {
  expected_code=$1
  shift
  code=0
  "$@" > out 2> err || code=$?
  if [ "$code" != "$expected_code" ]; then
    echo "$*: expected exit code $expected_code, but got $code: $(cat err)"
    exit 1
  fi
}

expect_text() {
  grep -qF -- "$2" "$1" || { echo "expected '$2' in $1, but got: $(cat "$1")"; exit 1; }
}

abbey=$(dirname "$0")/../examples/abbey.ordo

expect_exit 0 "$PROGRAM" days "$abbey"
expect_text out 'st-benedict       Saint Benedict, Abbot'

expect_exit 0 "$PROGRAM" check "$abbey"
expect_exit 0 "$PROGRAM" compare "$abbey"
expect_text out 'Compared 18 days: 2 simple, 16 with longer chains, 0 with bad references.'

expect_exit 0 "$PROGRAM" card "$abbey" st-benedict lauds
expect_text out 'Hymn: Inter aeternas'

expect_exit 0 "$PROGRAM" trace "$abbey" st-benedict vespers
expect_text out '713      st-benedict < monks < sunday < st-benedict lauds.collect'

expect_exit 0 "$PROGRAM" calendar "$abbey" 2027-01-01 2027-12-31
expect_text out '2027-04-04 Sun low-sunday'
expect_text out '2027-04-05 Mon annunciation, moved from 2027-03-25'
expect_text out '2027-07-10 Sat saturday; evening: st-benedict-eve'

expect_exit 0 "$PROGRAM" cards "$abbey" 2027-01-01 2027-12-31
expect_text out 'Monday 5 April 2027'
expect_text out 'Eve of Saint Benedict'

# No card of the year has a guest find the page of a marked part.
grep -A 1 -E '\. (Benedictus|Magnificat|Our father)$' out > sung
test "$(grep -c 'Go to the' sung)" = 1460

sed 's/common monks < sunday/common monks < st-benedict/' "$abbey" > circle
expect_exit 1 "$PROGRAM" card circle st-benedict lauds
expect_text err 'st-benedict lauds.psalms: circular reference: st-benedict < monks < st-benedict'
test ! -s out

# A feast that's moved by hand, later or earlier, is kept on that date alone.
for date in 2027-04-06 2027-03-20; do
  { cat "$abbey"; echo "on $date: annunciation rank 7"; } > by-hand
  expect_exit 0 "$PROGRAM" calendar by-hand 2027-01-01 2027-12-31
  expect_text out '2027-04-05 Mon monday'
  test "$(grep annunciation out | cut -d ' ' -f 1)" = "$date"
done

expect_exit 2 "$PROGRAM" days missing
expect_text err 'no such file or folder'

expect_exit 0 "$PROGRAM" --help
expect_text out usage
