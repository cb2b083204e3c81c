#!/bin/sh
# Tries the built program, $PROGRAM, on what a simulated disk doesn't have. It runs in an empty folder.
set -eu

expect_text() {
  grep -qF -- "$2" "$1" || { echo "expected '$2' in $1, but got: $(cat "$1")"; exit 1; }
}

expect_refusal() {
  status=0
  "$PROGRAM" "$1" v1 > out 2> err || status=$?
  [ "$status" = 2 ] && [ ! -s out ] || { echo "$1 wasn't refused: $(cat out err)"; exit 1; }
  expect_text err "$2"
}

# v1's file is a link within the release. v2's leads out of it, so it can't rule v2 out.
mkdir -p v1/_shared v2
echo 'module a.io/shop' | tee v1/go.mod > v2/go.mod
printf 'package shop\nfunc Pay() {}\n' > v1/_shared/pay.go
ln -s _shared/pay.go v1/pay.go
ln -s ../v1/_shared/pay.go v2/pay.go
ln -s v1 current

printf 'a.io/shop.Pay()\n\t/b/pay.go:9 +0x1\n' | "$PROGRAM" /dev/stdin current v2 > out 2> err
expect_text out "not current: a.io/shop.Pay at pay.go:9"
expect_text out "1 ambiguous: v2"
expect_text err "v2/pay.go is skipped"

# A package behind a link to a folder isn't indexed, so it isn't said to be missing.
ln -s _shared v1/till
printf 'a.io/shop/till.Pay()\n\t/b/till/pay.go:2 +0x1\n' | "$PROGRAM" - v1 > out
expect_text out "1 ambiguous: v1"

# A log is read once, however many links lead to it.
mkdir -p logs/.data
printf 'a.io/shop.Pay()\n\t/b/pay.go:2 +0x1\n' | tee logs/monday.log > logs/.data/tuesday.log
ln -s monday.log logs/current.log
ln -s .data/tuesday.log logs/newest.log
ln -s .data/tuesday.log logs/tuesday.log
"$PROGRAM" --every-trace logs v1 > out
expect_text out "2 traces in 1 crash ("
expect_text out "logs/monday.log:1:"
expect_text out "logs/newest.log:1:"

# That goes for a hard link too, and for a link to a folder of logs.
mkdir -p days/monday
cp logs/monday.log days/monday/a.log
ln days/monday/a.log days/current.log
"$PROGRAM" days v1 > out
expect_text out "1 trace in 1 crash ("
ln -s monday days/latest
"$PROGRAM" days v1 > out
expect_text out "1 trace in 1 crash ("

# A broken link in a folder is passed over, but one that's given by name is refused.
ln -s rotated.log days/today.log
"$PROGRAM" days v1 > out 2> err || { cat err; exit 1; }
expect_text out "1 trace in 1 crash ("
expect_text err "warning: days/today.log is a broken link"
expect_refusal days/today.log "no such file or folder"

# So is a folder with a link that leads out of it.
ln -s ../logs/monday.log days/outside.log
expect_refusal days "access is denied"

"$PROGRAM" --help > out
expect_text out usage
expect_text out --by-release
