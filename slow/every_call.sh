#!/bin/sh
# Checks that no direct call in Go's own compiler, linker or go command rules out its true source.
# It needs x86-64 and objdump. Usage: PROGRAM=/path/to/crash-release slow/every_call.sh
set -eu

here=$(cd "$(dirname "$0")" && pwd)
source=$(go env GOROOT)/src
work=$(mktemp -d)
trap 'rm -rf "$work"' EXIT

# Prints the first line of the report, and fails if a trace fits no release or none is certain.
check() {
  "$PROGRAM" "$work/log" "$@" > "$work/report"
  head -n 1 "$work/report"
  if grep '^      not ' "$work/report"; then exit 1; fi
  grep -q '^  [0-9,]* certain: ' "$work/report"
}

for tool in compile link go; do
  added="$source/cmd/$tool/print_calls.go"
  echo "{\"Replace\": {\"$added\": \"$here/testdata/print_calls.go\"}}" > "$work/overlay.json"
  go build -C "$work" -overlay overlay.json -o tool "cmd/$tool"
  objdump -d --no-show-raw-insn "$work/tool" |
    awk '$2 == "call" && $3 ~ /^[0-9a-f]+$/ { print $1, $3 }' | "$work/tool" > "$work/log"
  check "$source/cmd"
done

# The go command has these parts of the standard library in it, and each can stand as a module.
for module in net crypto encoding go text; do
  check --module "$module" "$source/$module"
done
