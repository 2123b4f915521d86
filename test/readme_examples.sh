#!/bin/sh
# Runs each of README.md's examples in a lab's project, and checks that it prints what's shown.
. test/lab.sh

mkdir src examples
awk '
  $0 == "```stet" { count += 1; file = "examples/" count ".code"; next }
  $0 == "```output" { file = "examples/" count ".output"; next }
  /^```/ { file = ""; next }
  file { print > file }
' "$package/README.md"

for code in examples/*.code; do
  cp "$code" src/main.stet
  stet run > printed
  diff "${code%.code}.output" printed
done
