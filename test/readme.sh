#!/bin/sh
# Runs each example in README.md from another project, and checks that it prints what's shown.
set -e
package=$PWD
project=$(mktemp -d)
trap 'rm -rf "$project"' EXIT
cd "$project"
stet new . tool empty
stet add "$package" rail/trellis

awk '
  /^```stet$/ { file = "example" ++count ".txt"; next }
  /^```text$/ { file = "output" count ".txt"; next }
  /^```$/ { file = "" }
  file { print > file }
' "$package/README.md"

for example in example*.txt; do
  cp "$example" src/main.stet
  stet run src/main.stet > printed.txt
  diff "output${example#example}" printed.txt
done
