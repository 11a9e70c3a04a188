#!/bin/sh
# Runs each example in README.md as a new user would, and checks that it prints the text below it.
set -eu

package=$(pwd)
folder=$(mktemp -d)
trap 'rm -rf "$folder"' EXIT
cd "$folder"

awk '
  /^```stet$/ { count += 1; file = count ".example"; next }
  /^```text$/ { file = count ".expected"; next }
  /^```/      { file = ""; next }
  file        { print > file }
' "$package/README.md"

stet new shift tool empty
cd shift
stet add "$package" local/rankdiff
for example in ../*.example; do
  cp "$example" src/main.stet
  stet run src/main.stet > ../printed.txt
  diff "${example%.example}.expected" ../printed.txt
done
