#!/bin/sh
# Each example in README.md has to print what's shown below it.
set -eu
folder=tmp/readme
mkdir -p $folder
trap 'rm -r $folder' EXIT

awk -v folder=$folder '
  /^```stet$/ { count += 1; file = folder "/example" count ".stet"; next }
  /^```text$/ { file = folder "/example" count ".txt"; next }
  /^```$/ { file = "" }
  file != "" { sub("city/markregion", "markregion"); print > file }
' README.md

for example in $folder/*.stet; do
  stet build "$example" --dev -o $folder/example
  $folder/example | diff "${example%.stet}.txt" -
done
