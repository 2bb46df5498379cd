#!/bin/sh
# Runs each example in README.md. It has to print what the comments on its print lines say.
set -eu

folder=tmp/readme
rm -rf "$folder"
mkdir -p "$folder"
trap 'rm -rf "$folder"' EXIT

awk -v folder="$folder" '
  /^```stet/ { file = folder "/example" ++count ".stet"; next }
  /^```/     { file = "" }
  file       { sub("local/precedence", "precedence"); print > file }
' README.md

for example in "$folder"/*.stet; do
  sed -n 's|.*Console\.print.*  // ||p' "$example" > "$folder/expected"
  stet run "$example" > "$folder/printed"
  diff "$folder/expected" "$folder/printed"
done
