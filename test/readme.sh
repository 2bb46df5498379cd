#!/bin/sh
# Runs each example in README.md. It has to print what the comments on its print lines say.
#
# An example is named for its heading. If test/readme/ has checks of that name, they're tested as
# part of the example, since that's the code that callers copy.
set -eu

folder=tmp/readme
rm -rf "$folder"
mkdir -p "$folder"
trap 'rm -rf "$folder"' EXIT

awk -v folder="$folder" '
  /^##/      { name = tolower($0); sub(/^#+ /, "", name); gsub(/[^a-z0-9]+/, "_", name) }
  /^```stet/ { file = folder "/" name ".stet"; next }
  /^```/     { file = "" }
  file       { sub("local/precedence", "precedence"); print > file }
' README.md

for example in "$folder"/*.stet; do
  sed -n 's|.*Console\.print.*  // ||p' "$example" > "$folder/expected"
  stet run "$example" > "$folder/printed"
  diff "$folder/expected" "$folder/printed"
done

for checks in test/readme/*.checks; do
  example=$folder/$(basename "$checks" .checks).stet
  [ -f "$example" ] || { echo "README.md has no example for $checks" >&2; exit 1; }
  cat "$checks" >> "$example"
  stet test "$example" --only README:  # That leaves out the package's own tests.
done
