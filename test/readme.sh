#!/bin/sh
# Checks that README.md's examples compile, and that the first prints what README.md shows.
set -eu

mkdir -p tmp
folder=$(mktemp -d tmp/readme_XXXXXX)
trap 'rm -r "$folder"' EXIT

# Each fenced block gets a file, such as example_1.stet, numbered among those of its language.
sed 's|studio/paramblock|paramblock|' README.md | awk -v folder="$folder" '
  /^```$/ { file = ""; next }
  /^```/ { language = substr($0, 4); file = folder "/example_" (++count[language]) "." language; next }
  file { print > file }
'

for example in "$folder"/*.stet; do stet check "$example"; done

stet build "$folder/example_1.stet" --dev -o "$folder/example"
"$folder/example" > "$folder/printed"
diff "$folder/example_1.text" "$folder/printed"
