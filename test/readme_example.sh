#!/bin/sh
# Runs README.md's first example in a new program, and expects it to print what README.md shows.
set -eu

package=$PWD
work=$(mktemp -d)
trap 'rm -rf "$work"' EXIT

# Prints README.md's first block of code in a language.
first_block() {
  awk -v fence='```'"$1" 'inside && /^```/ { exit } inside; $0 == fence { inside = 1 }' \
    "$package/README.md"
}

cd "$work"
eval "$(first_block sh | sed 's/DIR/"$package"/')"
first_block stet > src/main.stet
stet run > "$work/printed"
first_block text | diff - "$work/printed"
