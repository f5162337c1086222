#!/bin/sh
# Runs the README's examples in a new program, and compares what they print with what it shows.
set -eu
package=$PWD
scratch=$(mktemp -d)
trap 'rm -rf "$scratch"' EXIT
cd "$scratch"

stet new . tool empty
stet add "$package" local/gather

# Takes a language and a number, and prints that one of the README's blocks in that language.
block() {
  awk -v fence="\`\`\`$1" -v wanted="$2" '
    /^```$/ { is_inside = 0 }
    is_inside { print }
    $0 == fence { is_inside = (++count == wanted) }
  ' "$package/README.md"
}

# Takes the number of the block that src/main.stet should print.
check_output() {
  stet run src/main.stet > printed.txt
  block text "$1" | diff - printed.txt
}

block stet 1 > src/main.stet
check_output 1

# The second example takes the place of the first one's main.
{ block stet 1 | sed '/^fn main/,$d'; block stet 2; } > src/main.stet
check_output 2

# There's no third to check.
test -z "$(block stet 3)"
