#!/bin/sh
# Runs README.md's examples as it says to, and compares what they print with what it shows.
set -e
package=$PWD
work=$(mktemp -d)
trap 'rm -rf "$work"' EXIT

# Prints README.md's block of this kind and number.
block() {
  awk -v fence='```'"$1" -v wanted="$2" '
    $0 == "```" { inside = 0 }
    inside { print }
    $0 == fence { inside = ++seen == wanted }
  ' "$package/README.md"
}

expect_output() { block text "$1" | diff - "$work/output"; }

stet build demo/main.stet -o tmp/demo
tmp/demo > "$work/output"
expect_output 3

cd "$work"
stet new row tool empty
cd row
stet add "$package" facade/louvers

block stet 1 > src/main.stet
stet run > "$work/output"
expect_output 1

block stet 2 > src/main.stet
stet needs --fix
stet run > "$work/output"
expect_output 2
