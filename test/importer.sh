#!/bin/sh
# Adds the package to a new program, which mustn't be warned of any guard or loop, and runs the
# README's example there. `must not panic` alone would allow a guard that only a claim rules out,
# and users are still warned of those.
set -eu

package=$PWD
program=$(mktemp -d)
trap 'rm -rf "$program"' EXIT
cd "$program"

# Prints the block in language $1.
readme_block() {
  awk -v fence="\`\`\`$1" '
    /^```/ { inside = $0 == fence; next }
    inside' "$package/README.md"
}

stet new . tool empty > new.log 2>&1
stet add "$package" heat/supply_tuner > add.log 2>&1 || { cat add.log; exit 1; }
if grep -E 'unproved guard|may not terminate' add.log; then exit 1; fi

readme_block stet > src/main.stet
stet run src/main.stet > printed.txt
readme_block text | diff - printed.txt

# A release can keep a guard that `stet add` doesn't mention.
stet release -v > release.log 2>&1 || { cat release.log; exit 1; }
if grep 'can panic: deps/' release.log; then exit 1; fi
