#!/bin/sh
# Runs README.md's first example in a new project, and compares its output with what's shown there.
set -eu

package=$PWD
scratch=$(mktemp -d)
trap 'rm -rf "$scratch"' EXIT

# Prints README.md's first block of code in a language.
first_block() {
  sed -n "/^\`\`\`$1\$/,\$p" "$package/README.md" | sed '1d; /^```$/,$d'
}

cd "$scratch"
stet new example tool empty
cd example
stet add "$package" local/sniff
first_block stet > src/main.stet
stet run > "$scratch/printed"
first_block text | diff - "$scratch/printed"
