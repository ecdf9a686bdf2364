#!/bin/sh
# Runs the README's example and the demo as a user would, in a program that has added the package.
# Such a program may do less with the package's types than one in this folder may.
set -eu

package=$PWD
scratch=$(mktemp -d)
trap 'rm -rf "$scratch"' EXIT

stet new "$scratch/user" tool empty
cd "$scratch/user"
stet add "$package" local/profilefit

# Prints the README's block of the given kind.
block() { sed -n "/^\`\`\`$1\$/,/^\`\`\`\$/p" "$package/README.md" | sed '1d;$d'; }

block stet > src/main.stet
stet run src/main.stet > printed
block text | diff - printed

cp -R "$package/demo/samples" src/
sed 's|^import profilefit|import local/profilefit|' "$package/demo/main.stet" > src/main.stet
stet run src/main.stet -- oui > printed
printf 'oui\n  too_short\n' | diff - printed
