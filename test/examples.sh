#!/bin/sh
# Runs the README's examples and the demo as a user would, in a program that has added the package.
# Such a program may do less with the package's types than one in this folder may.
set -eu

package=$PWD
scratch=$(mktemp -d)
trap 'rm -rf "$scratch"' EXIT

stet new "$scratch/user" tool empty
cd "$scratch/user"
stet add "$package" local/profilefit

# Prints the README's block of the given kind and number.
block() {
  awk -v fence="\`\`\`$1" -v wanted="$2" '
    $0 == "```" { inside = 0 }
    inside { print }
    $0 == fence { inside = ++seen == wanted }
  ' "$package/README.md"
}

for example in 1 2; do
  block stet "$example" > src/main.stet
  stet run src/main.stet > printed
  block text "$example" | diff - printed
done

cp -R "$package/demo/samples" src/
sed 's|^import profilefit|import local/profilefit|' "$package/demo/main.stet" > src/main.stet
stet run src/main.stet -- oui > printed
printf 'oui\n  too_short\n' | diff - printed
