#!/bin/sh
# Copies README.md's examples into a program that imports the package. They have to print exactly
# what README.md shows.
set -e
package=$PWD
user=$(mktemp -d)
trap 'rm -rf "$user"' EXIT
cd "$user"
stet new . tool empty
stet add "$package" local/savecheck
rm -f src/main.tests

# Prints the nth block of code in a language.
block() {
  awk -v opening="\`\`\`$1" -v wanted="$2" '
    $0 == "```" { inside = 0 }
    inside { print }
    $0 == opening && ++seen == wanted { inside = 1 }
  ' "$package/README.md"
}

expect_text() {
  stet run src/main.stet > printed.txt
  block text "$1" | diff - printed.txt
}

block stet 1 > src/main.stet
expect_text 1

# The diagnosis replaces the check's main.
{ block stet 1 | sed '/^fn main/,$d'; block stet 3; } > src/main.stet
expect_text 2

# The two tests fail until the save is mended.
{ block stet 1; echo; block stet 2; } > src/main.stet
stet test > tested.txt 2>&1 && exit 1
grep -q 'failed: "saving loses nothing"' tested.txt
grep -q 'Saving is unsafe in 1 stretch' tested.txt
grep -q 'failed: "a charge survives a save"' tested.txt
