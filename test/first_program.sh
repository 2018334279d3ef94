#!/bin/sh
# Follows README.md in a new project, and checks that its first program prints what it shows.
set -eu

package=$PWD
folder=$(mktemp -d)
trap 'rm -r "$folder"' EXIT

# Prints README.md's first block in the given language.
first_block() {
  awk -v start="\`\`\`$1" 'inside && $0 == "```" { exit } inside; $0 == start { inside = 1 }' \
    "$package/README.md"
}

stet new "$folder/box" tool empty
cd "$folder/box"
stet add "$package" rail/unsent
first_block stet > src/main.stet
stet run src/main.stet > "$folder/printed"
first_block text | diff - "$folder/printed"
