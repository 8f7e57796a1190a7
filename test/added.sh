#!/bin/sh
# Adds the package to a new project, as README.md says to, and runs README.md's examples there.
#
# An import from the root, such as `/rules`, only fails once the package is in another project.

set -eu

package=$PWD
project=$(mktemp -d)
trap 'rm -rf "$project"' EXIT
cd "$project"

# Prints README.md's code block of one language and number, counting from 1.
readme_block() {
  awk -v opening="\`\`\`$1" -v wanted="$2" '
    /^```/ { is_inside = ($0 == opening && ++count == wanted); next }
    is_inside
  ' "$package/README.md"
}

stet new . tool empty
stet add "$package" local/densest

# This also reaches the modules that the examples don't import, such as proved.stet.
stet check deps/local.densest

count=$(grep -c '^```stet$' "$package/README.md")
for example in $(seq "$count"); do
  readme_block stet "$example" > src/main.stet
  readme_block text "$example" > expected.txt
  test -s expected.txt
  stet run > printed.txt
  diff expected.txt printed.txt
done
