#!/bin/sh
# Adds the package to a new project, as README.md says to, and runs README.md's example there.
#
# An import from the root, such as `/rules`, only fails once the package is in another project.

set -eu

package=$PWD
project=$(mktemp -d)
trap 'rm -rf "$project"' EXIT
cd "$project"

# Prints what's in README.md's code blocks of one language.
readme_block() {
  sed -n "/^\`\`\`$1\$/,/^\`\`\`\$/p" "$package/README.md" | sed '/^```/d'
}

stet new . tool empty
stet add "$package" local/densest

# This also reaches the modules that the example doesn't import, such as proved.stet.
stet check deps/local.densest

readme_block stet > src/main.stet
readme_block text > expected.txt
test -s expected.txt
stet run > printed.txt
diff expected.txt printed.txt
