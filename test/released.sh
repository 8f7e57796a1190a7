#!/bin/sh
# Adds the package to a new project, and releases programs there that must not panic.
#
# The package's own proofs can't show that this works, since a caller's release makes its own.

set -eu

package=$PWD
project=$(mktemp -d)
trap 'rm -rf "$project"' EXIT
cd "$project"

stet new . tool empty
stet add "$package" local/densest

cat > src/main.stet <<'END'
must not panic

import local/densest { Item }

fn main() {
  found = densest.best([Item { amount: 10, width: 900 }], min_width: 1) catch problem {
    Console.print("{problem}")
    return
  }

  if found is some(stretch) { Console.print("{stretch.amount}") }
}
END
stet release
test "$(out/main)" = 10
