#!/bin/sh
# Adds the package to a new project, and releases programs there that must not panic.
#
# The package's own proofs can't show that this works, since a caller's release makes its own.

set -eu

package=$PWD
project=$(mktemp -d)
trap 'rm -rf "$project"' EXIT
cd "$project"

stet new . tool empty
stet add "$package" local/densest

cat > src/main.stet <<'END'
must not panic

import local/densest { Item }

fn main() {
  found = densest.best([Item { amount: 10, width: 900 }], min_width: 1) catch problem {
    Console.print("{problem}")
    return
  }

  if found is some(stretch) { Console.print("{stretch.amount}") }
}
END
stet release
test "$(out/main)" = 10

# An expression for each call, and for each method of an answer.
calls='best(items, n, options)?.amount else 0
top(items, n, n, options).map(it => it.amount)
best_for_each(items, [n], options).map(it => it?.amount else 0)
items_between(ride, x).map(it => it.amount)
best_in_ride(ride, x, x, limits)?.amount else 0.0
top_in_ride(ride, x, x, n, limits).map(it => it.amount)
joined_top_in_ride(ride, x, x, n, x, limits).map(it => it.amount)
best_for_each_in_ride(ride, x, [x], limits).map(it => it?.amount else 0.0)
top(items, n, n, options).filter(it => not it.is_denser_than(it)).map(it => it.average())
top_in_ride(ride, x, x, n, limits).map(it => it.average())'

# A call that's added to the package has to be added there too.
for name in $(sed -n 's/^pub fn \([a-z_]*\)(.*/\1/p' "$package/densest.stet"); do
  echo "$calls" | grep -q "^$name(" || { echo "Nothing here calls $name."; exit 1; }
done

# Writes a program that prints each of the expressions in $1. They have to be safe for any input.
write_caller() {
  cat > src/main.stet <<END
must not panic

import local/densest { Item, Options, RideOptions, Sample }

pub fn show(items: [Item], n: Int, options: Options, ride: [Sample], x: F64, limits: RideOptions) {
  _ = (items, n, options, ride, x, limits)
$(echo "$1" | sed 's/.*/  Console.print("{densest.&}")/')
}

fn main() {
  items = [Item { amount: 10, width: 2 }]
  ride = [Sample { position: 0.1, level: 0.0 }, Sample { position: 2.1, level: 10.0 }]
  show(items, 1, Options {}, ride, 1.0, RideOptions { longest_step: 2.0 }) catch problem {
    Console.print("{problem}")
  }
}
END
}

write_caller "$calls"
stet release
test "$(out/main | tr '\n' ' ')" = "10 [10] [10] [10] 10 [10] [10] [10] [5] [5] "

# What a release proves depends on what the program reaches, so each has to pass alone too.
echo "$calls" | while read -r call; do
  write_caller "$call"
  stet prove < /dev/null
done
