#!/bin/sh
# Checks that each call's work grows no faster than README.md says.
#
# A change can make a search quadratic and leave every answer and proof as it was. This counts work
# and not time, so a slow or busy machine makes no difference.

set -eu

# 16 times the items take about 16 times the work if a call is linear, up to 23 times if it's
# O(n log n), and 256 times if it's quadratic.
small=500
large=8000
most_growth=24

tries() {
  for shape in noise flat rising falling; do
    items="n = each($small, $large); items = Shape.$shape.items(n)"
    echo "$items; _ = densest.items_between(samples_of(items), 10.0)"

    # Here it's the minimum widths that grow, out of order, while the items stay few.
    widths="List.filled_by(n, i => i * 7919 % n)"
    echo "$items; _ = densest.best_for_each(items[..20], $widths)"

    for obstacles in clear junctions tunnels dropouts; do
      given="$items; ride = recording_of(items); options = Obstacles.$obstacles.options(n)"
      echo "$given; _ = densest.best_in_ride(ride, 10.0, 2.0, options)"
      echo "$given; _ = densest.top_in_ride(ride, 10.0, 2.0, n, options)"
      echo "$given; _ = densest.joined_top_in_ride(ride, 10.0, 2.0, n, 1e9, options)"
      echo "$given; _ = densest.best_for_each_in_ride(ride, 10.0, [1.0, 2.0, 4.0], options)"
    done

    for min in 1 "n / 4"; do
      for options in \
        "Options {}" \
        "Options { max_width: min * 3 / 2 }" \
        "Options { barriers: List.filled_by(n / 10, i => :before(n / 2 - i * 5)) }"
      do
        given="$items; min = $min; options = $options"
        echo "$given; _ = densest.best(items, min, options)"
        echo "$given; _ = densest.top(items, min, n, options)"
        echo "$given; _ = densest.best_for_each(items, [min, 2 * min, 4 * min], options)"
      done
    done
  done
}

# Reads what `stet eval` printed, and passes if the try ended well and its work grew slowly enough.
judge() {
  awk -v small="$small:" -v large="$large:" -v most="$most_growth" '
    / => ok \(all 2 cases\)$/ { ended_well = 1 }
    $1 == "cost" && $3 == small { before = $4 }
    $1 == "cost" && $3 == large { after = $4 }
    END { exit !(ended_well && 0 < after && after <= most * before) }
  '
}

tries | while read -r try; do
  costs=$(stet eval test/large.stet --cost "$try" < /dev/null)
  if ! echo "$costs" | judge; then
    echo "This failed, or its work grew more than $most_growth times: $try"
    echo "$costs"
    exit 1
  fi
done
