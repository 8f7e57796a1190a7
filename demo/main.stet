// A cyclist looks for the steepest parts of a ride, from heights taken at uneven distances.

import densest { Options, Sample, Stretch }

const feet_per_mile = 5280

// The search counts in tenths of a foot.
const scale = 10
const mile = feet_per_mile * scale

// Miles from the start, and feet above the sea.
const ride: List<(F64, F64)> = [
  (0.0, 410.0),
  (0.8, 432.5),
  (1.3, 560.0),
  (2.4, 905.5),
  (2.7, 1090.0),
  (3.6, 1342.5),
  (4.1, 1310.0),
  (5.5, 820.5),
  (6.4, 655.0),
  (7.0, 790.0),
  (8.2, 1215.5),
  (8.5, 1204.0),
  (9.3, 1630.0),
  (10.6, 1795.5),
  (12.0, 1260.0),
]

fn describe(found: Stretch?) -> Text {
  stretch = found else return "none"
  from = ride[stretch.start].0.to_fixed(1)
  to = ride[stretch.end].0.to_fixed(1)
  "{(100.0 * stretch.average()).to_fixed(1)}% from mile {from} to mile {to}"
}

fn main() {
  samples =
    ride.map(((miles, feet)) => Sample { position: miles * F64(feet_per_mile), level: feet })
  items = densest.items_between(samples, F64(scale))

  climb = densest.best(items, min_width: 2 * mile)
  Console.print("Steepest climb of at least 2 miles: {describe(climb)}")

  descent = densest.best(items, 2 * mile, Options { goal: :lowest })
  Console.print("Steepest descent: {describe(descent)}")

  // Sample 11, at mile 8.5, is a junction.
  nonstop = densest.best(items, 2 * mile, Options { barriers: [:before(11)] })
  Console.print("Steepest climb with no junction: {describe(nonstop)}")

  Console.print("The two best separate climbs:")
  for pick in densest.top(items, 2 * mile, count: 2) { Console.print("  {describe(pick)}") }

  Console.print("The best climb of at least:")
  lengths = [1, 3, 5, 10, 20]
  for index, found in densest.best_for_each(items, lengths.map(miles => miles * mile)) {
    Console.print("  {lengths[index].with_noun("mile", "miles")}: {describe(found)}")
  }
}
