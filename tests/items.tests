// The three searches of items: `best`, `top` and `best_for_each`.

import random
import ../densest { Barrier, Goal, Item, Options, Problem, Stretch, best, best_for_each, top }
import ./helpers { items_of, outcome_of }
import ./model

fn unit_items(amounts: [Int]) -> List<Item> { amounts.map(amount => Item { amount, width: 1 }) }

fn place(found: Stretch?) -> (Int, Int)? { found.map(it => (Int(it.start), Int(it.end))) }

test "the average is by width, and not by the number of items" {
  items = items_of([(9, 1), (10, 10), (6, 2), (8, 2)])
  expect best(items, 3) == Stretch { start: 2, end: 4, amount: 14, width: 4 }
}

test "the best stretch can be wider than it has to be" {
  expect place(best(unit_items([0, 9, 0, 9, 0]), 2)) == (1, 4)
}

test "a stretch may be exactly the minimum width, and no narrower" {
  items = items_of([(-4, 2), (-1, 3)])
  expect place(best(items, 5)) == (0, 2)
  expect best(items, each(6, Int.max_value())) is none
}

test "a stretch is never empty" {
  min_width = each(1, 0, -1, Int.min_value())
  expect place(best(unit_items([-3, -1, -2]), min_width)) == (1, 2)
  expect best([], min_width) is none
}

test "of equal stretches, the first and shortest wins" {
  expect place(best(unit_items([1, 5, 5, 5, 1, 5, 5]), 2)) == (1, 3)
}

test "averages that floats can't tell apart are compared exactly" {
  big = 1 << 61
  expect place(best(items_of([(big - 2, big - 1), (big - 1, big)]), 1)) == (1, 2)
}

test "a stretch may be exactly the maximum width, and no wider" {
  items = unit_items([0, 9, 0, 9, 1])
  expect place(best(items, 2, Options { max_width: 3 })) == (1, 4)
  expect place(best(items, 2, Options { max_width: 2 })) == (3, 5)
}

test "items are never split to fit the limits" {
  expect best(items_of([(1, 3), (1, 3)]), 4, Options { max_width: 5 }) is none
  expect place(best(items_of([(1, 1), (99, 9), (2, 1)]), 1, Options { max_width: 8 })) == (2, 3)
}

test "a maximum below the minimum permits nothing" {
  expect best(unit_items([1, 2, 3]), 2, Options { max_width: each(1, 0, Int.min_value()) }) is none
}

test "a stretch may touch a barrier from either side, but not cross it" {
  options = Options { barriers: [:before(2)] }
  expect place(best(unit_items([2, 9, 9, 1]), 2, options)) == (0, 2)
  expect place(best(unit_items([1, 9, 9, 2]), 2, options)) == (2, 4)
  expect best(unit_items([1, 9, 9, 2]), 3, options) is none
}

test "an item that's a barrier is in no stretch" {
  expect place(best(unit_items([1, 9, 2]), 1, Options { barriers: [:item(1)] })) == (2, 3)
  expect best(unit_items([9]), 1, Options { barriers: [:item(0)] }) is none
}

test "barriers may repeat, be out of order, and stand at the ends" {
  options = Options { barriers: [:before(5), :item(2), :before(2), :item(2), :before(0)] }
  expect place(best(unit_items([1, 2, 9, 3, 4]), 2, options)) == (3, 5)
}

test "a barrier outside the items is refused" {
  barrier = each(Barrier.before(-1), :before(3), :item(-1), :item(2), :item(Int.max_value()))
  options = Options { barriers: [:before(1), barrier] }
  expect best(unit_items([1, 2]), 1, options) fails :barrier_out_of_range(named)
    and named == barrier
}

test "of several problems, the first item's is named, and a barrier's only after those" {
  most = Int.max_value()
  options = Options { barriers: [:before(0), :item(9), :before(-1)] }
  expect best(items_of([(1, 1), (1, 0), (1, -1)]), 1, options) fails :width_not_positive(1)
  expect best(items_of([(most, 1), (1, 1), (1, 0)]), 1, options) fails :total_too_large(1)
  expect best(items_of([(most, 1), (1, 0)]), 1, options) fails :width_not_positive(1)
  expect best(items_of([(1, 1)]), 1, options) fails :barrier_out_of_range(:item(9))
}

test "barriers don't excuse an item or a total" {
  options = Options { barriers: [:item(1)] }
  expect best(items_of([(1, 1), (1, 0)]), 1, options) fails :width_not_positive(1)
  items = items_of([(Int.max_value(), 1), (0, 1), (1, 1)])
  expect best(items, 1, options) fails :total_too_large(2)
}

test "each problem says what's wrong" {
  expect Problem.width_not_positive(4).text() == "the width of item 4 isn't positive"
  expect Problem.total_too_large(4).text() == "a total that ends with item 4 doesn't fit in 64 bits"
  expect Problem.barrier_out_of_range(:item(4)).text() == "the barrier at 4 is outside the items"
  expect Problem.sample_out_of_range(4).text()
    == "sample 4 isn't a number, or is too large for the scale"
  expect Problem.scale_out_of_range.text() == "the scale isn't a positive, finite number"
}

test "the lowest average keeps its amount's own sign" {
  found = best(items_of([(3, 1), (-8, 2), (1, 1), (-9, 5)]), 3, Options { goal: :lowest })
  expect found == Stretch { start: 1, end: 3, amount: -7, width: 3 }
}

test "the largest totals work for either goal" {
  most = Int.max_value()
  items = items_of([(most, most / 2), (-most, most / 2), (most, 1)])
  expect best(items, 2) == Stretch { start: 0, end: 1, amount: most, width: most / 2 }
  expect best(items, 2, Options { goal: :lowest })?.amount == -most
}

test "many minimum widths are answered in the order that they were given" {
  answers = best_for_each(unit_items([0, 9, 0, 8, 1]), [4, 1, 6, 2, 3, 1])
  expect answers.map(place) == [(1, 5), (1, 2), none, (1, 4), (1, 4), (1, 2)]
}

test "a wider answer that ties doesn't show a better average" {
  // A steady 3 for each nanosecond, over about 404 days.
  rest = 34_872_763_532_898_552
  answers = best_for_each(items_of([(3, 1), (3 * rest, rest)]), [1, 2])
  expect answers.map(answer => answer?.average()) == [3.0, 3.0]
}

test "bad input is refused even if nothing is asked for" {
  expect best_for_each(unit_items([1]), []).is_empty()
  expect best_for_each(items_of([(1, 0)]), []) fails :width_not_positive(0)
  expect top(items_of([(1, 0)]), 1, count: 0) fails :width_not_positive(0)
}

test "further stretches may touch earlier picks, and stop when no room is left" {
  items = unit_items([1, 2, 9, 8, 7, 3, 5])
  expect top(items, 2, count: 9).map(it => place(it)) == [(2, 4), (4, 6), (0, 2)]
  expect top(items, 2, count: 2).map(it => place(it)) == [(2, 4), (4, 6)]
  expect top(items, 2, count: each(0, -1)).is_empty()
  expect top([], 2, count: 1).is_empty()
}

test "each pick is the best that's left, which needn't make the best set of picks" {
  items = unit_items([8, 9, 9, 8])
  expect top(items, 2, count: 9) == [Stretch { start: 1, end: 3, amount: 18, width: 2 }]
  expect top(items, 2, 9, Options { barriers: [:before(2)] }) == [
    Stretch { start: 0, end: 2, amount: 17, width: 2 },
    Stretch { start: 2, end: 4, amount: 17, width: 2 },
  ]
}

test "the widest stretch that can be a pick is found wherever it lies" {
  start = each(0..40)
  var items = unit_items(List.filled(50, 0))
  items[start].amount = 9
  items[start + 6].amount = 9
  expect top(items, 4, count: 1) == [Stretch { start, end: start + 7, amount: 18, width: 7 }]
}

// Each shape stresses something else: ties, long or short hulls, uneven widths, or overflow.
type Shape = ties | noise | rising | falling | sawtooth | lopsided | huge

fn Shape.item(self, index: Int, edit rng: random.Rng) -> Item {
  width = rng.between(1, 3)
  match self {
    :ties => Item { amount: width * rng.below(2), width }
    :noise => Item { amount: rng.between(-50, 50), width: rng.between(1, 9) }
    :rising => Item { amount: width * index + rng.below(2), width }
    :falling => Item { amount: rng.below(2) - width * index, width }
    :sawtooth => Item { amount: width * (index % 11) + rng.below(3), width }
    :lopsided => Item { amount: rng.between(-9, 9), width: if rng.below(8) == 0 { 30 } else { 1 } }
    :huge => Item { amount: (width << 54) + rng.below(3), width: (width << 54) + rng.below(3) }
  }
}

data Case { items: List<Item>, min_width: Int, options: Options }

fn Case.new(shape: Shape, edit rng: random.Rng) -> Case {
  items = List.filled_by(rng.below(60), index => shape.item(index, edit rng))
  reach = items.sum(item => item.width) / rng.between(1, 12) + 1
  min_width = rng.between(0, reach)
  var options = Options { goal: if rng.chance(0.5) { :highest } else { :lowest } }
  if rng.chance(0.7) { options.max_width = min_width + rng.between(0, reach) }
  for index in 0..items.size {
    if rng.chance(0.02) { options.barriers.push(:before(index)) }
    if rng.chance(0.01) { options.barriers.push(:item(index)) }
  }

  rng.shuffle(edit options.barriers)
  Case { items, min_width, options }
}

test "the best stretch matches a check of every permitted one" (seed: Int) {
  var rng = random.new(seed)
  for shape in Shape.all {
    Case { items, min_width, options } = Case(shape, edit rng)
    expect best(items, min_width, options) == model.best(items, min_width, options)
  }
}

test "every small input matches the model, under every pair of limits" {
  kinds = items_of([(-1, 1), (0, 1), (1, 1), (1, 2), (2, 2)])
  for code in 0..kinds.size.pow(5) {
    items = List.filled_by(5, index => kinds[code / kinds.size.pow(index) % kinds.size])
    for min_width in 1..=10 {
      for max_width in min_width..=10 {
        options = Options { max_width }
        expect best(items, min_width, options) == model.best(items, min_width, options)
      }
    }
  }
}

test "each search names the first problem in every small input, however many it has" {
  most = Int.max_value()
  kinds = items_of([
    (1, 1),
    (-1, 1),
    (most, 1),
    (-most, 1),
    (Int.min_value(), 1),
    (0, most - 1),
    (most, 0),
    (1, -1),
  ])
  barriers = [Barrier.before(-1), :before(3), :before(4), :item(-1), :item(1), :item(3)]
  options = Options {
    goal: each(Goal.all),
    barriers: [barriers[each(0..barriers.size)], barriers[each(0..barriers.size)]],
  }

  for code in 0..kinds.size.pow(3) {
    items = List.filled_by(3, index => kinds[code / kinds.size.pow(index) % kinds.size])
    expected = model.problems(items, options).first()
    expect outcome_of(() => best(items, 1, options)).problem() == expected
    expect outcome_of(() => best_for_each(items, [1], options)).problem() == expected
    expect outcome_of(() => top(items, 1, 2, options)).problem() == expected
  }
}

test "each of many minimum widths matches the model, and a higher one is never better" (seed: Int) {
  var rng = random.new(seed)
  for shape in Shape.all {
    Case { items, min_width, options } = Case(shape, edit rng)
    widths = List.filled_by(8, _ => rng.between(-1, 2 * min_width))
    answers = best_for_each(items, widths, options)
    expect answers == widths.map(width => model.best(items, width, options))

    for low, loose in answers {
      for high, strict in answers {
        if widths[low] <= widths[high] and strict is some(wide) {
          expect loose is some(narrow) and not model.improves_on(wide, narrow, options)
        }
      }
    }
  }
}

test "each further stretch is the best that the earlier ones left" (seed: Int) {
  var rng = random.new(seed)
  for shape in Shape.all {
    Case { items, min_width, options } = Case(shape, edit rng)
    expected = model.all_picks(items, min_width, options)
    expect top(items, min_width, Int.max_value(), options) == expected
    expect top(items, min_width, 3, options) == expected.first_items(3)
  }
}
