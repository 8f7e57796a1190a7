// A slow, plain version of the package, written from the spec's words. It uses none of its code.

import big { Integer }
import ../densest { Item, Options, Problem, Sample, Stretch }

// Checks every stretch in order, and keeps the first that has the best average.
pub fn best(items: [Item], min_width: Int, options: Options) -> Stretch? {
  var found: Stretch? = none
  for start in 0..items.size {
    var amount = 0, width = 0
    for end in start + 1..=items.size {
      amount += items[end - 1].amount
      width += items[end - 1].width
      if options.max_width is some(max_width) and width > max_width { break }
      if width < min_width or crosses_barrier(start, end, options) { continue }
      stretch = Stretch { start, end, amount, width }
      if found is some(leader) and not improves_on(stretch, leader, options) { continue }
      found = stretch
    }
  }

  found
}

// Searches again after each pick, with its items ruled out, until nothing is left.
pub fn all_picks(items: [Item], min_width: Int, take options: Options) -> List<Stretch> {
  var picks = List<Stretch>()
  while best(items, min_width, options) is some(pick) {
    for index in pick.start..pick.end { options.barriers.push(:item(index)) }
    picks.push(pick)
  }

  picks
}

// Lists all that's wrong with a search's input: with each item in turn, and then with each barrier.
pub fn problems(items: [Item], options: Options) -> List<Problem> {
  var found = List<Problem>()
  for last, item in items {
    if item.width <= 0 { found.push(:width_not_positive(last)) }
    for first in 0..=last {
      amount = items[first..=last].sum(it => i128(it.amount))
      width = items[first..=last].sum(it => i128(it.width))
      if is_too_large(amount) or is_too_large(width) { found.push(:total_too_large(last)) }
    }
  }

  for barrier in options.barriers {
    is_inside = match barrier {
      :before(index) => 0 <= index <= items.size
      :item(index) => 0 <= index < items.size
    }

    if not is_inside { found.push(:barrier_out_of_range(barrier)) }
  }

  found
}

// Rounds each sample in turn, and compares it with every earlier one.
pub fn items_between(samples: [Sample], scale: F64) -> List<Item> fails Problem {
  if scale.is_nan() or scale <= 0.0 or scale > F64.max_value() { fail :scale_out_of_range }
  var positions = List<Int>(), levels = List<Int>()
  for index, sample in samples {
    position = nearest(sample.position, scale) else fail :sample_out_of_range(index)
    level = nearest(sample.level, scale) else fail :sample_out_of_range(index)
    if positions.any(earlier => earlier >= position) { fail :width_not_positive(index - 1) }
    if positions.any(earlier => is_too_large(i128(position) - earlier))
        or levels.any(earlier => is_too_large(i128(level) - earlier)) {
      fail :total_too_large(index - 1)
    }

    positions.push(position)
    levels.push(level)
  }

  List.filled_by(max(samples.size - 1, 0), index => Item {
    amount: levels[index + 1] - levels[index],
    width: positions[index + 1] - positions[index],
  })
}

// The whole number that's nearest to the true product. A product that's a half in floats counts as
// one, as 0.15 * 10 does, and goes away from 0.
pub fn nearest(number: F64, scale: F64) -> Int? {
  product = number * scale
  whole = try product.to_int()
  if product - F64(whole) == 0.5 { return whole + 1 }
  if product - F64(whole) == -0.5 { return whole - 1 }

  (number_top, number_bottom) = fraction_of(number)
  (scale_top, scale_bottom) = fraction_of(scale)
  (try number_top.mul(scale_top).div_rounded(number_bottom.mul(scale_bottom), :half_up)).to_int()
}

// A finite float's exact value, as a numerator and a denominator.
pub fn fraction_of(number: F64) -> (Integer, Integer) {
  (digits, exponent) = number.frexp()
  top = Integer.from_float(digits.ldexp(53)) else panic("the number is finite")
  (top.shl(max(exponent - 53, 0)), Integer.from_int(1).shl(max(53 - exponent, 0)))
}

pub fn is_too_large(total: i128) -> Bool { total > Int.max_value() or -total > Int.max_value() }

pub fn improves_on(a: Stretch, b: Stretch, options: Options) -> Bool {
  match options.goal {
    :highest => i128(a.amount) * b.width > i128(b.amount) * a.width
    :lowest => i128(a.amount) * b.width < i128(b.amount) * a.width
  }
}

fn crosses_barrier(start: Int, end: Int, options: Options) -> Bool {
  options.barriers.any(barrier => match barrier {
    :before(index) => start < index < end
    :item(index) => start <= index < end
  })
}
