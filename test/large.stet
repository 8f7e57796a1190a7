// Runs each search on a million items, in shapes that would make a simpler one take quadratic time.
// It checks that the searches agree, and prints how long each took. growth.sh uses its shapes too.

import densest { Item, Options, Sample }
import random

const item_count = 1_000_000

type Shape = noise | flat | rising | falling

fn Shape.items(self, count: Size) -> List<Item> {
  var rng = random.new(1)
  List.filled_by(count, index => {
    width = rng.between(1, 9)
    amount = match self {
      :noise => rng.between(-1000, 1000)
      :flat => width
      :rising => width * index
      :falling => -width * index
    }

    Item { amount, width }
  })
}

fn run(shape: Shape, items: [Item], min_width: Int, max_width: Int?) {
  options = Options { max_width }
  started = Clock.monotonic()
  best = densest.best(items, min_width, options)
  after_best = Clock.monotonic()
  picks = densest.top(items, min_width, count: item_count, options: options)
  after_top = Clock.monotonic()
  answers = densest.best_for_each(items, List.filled_by(4, step => min_width << step), options)
  finished = Clock.monotonic()

  if best is none or picks.first() != best or answers[0] != best { panic("the searches disagree") }
  for index in 1..picks.size {
    if picks[index].is_denser_than(picks[index - 1]) { panic("a later pick is better") }
  }

  limits = "{min_width} to {max_width.map(width => "{width}") else "any"}"
  times =
    "best {(after_best - started).ms()} ms, {picks.size} picks {(after_top - after_best).ms()} ms"
  Console.print("{shape}, {limits}: {times}, 4 widths {(finished - after_top).ms()} ms")
}

// Makes the items again, from samples of their running totals.
fn convert(shape: Shape, items: [Item]) {
  samples = samples_of(items)
  started = Clock.monotonic()
  made = densest.items_between(samples, 10.0)
  finished = Clock.monotonic()

  if made != items { panic("the samples made other items") }
  Console.print("{shape}: items_between {(finished - started).ms()} ms")
}

// These are in tens, so a scale of 10 gives the items back.
fn samples_of(items: [Item]) -> List<Sample> {
  var samples: List<Sample> = [Sample { position: 0.0, level: 0.0 }], position = 0, level = 0
  for item in items {
    position += item.width
    level += item.amount
    samples.push(Sample { position: F64(position) / 10.0, level: F64(level) / 10.0 })
  }

  samples
}

fn main() {
  for shape in Shape.all {
    items = shape.items(item_count)
    convert(shape, items)
    for min_width in [1, 100, 100_000] {
      run(shape, items, min_width, max_width: none)
      run(shape, items, min_width, max_width: min_width * 3 / 2)
    }
  }
}
