// Runs each search on a million items, in shapes that would make a simpler one take quadratic time.
// It does the same for a ride of a million samples. It checks that the searches agree, and prints
// how long each took. growth.sh uses its shapes too.

import densest { Item, Options, RideBarrier, RideOptions, Sample }
import random

const item_count = 1_000_000

type Shape = noise | flat | rising | falling

fn Shape.items(self, count: Size) -> List<Item> {
  var rng = random.new(1)
  List.filled_by(count, index => {
    width = rng.between(1, 9)
    amount = match self {
      :noise => rng.between(-1000, 1000)
      :flat => width
      :rising => width * index
      :falling => -width * index
    }

    Item { amount, width }
  })
}

fn run(shape: Shape, items: [Item], min_width: Int, max_width: Int?) {
  options = Options { max_width }
  started = Clock.monotonic()
  best = densest.best(items, min_width, options)
  after_best = Clock.monotonic()
  picks = densest.top(items, min_width, count: item_count, options: options)
  after_top = Clock.monotonic()
  answers =
    densest.best_for_each(items, List.filled_by(4, doublings => min_width << doublings), options)
  finished = Clock.monotonic()

  if best is none or picks.first() != best or answers[0] != best { panic("the searches disagree") }
  for index in 1..picks.size {
    if picks[index].is_denser_than(picks[index - 1]) { panic("a later pick is better") }
  }

  limits = "{min_width} to {max_width.map(width => "{width}") else "any"}"
  times =
    "best {(after_best - started).ms()} ms, {picks.size} picks {(after_top - after_best).ms()} ms"
  Console.print("{shape}, {limits}: {times}, 4 widths {(finished - after_top).ms()} ms")
}

// Makes the items again, from samples of their running totals.
fn convert(shape: Shape, items: [Item]) {
  samples = samples_of(items)
  started = Clock.monotonic()
  made = densest.items_between(samples, 10.0)
  finished = Clock.monotonic()

  if made != items { panic("the samples made other items") }
  Console.print("{shape}: items_between {(finished - started).ms()} ms")
}

// These are in tens, so a scale of 10 gives the items back.
fn samples_of(items: [Item]) -> List<Sample> {
  var samples: List<Sample> = [Sample { position: 0.0, level: 0.0 }], position = 0, level = 0
  for item in items {
    position += item.width
    level += item.amount
    samples.push(Sample { position: F64(position) / 10.0, level: F64(level) / 10.0 })
  }

  samples
}

// Records the items with a stop that drifts, or a missing sample, after each. That doubles the
// count.
fn recording_of(items: [Item]) -> List<Sample> {
  var recording = List<Sample>(), drift = 0.0
  for index, sample in samples_of(items) {
    recording.push(Sample { ..sample, level: sample.level + drift })
    is_missing = index % 4 == 0
    if not is_missing { drift += 3.0 }
    recording.push(Sample {
      ..sample,
      level: if is_missing { 0.0 / 0.0 } else { sample.level + drift },
    })
  }

  recording
}

type Obstacles = clear | junctions | tunnels | dropouts

// Options for a recording of `count` items, which is about `count / 2` long.
fn Obstacles.options(self, count: Size) -> RideOptions {
  var rng = random.new(2)
  span = F64(count) / 8.0
  match self {
    :clear => RideOptions {}
    :junctions => RideOptions {
      barriers: List.filled_by(count, _ => RideBarrier.point(2.0 * span * rng.float())),
    }
    // Each of these covers a quarter of the ride, so marking each one's steps would be quadratic.
    :tunnels => RideOptions {
      barriers: List.filled_by(count, _ => {
        from = span * rng.float()
        RideBarrier.range(from, from + span)
      }),
    }
    :dropouts => RideOptions { longest_step: 0.8 }
  }
}

fn run_ride(shape: Shape, items: [Item], obstacles: Obstacles) {
  recording = recording_of(items)
  options = obstacles.options(items.size)
  started = Clock.monotonic()
  best = densest.best_in_ride(recording, 10.0, 2.0, options)
  after_best = Clock.monotonic()
  picks = densest.top_in_ride(recording, 10.0, 2.0, count: item_count, options: options)
  after_top = Clock.monotonic()
  answers = densest.best_for_each_in_ride(recording, 10.0, [2.0, 4.0, 8.0, 16.0], options)
  after_widths = Clock.monotonic()
  joined = densest.joined_top_in_ride(recording, 10.0, 2.0, item_count, 1e9, options)
  finished = Clock.monotonic()

  if best is none or picks.first() != best or answers[0] != best { panic("the searches disagree") }
  if obstacles == :clear and best?.whole_amount != densest.best(items, 20)?.amount {
    panic("the recording and its items disagree")
  }

  if obstacles == :clear and joined.size != 1 { panic("nothing should keep these picks apart") }
  if joined.first()?.first != picks.map(it => it.first).min()
      or joined.last()?.last != picks.map(it => it.last).max() {
    panic("the joined stretches don't span the picks")
  }

  times =
    "best {(after_best - started).ms()} ms, {picks.size} picks {(after_top - after_best).ms()} ms"
  widths = "4 widths {(after_widths - after_top).ms()} ms"
  joining = "{joined.size} joined {(finished - after_widths).ms()} ms"
  Console.print("{shape} ride, {obstacles}: {times}, {widths}, {joining}")
}

fn main() {
  for shape in Shape.all {
    items = shape.items(item_count)
    convert(shape, items)
    for min_width in [1, 100, 100_000] {
      run(shape, items, min_width, max_width: none)
      run(shape, items, min_width, max_width: min_width * 3 / 2)
    }

    for obstacles in Obstacles.all { run_ride(shape, items[..item_count / 2], obstacles) }
  }
}
