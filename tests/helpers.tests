// What tests of any part of the package may use.

import ../search/input { Item, Sample }

pub const nan = 0.0 / 0.0

pub fn items_of(pairs: [(Int, Int)]) -> List<Item> {
  pairs.map(((amount, width)) => Item { amount, width })
}

pub fn samples_of(pairs: [(F64, F64)]) -> List<Sample> {
  pairs.map(((position, level)) => Sample { position, level })
}

// How a call ended, as a value that can be compared with a model's.
pub type Outcome<T, E> = answered(T) | refused(E)

pub fn outcome_of<T, E>(call: fn() -> T fails E) -> Outcome<T, E> {
  :answered(call() catch problem { return :refused(problem) })
}

pub fn Outcome.problem<T, E: Copy>(self) -> E? {
  if self is :refused(problem) { problem } else { none }
}
