// A run of consecutive items, and the order in which such runs rank.

// The indexes `start..end`, which leaves out `end`.
pub data Span { start: Size, end: Size }

// The items `start..end`, which leaves out `end`, with their total amount and total width.
pub data Stretch { start: Size, end: Size, amount: Int, width: Int }

// The amount for each unit of width. It's rounded, so compare with `is_denser_than` instead.
pub fn Stretch.average(self) -> F64 { F64(@amount) / F64(@width) }

// Whether this stretch has the higher average, compared exactly.
pub fn Stretch.is_denser_than(self, other: Stretch) -> Bool {
  i128(@amount) * other.width > i128(other.amount) * @width
}

// The higher average wins, then the earlier start, and then the earlier end.
pub fn beats(a: Stretch, b: Stretch) -> Bool {
  if b.is_denser_than(a) { return false }
  a.is_denser_than(b) or a.start < b.start or (a.start == b.start and a.end < b.end)
}
