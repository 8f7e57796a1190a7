// A run of consecutive items, and the order in which such runs rank.

import big { Integer }
import ./proofs/density { density, density_keeps_order }

// The indexes `start..end`, which leaves out `end`.
pub data Span { start: Size, end: Size }

// The items `start..end`, which leaves out `end`, with their total amount and total width.
pub data Stretch { start: Size, end: Size, amount: Int, width: Int }

// The amount for each unit of width, as the nearest float. A denser stretch never has a lower one,
// but may have the same, so compare with `is_denser_than` instead.
pub fn Stretch.average(self) -> F64 {
  // Making each total a float first would round a large one, and could put averages out of order.
  // This is only none for a width of 0, which no search returns.
  Integer.from_int(@amount).divide_to_float(Integer.from_int(@width)) else F64(@amount) / 0.0
}

// Whether this stretch has the higher average, compared exactly.
pub fn Stretch.is_denser_than(self, other: Stretch) -> Bool {
  claim if @width > 0 and other.width > 0 { result == (density_of(self) > density_of(other)) } by {
    density_keeps_order(other.amount, other.width, @amount, @width)
  }

  i128(@amount) * other.width > i128(other.amount) * @width
}

// The higher average wins, then the earlier start, and then the earlier end.
pub fn beats(a: Stretch, b: Stretch) -> Bool {
  claim if a.width > 0 and b.width > 0 { result == not holds_off(b, density_of(a), a.start, a.end) }

  if b.is_denser_than(a) { return false }
  a.is_denser_than(b) or a.start < b.start or (a.start == b.start and a.end < b.end)
}

pub spec fn density_of(stretch: Stretch) -> Int { density(stretch.amount, stretch.width) }

// Whether `leader` isn't beaten by the stretch `start..end`, whose density is `rival`.
pub spec fn holds_off(leader: Stretch, rival: Int, start: Int, end: Int) -> Bool {
  is_first = leader.start < start or (leader.start == start and leader.end <= end)
  rival < density_of(leader) or (rival == density_of(leader) and is_first)
}

// Whether the span shares an item with `start..end`, or is empty and strictly inside it.
pub spec fn Span.cuts(self, start: Int, end: Int) -> Bool { start < @end and @start < end }

// Whether `start..end` is inside one of the spans.
pub spec fn is_covered(spans: [Span], start: Int, end: Int) -> Bool {
  any span in spans { span.start <= start and end <= span.end }
}
