// What a caller passes in, and why it may be refused.

// The amount is the item's whole contribution, such as the height gained, and not a rate. The width
// has to be positive.
pub data Item { amount: Int, width: Int }

pub data Options {
  // The most that a stretch's width may be.
  max_width: Int? = none,
}

// Each case holds the index of the item at fault.
pub type Problem = width_not_positive(Int) | total_too_large(Int)

pub Problem is Shown {
  fn text(self) -> LogLine {
    match self {
      :width_not_positive(index) => "the width of item {index} isn't positive"
      :total_too_large(index) => "a total that ends with item {index} doesn't fit in 64 bits"
    }
  }
}
