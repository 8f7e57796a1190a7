// What a caller passes in, and why it may be refused.

// The amount is the item's whole contribution, such as the height gained, and not a rate. The width
// has to be positive.
pub data Item { amount: Int, width: Int }

// A level, such as a height or a meter's reading, at a position, such as a distance or a time.
pub data Sample { position: F64, level: F64 }

// `:before(i)` stands between items i - 1 and i, so a stretch may have either but not both.
// `:item(i)` keeps item i out of every stretch.
pub type Barrier = before(Int) | item(Int)

// Which average is the best.
pub type Goal = highest | lowest

pub data Options {
  goal: Goal = :highest,
  // The most that a stretch's width may be.
  max_width: Int? = none,
  // What no stretch may cross, in any order.
  barriers: List<Barrier> = [],
}

// Each Int is the index of the item or the sample at fault.
pub type Problem =
  | width_not_positive(Int)
  | total_too_large(Int)
  | barrier_out_of_range(Barrier)
  | sample_out_of_range(Int)
  | scale_out_of_range

pub Problem is Shown {
  fn text(self) -> LogLine {
    match self {
      :width_not_positive(index) => "the width of item {index} isn't positive"
      :total_too_large(index) => "a total that ends with item {index} doesn't fit in 64 bits"
      :barrier_out_of_range(:before(index) | :item(index)) =>
        "the barrier at {index} is outside the items"
      :sample_out_of_range(index) => "sample {index} isn't a number, or is too large for the scale"
      :scale_out_of_range => "the scale isn't a positive, finite number"
    }
  }
}
