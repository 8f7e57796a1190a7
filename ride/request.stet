// What a caller passes in to search a ride, and why it may be refused.

import ../search/input { Goal }

// Widths are in the samples' own units.
pub data RideOptions {
  goal: Goal = :highest,
  // The most that a stretch's width may be.
  max_width: F64? = none,
}

// Each Int is an index in the caller's list of samples.
pub type RideProblem =
  | scale_out_of_range
  | sample_out_of_range(Int)
  | position_falls(Int)
  | scale_too_coarse(Int)
  | total_too_large(Int)
  | min_width_out_of_range
  | max_width_out_of_range

pub RideProblem is Shown {
  fn text(self) -> LogLine {
    match self {
      :scale_out_of_range => "the scale isn't a positive, finite number"
      :sample_out_of_range(index) => "sample {index} is infinite, or too large for the scale"
      :position_falls(index) => "the position falls at sample {index}"
      :scale_too_coarse(index) => "the scale is too coarse to show that sample {index} has moved"
      :total_too_large(index) => "a total that ends with sample {index} doesn't fit in 64 bits"
      :min_width_out_of_range => "a minimum width isn't finite, or is too large for the scale"
      :max_width_out_of_range => "the maximum width isn't finite, or is too large for the scale"
    }
  }
}
