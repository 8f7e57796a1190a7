// What a caller passes in to search a ride, and why it may be refused.

import ../search/input { Goal }

// A stretch may begin or end at a point, or at the edge of a range. It may not have a point
// strictly inside it, or overlap a range.
pub type RideBarrier = point(F64) | range(F64, F64)

// Widths and positions are in the samples' own units.
pub data RideOptions {
  goal: Goal = :highest,
  // The most that a stretch's width may be.
  max_width: F64? = none,
  // A step that's wider than this is a dropout, and is in no stretch. It's the difference between
  // the step's positions that's rounded, so steps of the same width are treated alike.
  longest_step: F64? = none,
  // What no stretch may cross. They may overlap, be in any order, and lie outside the recording.
  barriers: List<RideBarrier> = [],
}

// Each Int is an index in the caller's list of samples, or of barriers.
pub type RideProblem =
  | scale_out_of_range
  | sample_out_of_range(Int)
  | position_falls(Int)
  | scale_too_coarse(Int)
  | total_too_large(Int)
  | min_width_out_of_range
  | max_width_out_of_range
  | longest_step_out_of_range
  | barrier_out_of_range(Int)
  | range_backward(Int)
  | joining_distance_out_of_range

pub RideProblem is Shown {
  fn text(self) -> LogLine {
    match self {
      :scale_out_of_range => "the scale isn't a positive, finite number"
      :sample_out_of_range(index) => "sample {index} is infinite, or too large for the scale"
      :position_falls(index) => "the position falls at sample {index}"
      :scale_too_coarse(index) => "the scale is too coarse to show that sample {index} has moved"
      :total_too_large(index) => "a total that ends with sample {index} doesn't fit in 64 bits"
      :min_width_out_of_range => "a minimum width isn't finite, or is too large for the scale"
      :max_width_out_of_range => "the maximum width isn't finite, or is too large for the scale"
      :longest_step_out_of_range => "the longest step isn't finite, or is too large for the scale"
      :barrier_out_of_range(index) => "barrier {index} isn't finite, or is too large for the scale"
      :range_backward(index) => "barrier {index} ends before it begins"
      :joining_distance_out_of_range =>
        "the joining distance isn't finite, or is too large for the scale"
    }
  }
}
