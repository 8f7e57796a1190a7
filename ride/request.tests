fn text_of(problem: RideProblem) -> Text { "{problem}" }

test text_of {
  :scale_out_of_range            => "the scale isn't a positive, finite number"
  :sample_out_of_range(4)        => "sample 4 is infinite, or too large for the scale"
  :position_falls(4)             => "the position falls at sample 4"
  :scale_too_coarse(4)           => "the scale is too coarse to show that sample 4 has moved"
  :total_too_large(4)            => "a total that ends with sample 4 doesn't fit in 64 bits"
  :min_width_out_of_range        => "a minimum width isn't finite, or is too large for the scale"
  :max_width_out_of_range        => "the maximum width isn't finite, or is too large for the scale"
  :longest_step_out_of_range     => "the longest step isn't finite, or is too large for the scale"
  :barrier_out_of_range(4)       => "barrier 4 isn't finite, or is too large for the scale"
  :range_backward(4)             => "barrier 4 ends before it begins"

  :joining_distance_out_of_range => "the joining distance isn't finite, or is too large for the scale"
}
