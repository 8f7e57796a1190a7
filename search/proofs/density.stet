// Lets proofs treat an average as one whole number, so that they needn't multiply fractions out.

// Two averages whose widths fit in an Int are equal, or else differ by more than 2^-126. So keeping
// 126 binary places leaves them in exactly the same order.
pub spec fn density(amount: Int, width: Int) -> Int {
  opaque

  if width > 0 { (amount * (1 << 126)).floor_div(width) } else { 0 }
}

proof fn density_is_floor(amount: Int, width: Int) {
  require width > 0
  claim density(amount, width) * width <= amount * (1 << 126) < (density(amount, width) + 1) * width
}

pub proof fn density_keeps_order(a: Int, a_width: Int, b: Int, b_width: Int) {
  require 0 < a_width <= Int.max_value(), 0 < b_width <= Int.max_value()
  claim (density(a, a_width) < density(b, b_width)) == (a * b_width < b * a_width)

  of_a = density(a, a_width)
  of_b = density(b, b_width)
  both = a_width * b_width

  // Scale each density's bounds by the other width, so that both are over one denominator.
  density_is_floor(a, a_width)
  density_is_floor(b, b_width)
  product_grows(a_width, b_width, Int.max_value(), Int.max_value())
  mul_monotonic(of_a * a_width, a * (1 << 126), b_width)
  mul_monotonic(of_b * b_width, b * (1 << 126), a_width)
  mul_monotonic(a * (1 << 126) + 1, (of_a + 1) * a_width, b_width)
  mul_monotonic(b * (1 << 126) + 1, (of_b + 1) * b_width, a_width)
  if of_a < of_b { mul_monotonic(of_a + 1, of_b, both) } else { mul_monotonic(of_b, of_a, both) }
}

// The average of a whole is between those of its two parts.
pub spec fn is_between(left: Int, whole: Int, right: Int) -> Bool {
  left < whole < right or left > whole > right or (left == whole and whole == right)
}

pub proof fn joined_is_between(a: Int, a_width: Int, b: Int, b_width: Int) {
  require a_width > 0, b_width > 0, a_width + b_width <= Int.max_value()
  claim is_between(density(a, a_width), density(a + b, a_width + b_width), density(b, b_width))

  density_keeps_order(a, a_width, a + b, a_width + b_width)
  density_keeps_order(a + b, a_width + b_width, a, a_width)
  density_keeps_order(b, b_width, a + b, a_width + b_width)
  density_keeps_order(a + b, a_width + b_width, b, b_width)
}
