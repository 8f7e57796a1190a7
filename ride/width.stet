// Measures a step by its own width, which doesn't depend on how its two ends are rounded.

import big { Integer }
import ../ride_rules { own_width }
import ../search/samples { coarse, scaled }

// The width from `from` to `to` in whole units, or none if it's too large for the scale.
pub fn scaled_width(from: F64, to: F64, scale: F64) -> Int? {
  claim result == own_width(from, to, scale)

  // Subtracting only loses digits if the step crosses 0, or one end is over twice the other. A ride
  // has room for about 130 such steps, so it hardly matters that they take longer.
  width = to - from
  if to - width == from and from + width == to {
    scaled(width, scale)
  } else {
    scaled_exactly(from, to, scale)
  }
}

// Rounds the true difference as `scaled` would, if a float could hold it.
pub fn scaled_exactly(from: F64, to: F64, scale: F64) -> Int? {
  top = (try shifted(to)).sub(try shifted(from)).mul(try shifted(scale))
  bottom = Integer.from_int(1).shl(2 * places)
  product = try top.divide_to_float(bottom)
  whole = try product.round().to_int()
  if product.abs() < coarse { return whole }
  (try top.div_rounded(bottom, :half_up)).to_int()
}

// No float has this many binary places, even if it's written out to all of its 53 digits.
const places = 1200

// The number times 2^places, which is whole. It's none if the number isn't finite.
fn shifted(number: F64) -> Integer? {
  (fraction, exponent) = number.frexp()
  (try Integer.from_float(fraction.ldexp(53))).shl(exponent - 53 + places)
}
