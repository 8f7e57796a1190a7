// Turns the caller's measurements into whole units, and whole units back into floats. The package
// does all of its scaling and rounding here.

import big { Integer }
import ./ride_rules { own_width }
import ./search/input { Sample }

// A float has this many binary digits, so it holds every whole number up to `most_exact`.
const float_digits = 53
const most_exact = 1 << float_digits

// From here up, a float has no room for a half, and then it starts to skip whole numbers.
const halves_end = F64(most_exact / 2)

// A negative scale would turn each climb into a descent, and let falling positions through.
pub fn is_usable_scale(scale: F64) -> Bool { scale > 0.0 and scale.is_finite() }

// A measurement in whole units, or none if it isn't finite or is too large.
pub fn scaled(number: F64, scale: F64) -> Int? {
  product = number * scale
  whole = try product.round().to_int()
  if product.abs() < halves_end { return whole }

  // `mul_add` only rounds at the end, so this is exactly what the product lost.
  lost = number.mul_add(scale, -product)

  // A half goes in the product's direction, whichever sign `lost` has.
  correction = if product > 0.0 { lost.round_half_ceiling() } else { -(-lost).round_half_ceiling() }
  whole.checked_add(try correction.to_int())
}

// A sample in whole units.
pub data WholeSample { position: Int, level: Int }

pub fn scaled_sample(sample: Sample, scale: F64) -> WholeSample? {
  WholeSample {
    position: try scaled(sample.position, scale),
    level: try scaled(sample.level, scale),
  }
}

// The width from `from` to `to` in whole units, or none if it's too large for the scale. It doesn't
// depend on how the two ends are rounded.
pub fn scaled_width(from: F64, to: F64, scale: F64) -> Int? {
  claim result == own_width(from, to, scale)

  // Subtracting only loses digits if the step crosses 0, or one end is over twice the other. A
  // ride's positions rise, and can only double 64 times between half a unit and the largest Int.
  // Counting both sides of 0, that leaves room for about 130 such steps, so it hardly matters that
  // they're slow.
  width = to - from
  if to - width == from and from + width == to {
    scaled(width, scale)
  } else {
    scaled_exactly(from, to, scale)
  }
}

// Rounds the true difference as `scaled` would, if a float could hold it.
pub fn scaled_exactly(from: F64, to: F64, scale: F64) -> Int? {
  top = (try shifted(to)).sub(try shifted(from)).mul(try shifted(scale))
  bottom = Integer.from_int(1).shl(2 * places)
  product = try top.divide_to_float(bottom)
  whole = try product.round().to_int()
  if product.abs() < halves_end { return whole }
  (try top.div_rounded(bottom, :half_up)).to_int()
}

// The float that's nearest to `units / scale`.
pub fn unscaled(units: Int, scale: F64) -> F64 {
  // Making a larger total a float first would round twice, and a whole answer could be off by 1.
  if not (-most_exact <= units <= most_exact)
      and parts_of(scale) is some((digits, exponent))
      and Integer.from_int(units).divide_to_float(digits) is some(quotient) {
    return quotient.ldexp(-exponent)
  }

  F64(units) / scale
}

// No float has this many binary places, even if it's written out to all of its digits.
const places = 1200

// The number times 2^places, which is whole. It's none if the number isn't finite.
fn shifted(number: F64) -> Integer? {
  (digits, exponent) = try parts_of(number)
  digits.shl(exponent + places)
}

// The number's digits as a whole number, and the power of 2 that they're multiplied by. It's none
// if the number isn't finite.
fn parts_of(number: F64) -> (Integer, Int)? {
  (fraction, exponent) = number.frexp()
  (try Integer.from_float(fraction.ldexp(float_digits)), exponent - float_digits)
}
