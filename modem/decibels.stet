// Ratios of powers, in integer arithmetic.

pub type Decibels = Decimal(1)

const fraction_bits = 16

// Returns 10 log10(power / reference), rounded down. Before that, it's right to 0.001 dB.
pub fn of_ratio(power: Int, reference: Int) -> Decibels {
  require power > 0, reference > 0

  // A doubling is 3.0103 dB.
  Decibels.units(
    ((Int(log2(power)) - Int(log2(reference))) * 30_103).floor_div(1000 << fraction_bits)
  )
}

// Squaring a number doubles its logarithm, so each squaring gives one more bit after the point.
fn log2(n: Int) -> u32 {
  require n > 0

  whole = n.bit_width() - 1
  var mantissa = u32.wrap((u64(n) <<% (63 - whole)) >> 32)  // From 1 up to 2, in 31 places.
  var fraction = u16(0)
  for bit in reverse 0..fraction_bits {
    square = u64(mantissa) * u64(mantissa)
    carry = square >> 63
    fraction |= u16(carry) <<% bit
    mantissa = u32.wrap(square >> (31 + Int(carry)))
  }

  u32(whole << fraction_bits) + u32(fraction)
}
