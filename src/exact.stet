// The exact value of a 16-bit float, as an integer. Every finite one is a whole number of 2^-24ths,
// so nothing that's computed from it has to round.
import half { F16 }

must not panic

// How many of the smallest 16-bit float make 1.
pub const binary_scale = 1 << 24

// The size of a finite 16-bit float, in 2^-24ths.
pub type Magnitude = Int where 0 <= it <= 65_504 * binary_scale

// The sign is kept apart, so that -0 isn't confused with 0.
pub data Exact { is_negative: Bool, magnitude: Magnitude }

const sign_bit = 0x8000
const infinity_bits = 0x7c00
const fraction_bits = 10

// Returns none for an infinity or a NaN.
pub fn Exact.of_half(value: F16) -> Exact? {
  claim (result is none) == (Int(value.bits()) % sign_bit >= infinity_bits)
  claim if result is some(exact) { exact.to_half() == value }
  claim if result is some(exact) { exact.signed() == ieee_value(Int(value.bits())) }

  bits = Int(value.bits())
  unsigned = bits % sign_bit
  if unsigned >= infinity_bits { return none }

  // Subnormals and the smallest normal numbers are both one step apart, so they share a shift of 0.
  shift = max((unsigned >> fraction_bits) - 1, 0)
  significand = unsigned - (shift << fraction_bits)
  Exact { is_negative: bits >= sign_bit, magnitude: significand << shift }
}

// Rounds toward zero if the magnitude has more digits than a 16-bit float holds.
pub fn Exact.to_half(self) -> F16 {
  shift = max(u64(@magnitude).bit_width() - (fraction_bits + 1), 0)
  unsigned = (shift << fraction_bits) + (@magnitude >> shift)
  F16.from_bits(u16(if @is_negative { sign_bit + unsigned } else { unsigned }))
}

// The value in 2^-24ths.
pub fn Exact.signed(self) -> Int {
  if @is_negative { -@magnitude } else { @magnitude }
}

// IEEE 754's formula for a finite 16-bit float, in 2^-24ths: 2^(exponent - 15) × 1.fraction, or for
// an exponent of 0, 2^-14 × 0.fraction.
spec fn ieee_value(bits: Int) -> Int {
  (sign, exponent, fraction) = (bits / 32_768, bits / 1024 % 32, bits % 1024)
  size = if exponent <= 0 { fraction } else { (1024 + fraction) << (exponent - 1) }
  if sign == 1 { -size } else { size }
}
