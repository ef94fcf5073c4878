test "every bit pattern has the value that the half library gives it" {
  for bits in 0..=0xffff {
    value = F16.from_bits(u16(bits))
    expected = F64(value.to_f32())
    if Exact.of_half(value) is some(exact) {
      expect F64(exact.signed()) / F64(binary_scale) == expected
      expect exact.to_half() == value
    } else {
      expect expected.is_nan() or expected.abs() == F64.infinity()
    }
  }
}

test "the ends of the range" {
  expect Exact.of_half(F16.from_bits(0x0001)) == Exact { is_negative: false, magnitude: 1 }
  expect Exact.of_half(F16.from_bits(0x8000)) == Exact { is_negative: true, magnitude: 0 }
  expect Exact.of_half(F16.from_bits(0x7bff))?.magnitude == 65_504 * binary_scale
  expect Exact.of_half(F16.from_bits(0x7c00)) is none
}
