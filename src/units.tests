fn ticks_of(value: F64, unit: Unit) -> Int? {
  Setpoint { value: F16.from_f64(value), unit }.to_working()?.ticks
}

test "known conversions are exact" {
  expect ticks_of(32.0, :fahrenheit) == 0
  expect ticks_of(-40.0, :fahrenheit) == -40 * ticks_per_unit
  expect ticks_of(2372.0, :fahrenheit) == 1300 * ticks_per_unit
  expect ticks_of(90.0, :seconds) == 3 * ticks_per_unit / 2
  expect ticks_of(0.125, :celsius_per_second) == 15 * ticks_per_unit / 2
  expect ticks_of(0.75, :fahrenheit_per_second) == 25 * ticks_per_unit

  // A rate is a difference of temperatures, so the 32 doesn't come into it.
  expect ticks_of(18.0, :fahrenheit_per_minute) == 10 * ticks_per_unit
}

test "every finite bit pattern comes back from every unit" {
  unit = each(Unit.all)
  var converted = 0
  for bits in 0..=0xffff {
    setpoint = Setpoint { value: F16.from_bits(u16(bits)), unit }
    working = setpoint.to_working() else continue
    expect working.to_stored() == setpoint
    converted += 1
  }

  expect converted == 65_536 - 2048  // The rest are infinities and NaNs.
}

test "a working unit measures its own quantity, and needs no conversion" {
  quantity = each(Quantity.all)
  expect quantity.working_unit.quantity == quantity
  expect ticks_of(7.0, quantity.working_unit) == 7 * ticks_per_unit
}
