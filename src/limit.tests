import ./samples { limit_of, set }

// -1, 0 or 1, as the stored value is below, on or above the limit.
fn side(value: F64, unit: Unit, limit: Str) -> Int {
  working = set(value, unit).to_working() else panic("the value is finite")
  difference = excess(working, limit_of(limit))
  if difference < 0 { -1 } else if difference == 0 { 0 } else { 1 }
}

test read_amount {
  "0"                         => 0
  "0.0001"                    => 1
  "0.075"                     => 750
  "2012.50"                   => 20_125_000
  "2.5"                       => 25_000
  "65504.0000"                => 655_040_000
  "0000000000000000000000007" => 70_000
}

test "anything but an unsigned decimal, up to 65504 and with four places, is refused" {
  digits = each(
    "",
    ".",
    ".5",
    "5.",
    "1.2.3",
    "-0",
    "+1",
    "1.-1",
    "1e3",
    "1,000",
    "1_000",
    "0x1",
    "٣",
    "inf",
    "0.00001",
    "1.00000",
    "65504.0001",
    "65505",
    "9223372036854775807",
    "18446744073709551617",
  )
  expect Limit.read("{digits} rpm", :speed) fails :bad_number
}

test "a limit takes exactly the units of its quantity, and keeps its spelling" {
  (unit, quantity) = (each(Unit.all), each(Quantity.all))
  text = "01.50 {unit.symbol}"
  if unit.quantity == quantity {
    expect Limit.read(text, quantity).unit == unit and Limit.read(text, quantity).text() == text
  } else {
    expect Limit.read(text, quantity) fails :wrong_unit(_)
  }
}

test "a number that runs into its unit is blamed only if it's bad" (amount: Amount) {
  unit = each(Unit.all)
  (whole, fraction) = (amount / decimal_scale, (amount % decimal_scale).zero_pad(4))
  for good in ["{whole}", "0{whole}.{fraction}", "{whole}.{fraction[..1]}"] {
    expect Limit.read(good + unit.symbol, unit.quantity) fails BadLimit.wrong_unit(_)
  }

  for bad in ["", "-{whole}", "{whole}.", "{whole}.{fraction}0", "{max_whole + 1 + whole}"] {
    expect Limit.read(bad + unit.symbol, unit.quantity) fails :bad_number
  }
}

test "a number that runs into anything but a unit of its quantity is a bad number" {
  (unit, quantity) = (each(Unit.all), each(Quantity.all))
  expect Limit.read("5{unit.symbol}x", quantity) fails :bad_number
  if unit.quantity != quantity {
    expect Limit.read("5{unit.symbol}", quantity) fails :bad_number
  }
}

expect Limit.read(each("5", "5 ", "5  °C", "5 C", "5 ºC", "5 °C "), :temperature) fails :wrong_unit(
  _
)

test side {
  0.3, :percent, "0.3 %"                           => 1
  0.3, :percent, "0.3001 %"                        => -1
  0.3003, :percent, "0.3001 %"                     => 1
  0.45, :fahrenheit_per_minute, "0.45 °F/min"      => -1
  0.45, :fahrenheit_per_minute, "0.4499 °F/min"    => 1
  600.0, :celsius, "1112 °F"                       => 0
  600.0, :celsius, "1111.9999 °F"                  => 1
  600.0, :celsius, "1112.0001 °F"                  => -1
  0.0, :fahrenheit, "0 °C"                         => -1
  2.5, :celsius_per_minute, "0.075 °F/s"           => 0
  -0.0, :minutes, "0 s"                            => 0
  65_504.0, :celsius_per_second, "65504 °C/s"      => 0
  65_504.0, :celsius_per_second, "65503.9999 °C/s" => 1
  -65_504.0, :celsius_per_second, "65504 °C/s"     => -1
}

test "two limits are compared across units" {
  expect limit_of("100 °F").is_below(limit_of("38 °C"))
    and not limit_of("38 °C").is_below(limit_of("100 °F"))
  expect not limit_of("68 °F").is_below(limit_of("20 °C"))
    and not limit_of("20 °C").is_below(limit_of("68 °F"))
}
