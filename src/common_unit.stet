// The values of setpoints and limits, in Fahrenheit and in seconds, for claims to compare. They're
// stated without the conversions to the working units, so that a slip in those can't hide.
import ./exact { Exact }
import ./limit { Limit }
import ./units { Setpoint, Unit }

// A setpoint and a limit are both whole numbers of 1 / `scale`.
pub const scale = 10_000 << 24

pub spec fn measure(stored: Setpoint?) -> Int? {
  opaque

  setpoint = try stored
  number = try Exact.of_half(setpoint.value)
  in_common_unit(number.signed() * 10_000, setpoint.unit)
}

pub spec fn level(limit: Limit) -> Int {
  opaque

  in_common_unit(limit.amount * (1 << 24), limit.unit)
}

// Converts to fifths of a °F, to fifths of a °F per minute, or to seconds.
pub spec fn in_common_unit(number: Int, unit: Unit) -> Int {
  match unit {
    :celsius => 9 * number + 5 * 32 * scale
    :celsius_per_minute => 9 * number
    :celsius_per_second => 9 * 60 * number
    :fahrenheit | :fahrenheit_per_minute => 5 * number
    :fahrenheit_per_second => 5 * 60 * number
    :minutes => 60 * number
    :seconds | :rpm | :percent => number
  }
}
