// Setpoints as the panels store them, and their conversion to the working units.
//
// The conversion is done in integers, and never rounds. So 2372 °F is exactly 1300 °C, and a limit
// falls in the same place whichever unit a panel uses.
import half { F16 }
import ./exact { Exact }

must not panic

pub table Quantity | working_unit: Unit {
  temperature      | :celsius
  time             | :minutes
  ramp             | :celsius_per_minute
  speed            | :rpm
  ratio            | :percent
}

// A step of 1 in a unit is `size` 180ths of the working unit, and `zero` is what it reads when the
// working unit reads 0.
pub table Unit          | quantity: Quantity | symbol: Str | size: Int | zero: Int {
  celsius               | :temperature       | "°C"        | 180       | 0
  fahrenheit            | :temperature       | "°F"        | 100       | 32
  minutes               | :time              | "min"       | 180       | 0
  seconds               | :time              | "s"         | 3         | 0
  celsius_per_minute    | :ramp              | "°C/min"    | 180       | 0
  fahrenheit_per_minute | :ramp              | "°F/min"    | 100       | 0
  celsius_per_second    | :ramp              | "°C/s"      | 10_800    | 0
  fahrenheit_per_second | :ramp              | "°F/s"      | 6000      | 0
  rpm                   | :speed             | "rpm"       | 180       | 0
  percent               | :ratio             | "%"         | 180       | 0
}

// How many ticks make one working unit. 180 is the least that both 9 and 60 divide.
pub const ticks_per_unit = 180 * exact.binary_scale

pub data Setpoint { value: F16, unit: Unit }

// A finite setpoint in the working unit. It keeps the stored sign, since 0 and -0 have equal ticks.
pub type Working { pub readonly ticks: Int, stored_unit: Unit, is_stored_negative: Bool }
  claim (@ticks / @stored_unit.size + @stored_unit.zero * exact.binary_scale).abs()
    <= 65_504 * exact.binary_scale

// Returns none for an infinity or a NaN, which have no value in any unit.
pub fn Setpoint.to_working(self) -> Working? {
  claim (result is none) == (Exact.of_half(@value) is none)
  claim if result is some(working) { working.to_stored() == self }
  claim if result is some(working) and Exact.of_half(@value) is some(stored) {
    is_conversion(stored.signed(), @unit, working.ticks)
  }

  stored = try Exact.of_half(@value)
  Working {
    ticks: (stored.signed() - @unit.zero * exact.binary_scale) * @unit.size,
    stored_unit: @unit,
    is_stored_negative: stored.is_negative,
  }
}

pub fn Working.to_stored(self) -> Setpoint {
  signed = @ticks / @stored_unit.size + @stored_unit.zero * exact.binary_scale
  stored = Exact { is_negative: @is_stored_negative, magnitude: signed.abs() }
  Setpoint { value: stored.to_half(), unit: @stored_unit }
}

// The textbook formulas, written without the table above. `stored` is in 2^-24ths.
pub spec fn is_conversion(stored: Int, unit: Unit, ticks: Int) -> Bool {
  given = stored * 180
  match unit {
    :celsius | :minutes | :celsius_per_minute | :rpm | :percent => ticks == given
    :fahrenheit => 9 * ticks == 5 * (given - 32 * ticks_per_unit)
    :seconds => 60 * ticks == given
    :fahrenheit_per_minute => 9 * ticks == 5 * given
    :celsius_per_second => ticks == 60 * given
    :fahrenheit_per_second => 9 * ticks == 5 * 60 * given
  }
}
