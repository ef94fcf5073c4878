// What a pass means for the kiln and the batch. It's stated on the stored setpoints, in both
// scales, and without the rules or the conversions, so that a slip in those can't hide. Changing a
// built-in limit means changing it here too.
part proofs/safety

import ./built_in
import ./check
import ./exact { Exact, binary_scale }
import ./panel_file
import ./recipe { Additives, Recipe, Segment, has_fitting_units }
import ./units { Setpoint }

pub proof fn file_passes_exactly_when_safe(bytes: [u8]) {
  claim if panel_file.decode(bytes) returns recipe {
    (check.first_violation(built_in.rules, recipe) is none) == is_safe(recipe)
  }

  if panel_file.decode(bytes) returns recipe { passes_exactly_when_safe(recipe) }
}

pub spec fn is_safe(recipe: Recipe) -> Bool {
  every segment in recipe.segments { is_safe_segment(segment) }
    and every speed in recipe.speeds { is_safe_speed(speed, recipe.additives) }
    and are_safe_additives(recipe.additives)
}

spec fn are_safe_additives(additives: Additives) -> Bool {
  is_between(additives.deflocculant, 0, 1)
    and is_between(additives.binder, 0, 5)
    and is_between(additives.fiber, 0, 3)
    and is_between(additives.pore_former, 0, 20)
}

spec fn is_safe_segment(segment: Segment) -> Bool {
  ramp = segment.ramp else return false
  soak = segment.soak else return false
  hold = segment.hold else return false
  ramp_value = stored(ramp) else return false
  degrees = stored(soak) else return false
  hold_value = stored(hold) else return false

  is_per_second = ramp.unit is :celsius_per_second | :fahrenheit_per_second
  per_hour = ramp_value * if is_per_second { 3600 } else { 60 }
  seconds = hold_value * if hold.unit is :seconds { 1 } else { 60 }

  in_scale(ramp, 15, 27) <= per_hour <= in_scale(ramp, 900, 1620)
    and in_scale(soak, 20, 68) <= degrees <= in_scale(soak, 1300, 2372)
    and 0 <= seconds <= 12 * 3600 * binary_scale
    and not (degrees > in_scale(soak, 1100, 2012) and per_hour > in_scale(ramp, 300, 540))
    and not (degrees > in_scale(soak, 1250, 2282) and per_hour > in_scale(ramp, 150, 270))
}

spec fn is_safe_speed(speed: Setpoint?, additives: Additives) -> Bool {
  is_between(speed, 10, 1500)
    and (is_between(speed, 10, 600) or is_between(additives.fiber, 0, 0))
    and (is_between(speed, 10, 900) or is_between(additives.pore_former, 0, 0))
}

spec fn is_between(field: Setpoint?, low: Int, high: Int) -> Bool {
  field is some(setpoint)
    and stored(setpoint) is some(value)
    and low * binary_scale <= value <= high * binary_scale
}

// Picks the figure for the scale that the setpoint is stored in.
spec fn in_scale(setpoint: Setpoint, celsius: Int, fahrenheit: Int) -> Int {
  is_fahrenheit = setpoint.unit is :fahrenheit | :fahrenheit_per_minute | :fahrenheit_per_second
  binary_scale * if is_fahrenheit { fahrenheit } else { celsius }
}

spec fn stored(setpoint: Setpoint) -> Int? {
  if Exact.of_half(setpoint.value) is some(exact) { exact.signed() } else { none }
}
