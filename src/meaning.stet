// What it means for a recipe to obey any rule that a plant can write. It's stated on the stored
// setpoints, in Fahrenheit and in seconds, and without the code that looks up, converts and
// compares them, so that a slip in that can't hide.
part proofs/meaning

import ./check
import ./exact { Exact }
import ./limit { Limit, excess }
import ./recipe { Field, Recipe }
import ./rule { Band, Condition, Interlock, Rule }
import ./safety
import ./units { Setpoint, Unit }

pub proof fn kept_exactly_when_obeyed(rule: Rule, recipe: Recipe) {
  require safety.has_fitting_units(recipe), is_allowed(rule.condition)
  claim check.is_kept_throughout(rule, recipe) == obeys(recipe, rule.condition)

  match rule.condition {
    :required(field) => required_is_obeyed(rule, recipe, field)
    :range(field, low, high) => range_is_obeyed(rule, recipe, field, low, high)
    :interlock(interlock) => interlock_is_obeyed(rule, recipe, interlock)
    :band(band) => band_is_obeyed(rule, recipe, band)
  }
}

pub spec fn obeys(recipe: Recipe, condition: Condition) -> Bool {
  match condition {
    :required(field) => every stored in setpoints(recipe, field) { stored is not none }
    :range(field, low, high) => every stored in setpoints(recipe, field) {
      measure(stored) is some(value) and level(low) <= value <= level(high)
    }
    :interlock(interlock) => every i, trigger in setpoints(recipe, interlock.trigger) {
      every j, limited in setpoints(recipe, interlock.limited) {
        if i == j or interlock.trigger.part != interlock.limited.part {
          obeys_interlock(interlock, trigger, limited)
        }
      }
    }
    :band(band) => every i in 0..recipe.segments.size { obeys_band(band, recipe, i) }
  }
}

spec fn obeys_interlock(interlock: Interlock, trigger: Setpoint?, limited: Setpoint?) -> Bool {
  cause = measure(trigger) else return false
  effect = measure(limited) else return false
  most = if interlock.restriction is :at_most(limit) { level(limit) } else { 0 }
  not (cause > level(interlock.above) and effect > most)
}

spec fn obeys_band(band: Band, recipe: Recipe, index: Int) -> Bool {
  segment = recipe.segments.get(index) else return false
  room = in_common_unit(68 * scale, :fahrenheit)
  previous = if index == 0 { room } else { measure(recipe.segments[index - 1].soak) }
  start = previous else return false
  soak = measure(segment.soak) else return false
  ramp = measure(segment.ramp) else return false
  not (passes_through(band, start, soak) and ramp > level(band.at_most))
}

spec fn passes_through(band: Band, start: Int, soak: Int) -> Bool {
  opaque

  is_this_way = if band.direction is :heating { soak > start } else { soak < start }
  overlap = min(max(start, soak), level(band.high)) - max(min(start, soak), level(band.low))
  is_this_way and overlap > 0
}

// How a rule is written, in a plant's file and by `--rules`.
pub spec fn line_of(rule: Rule) -> [u8] {
  opaque

  "rule " + rule.number.digits + ": " + words_of(rule.condition)
}

pub spec fn words_of(condition: Condition) -> [u8] {
  opaque

  match condition {
    :required(field) => field.label + " must be set"
    :range(field, low, high) =>
      field.label + " must be from " + written(low) + " to " + written(high)
    :interlock(Interlock { trigger, above, limited, restriction: :at_most(most) }) => trigger.label
      + " above "
      + written(above)
      + " limits "
      + limited.label
      + " to "
      + written(most)
    :interlock(Interlock { trigger, above, limited, restriction: :forbidden }) =>
      trigger.label + " above " + written(above) + " forbids " + limited.label
    :band(Band { direction, low, high, at_most }) => (if direction is :heating {
      "heating between "
    } else {
      "cooling between "
    })
      + written(low)
      + " and "
      + written(high)
      + " limits ramp rate to "
      + written(at_most)
  }
}

spec fn written(limit: Limit) -> [u8] { limit.digits + " " + limit.unit.symbol }

// Each limit suits its field, and the ends are in order. An interlock ties two fields, but not the
// kiln's to the mixer's, and only forbids an additive.
pub spec fn is_allowed(condition: Condition) -> Bool {
  opaque

  match condition {
    :required(_) => true
    :range(field, low, high) =>
      suits(low, field) and suits(high, field) and level(low) <= level(high)
    :interlock(Interlock { trigger, above, limited, restriction }) => suits(above, trigger)
      and trigger != limited
      and (trigger, limited) is not (:speed, :ramp | :soak | :hold)
        | (:ramp | :soak | :hold, :speed)
      and if restriction is :at_most(most) { suits(most, limited) } else { limited.part is :batch }
    :band(Band { low, high, at_most, .. }) => suits(low, :soak)
      and suits(high, :soak)
      and suits(at_most, :ramp)
      and level(low) < level(high)
  }
}

spec fn suits(limit: Limit, field: Field) -> Bool { limit.unit.quantity == field.quantity }

spec fn setpoints(recipe: Recipe, field: Field) -> [Setpoint?] {
  match field {
    :ramp => recipe.segments.map(segment => segment.ramp)
    :soak => recipe.segments.map(segment => segment.soak)
    :hold => recipe.segments.map(segment => segment.hold)
    :speed => recipe.speeds
    :deflocculant => [recipe.additives.deflocculant]
    :binder => [recipe.additives.binder]
    :fiber => [recipe.additives.fiber]
    :pore_former => [recipe.additives.pore_former]
  }
}

// A setpoint and a limit are both whole numbers of 1 / `scale`.
const scale = 10_000 << 24

spec fn measure(stored: Setpoint?) -> Int? {
  opaque

  setpoint = try stored
  number = try Exact.of_half(setpoint.value)
  in_common_unit(number.signed() * 10_000, setpoint.unit)
}

spec fn level(limit: Limit) -> Int {
  opaque

  in_common_unit(limit.amount * (1 << 24), limit.unit)
}

// Converts to fifths of a °F, to fifths of a °F per minute, or to seconds.
spec fn in_common_unit(number: Int, unit: Unit) -> Int {
  match unit {
    :celsius => 9 * number + 5 * 32 * scale
    :celsius_per_minute => 9 * number
    :celsius_per_second => 9 * 60 * number
    :fahrenheit | :fahrenheit_per_minute => 5 * number
    :fahrenheit_per_second => 5 * 60 * number
    :minutes => 60 * number
    :seconds | :rpm | :percent => number
  }
}
