// What it means for a recipe to obey any rule that a plant can write. It's stated on the stored
// setpoints, in Fahrenheit and in seconds, and without the code that looks up, converts and
// compares them, so that a slip in that can't hide.
part proofs/meaning

import ./allowed { is_allowed }
import ./check
import ./common_unit { in_common_unit, level, measure, scale }
import ./limit { Limit, excess }
import ./recipe { Field, Recipe, has_fitting_units, measures }
import ./rule { Band, Condition, Interlock, Rule }
import ./units { Setpoint }

pub proof fn kept_exactly_when_obeyed(rule: Rule, recipe: Recipe) {
  require has_fitting_units(recipe), is_allowed(rule.condition)
  claim check.is_kept_throughout(rule, recipe) == obeys(recipe, rule.condition)

  match rule.condition {
    :required(field) => required_is_obeyed(rule, recipe, field)
    :range(field, low, high) => range_is_obeyed(rule, recipe, field, low, high)
    :interlock(interlock) => interlock_is_obeyed(rule, recipe, interlock)
    :band(band) => band_is_obeyed(rule, recipe, band)
  }
}

pub spec fn obeys(recipe: Recipe, condition: Condition) -> Bool {
  match condition {
    :required(field) => every stored in setpoints(recipe, field) { stored is not none }
    :range(field, low, high) => every stored in setpoints(recipe, field) {
      measure(stored) is some(value) and level(low) <= value <= level(high)
    }
    :interlock(interlock) => every i, trigger in setpoints(recipe, interlock.trigger) {
      every j, limited in setpoints(recipe, interlock.limited) {
        if i == j or interlock.trigger.part != interlock.limited.part {
          obeys_interlock(interlock, trigger, limited)
        }
      }
    }
    :band(band) => every i in 0..recipe.segments.size { obeys_band(band, recipe, i) }
  }
}

spec fn obeys_interlock(interlock: Interlock, trigger: Setpoint?, limited: Setpoint?) -> Bool {
  cause = measure(trigger) else return false
  effect = measure(limited) else return false
  most = if interlock.restriction is :at_most(limit) { level(limit) } else { 0 }
  not (cause > level(interlock.above) and effect > most)
}

spec fn obeys_band(band: Band, recipe: Recipe, index: Int) -> Bool {
  segment = recipe.segments.get(index) else return false
  room = in_common_unit(68 * scale, :fahrenheit)
  previous = if index == 0 { room } else { measure(recipe.segments[index - 1].soak) }
  start = previous else return false
  soak = measure(segment.soak) else return false
  ramp = measure(segment.ramp) else return false
  not (passes_through(band, start, soak) and ramp > level(band.at_most))
}

spec fn passes_through(band: Band, start: Int, soak: Int) -> Bool {
  opaque

  is_this_way = if band.direction is :heating { soak > start } else { soak < start }
  overlap = min(max(start, soak), level(band.high)) - max(min(start, soak), level(band.low))
  is_this_way and overlap > 0
}

spec fn setpoints(recipe: Recipe, field: Field) -> [Setpoint?] {
  match field {
    :ramp => recipe.segments.map(segment => segment.ramp)
    :soak => recipe.segments.map(segment => segment.soak)
    :hold => recipe.segments.map(segment => segment.hold)
    :speed => recipe.speeds
    :deflocculant => [recipe.additives.deflocculant]
    :binder => [recipe.additives.binder]
    :fiber => [recipe.additives.fiber]
    :pore_former => [recipe.additives.pore_former]
  }
}
