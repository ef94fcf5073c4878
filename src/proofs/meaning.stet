// Ties each kind of rule to `obeys`.
part of meaning

proof fn required_is_obeyed(rule: Rule, recipe: Recipe, field: Field) {
  require has_fitting_units(recipe), rule.condition == :required(field)
  claim check.is_kept_throughout(rule, recipe) == obeys(recipe, rule.condition)
}

proof fn range_is_obeyed(rule: Rule, recipe: Recipe, field: Field, low: Limit, high: Limit) {
  require has_fitting_units(recipe), is_allowed(rule.condition)
  require rule.condition == :range(field, low, high)
  claim check.is_kept_throughout(rule, recipe) == obeys(recipe, rule.condition)

  prove every step in 0..recipe.steps(field.part) {
    rule.is_kept(recipe, step)
      == (measure(setpoints(recipe, field)[step]) is some(value)
        and level(low) <= value <= level(high))
  } by {
    compares_alike(recipe.setpoint(field, step), low)
    compares_alike(recipe.setpoint(field, step), high)
  }
}

proof fn interlock_is_obeyed(rule: Rule, recipe: Recipe, interlock: Interlock) {
  require has_fitting_units(recipe), is_allowed(rule.condition)
  require rule.condition == :interlock(interlock)
  claim check.is_kept_throughout(rule, recipe) == obeys(recipe, rule.condition)

  triggers = setpoints(recipe, interlock.trigger)
  limiteds = setpoints(recipe, interlock.limited)
  prove every step in 0..recipe.steps(rule.part()) {
    rule.is_kept(recipe, step) == obeys_interlock(
      interlock,
      triggers[if interlock.trigger.part is :batch { 0 } else { step }],
      limiteds[if interlock.limited.part is :batch { 0 } else { step }],
    )
  } by {
    interlock_step(rule, recipe, interlock, step)
  }
}

proof fn interlock_step(rule: Rule, recipe: Recipe, interlock: Interlock, step: Size) {
  require has_fitting_units(recipe), is_allowed(rule.condition)
  require rule.condition == :interlock(interlock), step < recipe.steps(rule.part())
  claim rule.is_kept(recipe, step) == obeys_interlock(
    interlock,
    recipe.setpoint(interlock.trigger, step),
    recipe.setpoint(interlock.limited, step),
  )

  compares_alike(recipe.setpoint(interlock.trigger, step), interlock.above)
  if interlock.restriction is :at_most(most) {
    compares_alike(recipe.setpoint(interlock.limited, step), most)
  }
}

proof fn band_is_obeyed(rule: Rule, recipe: Recipe, band: Band) {
  require has_fitting_units(recipe), is_allowed(rule.condition)
  require rule.condition == :band(band)
  claim check.is_kept_throughout(rule, recipe) == obeys(recipe, rule.condition)

  prove every step in 0..recipe.segments.size {
    rule.is_kept(recipe, step) == obeys_band(band, recipe, step)
  } by {
    band_step(rule, recipe, band, step)
  }
}

proof fn band_step(rule: Rule, recipe: Recipe, band: Band, step: Size) {
  require has_fitting_units(recipe), is_allowed(rule.condition)
  require rule.condition == :band(band), step < recipe.segments.size
  claim rule.is_kept(recipe, step) == obeys_band(band, recipe, step)

  prove if step == 0 {
    measure(recipe.start(step)) == in_common_unit(68 * scale, :fahrenheit)
  }

  enters_alike(band, recipe.start(step), recipe.segments[step].soak)
  compares_alike(recipe.segments[step].ramp, band.at_most)
}

proof fn enters_alike(band: Band, start: Setpoint?, soak: Setpoint?) {
  require is_allowed(:band(band))
  require measures(start, :temperature), measures(soak, :temperature)
  claim (start?.to_working() is none) == (measure(start) is none)
  claim (soak?.to_working() is none) == (measure(soak) is none)
  claim if start?.to_working() is some(first) and soak?.to_working() is some(second) {
    measure(start) is some(x)
      and measure(soak) is some(y)
      and band.is_entered(first, second) == passes_through(band, x, y)
  }

  orders_alike(start, soak)
  compares_alike(start, band.low)
  compares_alike(start, band.high)
  compares_alike(soak, band.low)
  compares_alike(soak, band.high)
}

proof fn compares_alike(stored: Setpoint?, limit: Limit) {
  require measures(stored, limit.unit.quantity)
  claim (stored?.to_working() is none) == (measure(stored) is none)
  claim if stored?.to_working() is some(working) and measure(stored) is some(value) {
    (excess(working, limit) > 0) == (value > level(limit))
      and (excess(working, limit) < 0) == (value < level(limit))
  }
}

proof fn orders_alike(a: Setpoint?, b: Setpoint?) {
  require measures(a, :temperature), measures(b, :temperature)
  claim if a?.to_working() is some(first) and b?.to_working() is some(second) {
    measure(a) is some(x)
      and measure(b) is some(y)
      and (first.ticks < second.ticks) == (x < y)
      and (first.ticks > second.ticks) == (x > y)
  }
}
