// Ties the built-in rules to `is_safe`, one part of a recipe at a time.
part of safety

proof fn passes_exactly_when_safe(recipe: Recipe) {
  require has_fitting_units(recipe)
  claim (check.first_violation(built_in.rules, recipe) is none) == is_safe(recipe)

  prove every step in 0..recipe.segments.size {
    is_safe_segment(recipe.segments[step]) == keeps_segment_rules(recipe, step)
  } by {
    segment_rules_are_safety(recipe, step)
  }

  prove every step in 0..recipe.speeds.size {
    if keeps_batch_rules(recipe) {
      is_safe_speed(recipe.speeds[step], recipe.additives) == keeps_stage_rules(recipe, step)
    }
  } by {
    stage_rules_are_safety(recipe, step)
  }

  batch_rules_are_safety(recipe)
  rules_by_part(recipe)
}

proof fn rules_by_part(recipe: Recipe) {
  claim (every rule in built_in.rules { check.is_kept_throughout(rule, recipe) })
    == (every step in 0..recipe.segments.size { keeps_segment_rules(recipe, step) }
      and every step in 0..recipe.speeds.size { keeps_stage_rules(recipe, step) }
      and keeps_batch_rules(recipe))
}

proof fn segment_rules_are_safety(recipe: Recipe, step: Size) {
  require has_fitting_units(recipe), step < recipe.segments.size
  claim is_safe_segment(recipe.segments[step]) == keeps_segment_rules(recipe, step)
}

proof fn stage_rules_are_safety(recipe: Recipe, step: Size) {
  require has_fitting_units(recipe), step < recipe.speeds.size
  claim if keeps_batch_rules(recipe) {
    is_safe_speed(recipe.speeds[step], recipe.additives) == keeps_stage_rules(recipe, step)
  }
}

proof fn batch_rules_are_safety(recipe: Recipe) {
  require has_fitting_units(recipe)
  claim are_safe_additives(recipe.additives) == keeps_batch_rules(recipe)
}

spec fn keeps_segment_rules(recipe: Recipe, step: Int) -> Bool {
  keeps(recipe, 1, step)
    and keeps(recipe, 2, step)
    and keeps(recipe, 3, step)
    and keeps(recipe, 9, step)
    and keeps(recipe, 10, step)
    and keeps(recipe, 11, step)
    and keeps(recipe, 17, step)
    and keeps(recipe, 18, step)
}

spec fn keeps_stage_rules(recipe: Recipe, step: Int) -> Bool {
  keeps(recipe, 4, step)
    and keeps(recipe, 12, step)
    and keeps(recipe, 19, step)
    and keeps(recipe, 20, step)
}

spec fn keeps_batch_rules(recipe: Recipe) -> Bool {
  keeps(recipe, 5, 0)
    and keeps(recipe, 6, 0)
    and keeps(recipe, 7, 0)
    and keeps(recipe, 8, 0)
    and keeps(recipe, 13, 0)
    and keeps(recipe, 14, 0)
    and keeps(recipe, 15, 0)
    and keeps(recipe, 16, 0)
}

spec fn keeps(recipe: Recipe, number: Int, step: Int) -> Bool {
  built_in.rules.get(number - 1) is some(rule)
    and 0 <= step < recipe.steps(rule.part())
    and rule.is_kept(recipe, step)
}
