// What's reported when the panel left a field blank. It's stated on the recipe's own fields, and
// without the rules' way of looking them up, so that a slip in that can't hide.
import ./built_in
import ./check { Violation }
import ./recipe { Field, Recipe }
import ./rule { Rule }

// Whatever else is wrong with the recipe, the quick check stops at a field that really is blank.
pub proof fn blank_is_found_first(rules: [Rule], recipe: Recipe, field: Field, step: Size) {
  require begins_with_required(rules)
  require is_blank(recipe, field, step)
  claim check.first_violation(rules, recipe) is some(first)
    and required_by(rules, first) is some(named)
    and is_blank(recipe, named, first.step)
}

// The full pass finds a field missing exactly where it's blank.
pub proof fn every_blank_is_found(rules: [Rule], recipe: Recipe, field: Field, step: Size) {
  require begins_with_required(rules)
  claim is_blank(recipe, field, step) == any violation in check.full_pass(rules, recipe) {
    required_by(rules, violation) == field and violation.step == step
  }

  prove rules[Int(field)].condition == :required(field)
}

// `plant_file.parse` claims the same of a plant's rules.
pub proof fn built_in_rules_begin_with_required() { claim begins_with_required(built_in.rules) }

// The first eight rules say that each field must be set.
pub spec fn begins_with_required(rules: [Rule]) -> Bool {
  rules.size >= 8 and every i in 0..8 { rules[i].condition is :required(field) and Int(field) == i }
}

pub spec fn is_blank(recipe: Recipe, field: Field, step: Int) -> Bool {
  match field {
    :ramp => recipe.segments.get(step) is some(segment) and segment.ramp is none
    :soak => recipe.segments.get(step) is some(segment) and segment.soak is none
    :hold => recipe.segments.get(step) is some(segment) and segment.hold is none
    :speed => 0 <= step < recipe.speeds.size and recipe.speeds[step] is none
    :deflocculant => step == 0 and recipe.additives.deflocculant is none
    :binder => step == 0 and recipe.additives.binder is none
    :fiber => step == 0 and recipe.additives.fiber is none
    :pore_former => step == 0 and recipe.additives.pore_former is none
  }
}

// The field that has to be set, if that's the kind of rule that was broken.
pub spec fn required_by(rules: [Rule], violation: Violation) -> Field? {
  if rules.get(violation.rule_index)?.condition is some(:required(field)) { field } else { none }
}
