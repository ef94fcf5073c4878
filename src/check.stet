// Applies a list of rules to a recipe.
import ./recipe { Recipe }
import ./rule { Rule }

must only panic explicitly

// A rule's position in its list, and the segment or stage that breaks it. Both count from 0.
pub data Violation { rule: Size, step: Size }

// Returns every violation, in the order of the rules, and for each rule in the order of the steps.
pub fn full_pass(rules: [Rule], recipe: Recipe) -> List<Violation> {
  var found = List<Violation>()
  for index, rule in rules {
    for step in 0..recipe.steps(rule.part()) {
      if not rule.is_kept(recipe, step) { found.push(Violation { rule: index, step }) }
    }
  }

  found
}
