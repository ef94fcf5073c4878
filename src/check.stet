// Applies a list of rules to a recipe.
import ./recipe { Recipe }
import ./rule { Rule }

must only panic explicitly

// A rule's position in its list, and the segment or stage that breaks it. Both count from 0.
pub data Violation { rule_index: Size, step: Size }

// Returns every violation, in the order of the rules, and for each rule in the order of the steps.
pub fn full_pass(rules: [Rule], recipe: Recipe) -> List<Violation> {
  claim every violation in result {
    is_violation(rules, recipe, violation.rule_index, violation.step)
  }

  claim every index in 0..rules.size {
    every step in 0..recipe.steps(rules[index].part()) {
      rules[index].is_kept(recipe, step) or result.has(Violation { rule_index: index, step })
    }
  }

  claim every i in 1..result.size {
    is_before(result[i - 1], result[i].rule_index, result[i].step)
  }

  var found = List<Violation>()
  for index, rule in rules {
    for step in 0..recipe.steps(rule.part()) {
      if not rule.is_kept(recipe, step) { found.push(Violation { rule_index: index, step }) }
    }
  }

  found
}

// Stops at the first violation, and allocates nothing.
pub fn first_violation(rules: [Rule], recipe: Recipe) -> Violation? {
  claim same as first_of_full_pass
  claim (result is none) == every rule in rules { is_kept_throughout(rule, recipe) }
  claim if result is some(first) { is_violation(rules, recipe, first.rule_index, first.step) }

  // Nothing that comes before it is broken.
  claim every index in 0..rules.size {
    every step in 0..recipe.steps(rules[index].part()) {
      if result is some(first)
          and is_before(Violation { rule_index: index, step }, first.rule_index, first.step) {
        rules[index].is_kept(recipe, step)
      }
    }
  }

  claim never allocates

  for index, rule in rules {
    invariant full_pass.given(rules, recipe).after(index).found == []

    for step in 0..recipe.steps(rule.part()) {
      invariant full_pass.given(rules, recipe).after(index, step).found == []

      if not rule.is_kept(recipe, step) {
        violation = Violation { rule_index: index, step }

        // The full pass only adds behind it, for the rest of this rule and then for the later ones.
        prove every j in step + 1..recipe.steps(rule.part()) + 1 {
          full_pass.given(rules, recipe).after(index, j).found.first() == violation
        }

        prove every i in index + 1..rules.size + 1 {
          full_pass.given(rules, recipe).after(i).found.first() == violation
        } by {
          if i > index + 1 { rule_keeps_first(rules, recipe, i - 1, violation) }
        }

        return violation
      }
    }
  }

  none
}

fn first_of_full_pass(rules: [Rule], recipe: Recipe) -> Violation? {
  full_pass(rules, recipe).first()
}

pub spec fn is_kept_throughout(rule: Rule, recipe: Recipe) -> Bool {
  every step in 0..recipe.steps(rule.part()) { rule.is_kept(recipe, step) }
}

pub spec fn is_violation(rules: [Rule], recipe: Recipe, index: Int, step: Int) -> Bool {
  0 <= index < rules.size
    and 0 <= step < recipe.steps(rules[index].part())
    and not rules[index].is_kept(recipe, step)
}

spec fn is_before(violation: Violation, index: Int, step: Int) -> Bool {
  violation.rule_index < index or (violation.rule_index == index and violation.step < step)
}

// Once the full pass has found a violation, applying one more rule leaves that one in front.
proof fn rule_keeps_first(rules: [Rule], recipe: Recipe, index: Int, first: Violation) {
  require 0 <= index < rules.size
  require full_pass.given(rules, recipe).reaches(index + 1)
  require full_pass.given(rules, recipe).after(index).found.first() == first
  claim full_pass.given(rules, recipe).after(index + 1).found.first() == first

  prove every step in 0..recipe.steps(rules[index].part()) + 1 {
    full_pass.given(rules, recipe).after(index, step).found.first() == first
  }
}
