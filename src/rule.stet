// The kinds of rule, and what it takes to keep each.
import ./limit { Limit, excess }
import ./recipe { Field, Part, Reading, Recipe }

must not panic

// `number` is kept as it was written, since it's only printed. A rule's position gives its order.
pub data Rule { number: Text, condition: Condition }

pub type Condition =
  | required(Field)
  | range(field: Field, low: Limit, high: Limit)  // Both ends are allowed.
  | interlock(Interlock)

// Wherever `trigger` is above its threshold, `limited` has a maximum. The limited field is either
// in the same step as the trigger, or in the batch, which is there at every step.
pub data Interlock { trigger: Field, above: Limit, limited: Field, at_most: Limit }
  where limited.part == trigger.part or limited.part is :batch

// The part of a recipe to each of whose steps the rule applies.
pub fn Rule.part(self) -> Part {
  match @condition {
    :required(field) | :range(field, _, _) => field.part
    :interlock(interlock) => interlock.trigger.part
  }
}

// A rule is never kept on the strength of a value that's missing, or that isn't a number.
pub fn Rule.is_kept(self, recipe: Recipe, step: Size) -> Bool {
  require step < recipe.steps(@part())
  claim if result {
    every field: Field {
      if @reads(field) { recipe.setpoint(field, step) is not none }
    }
  }

  match @condition {
    :required(field) => recipe.setpoint(field, step) is not none
    :range(field, low, high) => {
      :number(value) = recipe.reading(field, step) else return false
      excess(value, low) >= 0 and excess(value, high) <= 0
    }
    :interlock(interlock) => {
      :number(trigger) = recipe.reading(interlock.trigger, step) else return false
      :number(limited) = recipe.reading(interlock.limited, step) else return false
      excess(trigger, interlock.above) <= 0 or excess(limited, interlock.at_most) <= 0
    }
  }
}

pub spec fn Rule.reads(self, field: Field) -> Bool {
  match @condition {
    :required(own) | :range(own, _, _) => field == own
    :interlock(interlock) => field == interlock.trigger or field == interlock.limited
  }
}
