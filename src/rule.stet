// The kinds of rule, and what it takes to keep each.
import ./limit { Limit, excess }
import ./recipe { Field, Part, Reading, Recipe }
import ./units { Working }

must not panic

pub data Rule { number: RuleNumber, condition: Condition }

// A number is printed as its `digits`, such as "009", and is compared by its `value`.
pub type RuleNumber { pub readonly digits: Text, pub readonly value: Int }
  claim @value == value_of_digits(@digits, 10)

pub type Condition =
  | required(Field)
  | range(field: Field, low: Limit, high: Limit)  // Both ends are allowed.
  | interlock(Interlock)
  | band(Band)

// Wherever `trigger` is above its threshold, `limited` is restricted. The two fields are in the
// same step, or one is in the batch, which is there at every step.
pub data Interlock { trigger: Field, above: Limit, limited: Field, restriction: Restriction }
  where can_tie(trigger, limited)

// `forbidden` means the same as a maximum of 0, in other words.
pub type Restriction = at_most(Limit) | forbidden

// Limits the ramp of each segment that moves in `direction` through any temperature that's strictly
// between `low` and `high`.
pub data Band { direction: Direction, low: Limit, high: Limit, at_most: Limit }

pub type Direction = heating | cooling

pub fn RuleNumber.read(digits: Str) -> RuleNumber? {
  RuleNumber { digits, value: try digits.parse_digits(10) }
}

pub fn can_tie(a: Field, b: Field) -> Bool {
  a != b and (a.part == b.part or a.part is :batch or b.part is :batch)
}

// The part of a recipe to each of whose steps the rule applies.
pub fn Rule.part(self) -> Part {
  match @condition {
    :required(field) | :range(field, _, _) => field.part
    :interlock(Interlock { trigger, limited, .. }) => if trigger.part is :batch {
      limited.part
    } else {
      trigger.part
    }
    :band(_) => :segment
  }
}

// Whether the two are about the same thing, whatever their limits, bands and units.
pub fn Rule.is_like(self, other: Rule) -> Bool {
  match (@condition, other.condition) {
    (:required(a), :required(b)) | (:range(a, _, _), :range(b, _, _)) => a == b
    (:interlock(a), :interlock(b)) => a.trigger == b.trigger and a.limited == b.limited
    (:band(a), :band(b)) => a.direction == b.direction
    else => false
  }
}

// A rule is never kept on the strength of a value that's missing, or that isn't a number.
pub fn Rule.is_kept(self, recipe: Recipe, step: Size) -> Bool {
  require step < recipe.steps(@part())
  claim if result {
    every field: Field {
      if @reads(field) { recipe.setpoint(field, step) is not none }
    }
  }

  match @condition {
    :required(field) => recipe.setpoint(field, step) is not none
    :range(field, low, high) => {
      :number(value) = recipe.reading(field, step) else return false
      excess(value, low) >= 0 and excess(value, high) <= 0
    }
    :interlock(interlock) => {
      :number(trigger) = recipe.reading(interlock.trigger, step) else return false
      :number(limited) = recipe.reading(interlock.limited, step) else return false
      if excess(trigger, interlock.above) <= 0 { return true }
      match interlock.restriction {
        :at_most(most) => excess(limited, most) <= 0
        :forbidden => limited.ticks <= 0
      }
    }
    :band(band) => {
      :number(start) = Reading.of(recipe.start(step)) else return false
      :number(soak) = recipe.reading(:soak, step) else return false
      :number(ramp) = recipe.reading(:ramp, step) else return false
      not band.is_entered(start, soak) or excess(ramp, band.at_most) <= 0
    }
  }
}

pub spec fn Rule.reads(self, field: Field) -> Bool {
  match @condition {
    :required(own) | :range(own, _, _) => field == own
    :interlock(interlock) => field == interlock.trigger or field == interlock.limited
    :band(_) => field is :soak | :ramp
  }
}

pub fn Band.is_entered(self, start: Working, soak: Working) -> Bool {
  (cold, hot) = match @direction {
    :heating => (start, soak)
    :cooling => (soak, start)
  }

  cold.ticks < hot.ticks and excess(cold, @high) < 0 and excess(hot, @low) > 0
}
