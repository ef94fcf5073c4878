// Puts rules and violations into words.
import ./check { Violation }
import ./recipe { Field, Reading, Recipe }
import ./rule { Band, Condition, Interlock, Rule }
import ./spelling
import ./units { Setpoint, Working }

must only panic explicitly

// Enough for six digits of the smallest setpoint, which is 2^-24 s, or about 1e-9 min.
const max_places = 15

// As in "rule 4, stage 2: mixer speed is missing, but mixer speed must be set".
pub fn describe_violation(rules: [Rule], recipe: Recipe, violation: Violation) -> Text {
  require violation.rule_index < rules.size
  require violation.step < recipe.steps(rules[violation.rule_index].part())

  spec number = rules[violation.rule_index].number.digits
  claim match rules[violation.rule_index].part() {
    :segment => result.starts_with("rule {number}, segment {violation.step + 1}: ")
    :stage => result.starts_with("rule {number}, stage {violation.step + 1}: ")
    :batch => result.starts_with("rule {number}: ")
  }

  // It names each value that the rule reads, as it is in the step that's at fault.
  claim every field: Field {
    if rules[violation.rule_index].reads(field) {
      result.contains(describe_field(recipe, field, violation.step))
    }
  }

  rule = rules[violation.rule_index]
  step = violation.step
  place = match rule.part() {
    :segment => ", segment {step + 1}"
    :stage => ", stage {step + 1}"
    :batch => ""
  }

  values = match rule.condition {
    :required(field) | :range(field, _, _) => describe_field(recipe, field, step)
    :interlock(Interlock { trigger, limited, .. }) =>
      "{describe_field(recipe, trigger, step)} and {describe_field(recipe, limited, step)}"
    :band(_) => {
      start = describe_setpoint("start temperature", recipe.start(step))
      "{start}, {describe_field(recipe, :soak, step)} and {describe_field(recipe, :ramp, step)}"
    }
  }

  "rule {rule.number.digits}{place}: {values}, but {describe_condition(rule.condition)}"
}

pub fn list_rules(rules: [Rule]) -> Text {
  var lines = ""
  for rule in rules { lines.add("{describe_rule(rule)}\n") }
  lines
}

pub fn describe_rule(rule: Rule) -> Text {
  claim result == spelling.line_of(rule)

  "rule {rule.number.digits}: {describe_condition(rule.condition)}"
}

fn describe_condition(condition: Condition) -> Text {
  claim result == spelling.words_of(condition)

  match condition {
    :required(field) => "{field.label} must be set"
    :range(field, low, high) => "{field.label} must be from {low.text()} to {high.text()}"
    :interlock(Interlock { trigger, above, limited, restriction }) => {
      cause = "{trigger.label} above {above.text()}"
      match restriction {
        :at_most(most) => "{cause} limits {limited.label} to {most.text()}"
        :forbidden => "{cause} forbids {limited.label}"
      }
    }
    :band(Band { direction, low, high, at_most }) =>
      "{direction.name} between {low.text()} and {high.text()} limits ramp rate to {at_most.text()}"
  }
}

fn describe_field(recipe: Recipe, field: Field, step: Size) -> Text {
  require field.part is :batch or step < recipe.steps(field.part)
  claim if recipe.setpoint(field, step) is none { result == "{field.label} is missing" }
  claim if recipe.setpoint(field, step)?.to_working() is some(working) {
    result == "{field.label} is {describe_number(working)}"
  }

  describe_setpoint(field.label, recipe.setpoint(field, step))
}

fn describe_setpoint(label: Str, stored: Setpoint?) -> Text {
  value = match Reading.of(stored) {
    :missing => "missing"
    :not_finite(setpoint) => if setpoint.value.to_f32().is_nan() {
      "not a number"
    } else {
      "infinite"
    }
    :number(working) => describe_number(working)
  }

  "{label} is {value}"
}

// The value as the panel stores it, and then in the working unit if that's another.
fn describe_number(working: Working) -> Text {
  stored = working.to_stored()
  as_stored = "{decimal_text(F64(stored.value.to_f32()))} {stored.unit.symbol}"
  unit = stored.unit.quantity.working_unit
  if unit == stored.unit { return as_stored }
  "{as_stored} ({decimal_text(F64(working.ticks) / F64(units.ticks_per_unit))} {unit.symbol})"
}

// Six significant digits. A value that's just past a built-in limit never looks as if it were on
// it, but one that's just past a plant's can: 2232 °F is above 1222.22 °C, and is shown as that.
fn decimal_text(number: F64) -> Text {
  // The largest number is 65,504 °C/s in °C/min, which has only one digit too many.
  if number.abs() >= 1_000_000.0 { return ((number / 10.0).round() * 10.0).to_fixed(0) }

  var places = 0, scaled = number.abs()
  while 0.0 < scaled < 100_000.0 and places < max_places {
    scaled *= 10.0
    places += 1
  }

  number.to_fixed(places).without_trailing_zeros()
}
