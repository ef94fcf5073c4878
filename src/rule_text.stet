// Reads one rule from its line in a plant's file. It's the reverse of `wording.describe_rule`.
import ./allowed
import ./built_in
import ./limit { BadLimit, Limit }
import ./recipe { Field }
import ./rule { Band, Condition, Direction, Interlock, Restriction, Rule, RuleNumber, can_tie }
import ./spelling
import ./wording

must only panic explicitly

const max_number = 999

pub table BadRule | message: Str {
  unknown_form    | "this isn't one of the forms of a rule, written with single spaces"
  bad_number      | "a plant's rule needs a number from 9 to 999"
  reworded        | "rules 1 to 8 can only be given exactly as --rules prints them"
  unknown_field   | "this names a field that a recipe doesn't have"
  backward_range  | "the range's low end is above its high end"
  backward_band   | "the band's first temperature must be below its second"
  cannot_tie      | "an interlock needs two different fields, and can't tie the kiln to the mixer"
  not_an_additive | "only an additive can be forbidden"
}

BadRule is Shown {
  fn text(self) -> Text { @message }
}

pub fn read(line: Str) -> Rule fails BadRule | BadLimit {
  // No part of the line is passed over or changed.
  claim if succeeds { spelling.line_of(result) == line }
  claim if succeeds { allowed.is_allowed(result.condition) }
  claim if succeeds { 1 <= result.number.value <= 999 }
  claim if succeeds and result.number.value <= 8 {
    result == built_in.required[result.number.value - 1]
  }

  (digits, words) = split(after("rule ", line), ": ")
  number = RuleNumber.read(digits) else fail BadRule.bad_number
  if number.value < 1 or number.value > max_number { fail BadRule.bad_number }
  if built_in.required.get(number.value - 1) is some(required) {
    if line != wording.describe_rule(required) { fail BadRule.reworded }
    return required
  }

  Rule { number, condition: read_condition(words) }
}

fn read_condition(words: Str) -> Condition fails BadRule | BadLimit {
  claim if succeeds {
    spelling.words_of(result) == words and allowed.is_allowed(result)
  }

  if words.cut_text(" must be from ") is (label, some(ends)) { return read_range(label, ends) }
  if words.cut_text(" above ") is (label, some(rest)) { return read_interlock(label, rest) }
  if words.strip_prefix("heating between ") is some(rest) { return read_band(:heating, rest) }
  read_band(:cooling, after("cooling between ", words))
}

// `ends` is as in "68 °F to 1300 °C".
fn read_range(label: Str, ends: Str) -> Condition fails BadRule | BadLimit {
  claim if succeeds { spelling.words_of(result) == label + " must be from " + ends }
  claim if succeeds { allowed.is_allowed(result) }

  field = read_field(label)
  (first, second) = split(ends, " to ")
  (low, high) = (Limit.read(first, field.quantity), Limit.read(second, field.quantity))
  if high.is_below(low) { fail BadRule.backward_range }
  :range(field, low, high)
}

// `rest` is as in "600 rpm forbids fiber" or "3 % limits ramp rate to 2 °C/min".
fn read_interlock(label: Str, rest: Str) -> Condition fails BadRule | BadLimit {
  claim if succeeds { spelling.words_of(result) == label + " above " + rest }
  claim if succeeds { allowed.is_allowed(result) }

  if rest.cut_text(" forbids ") is (threshold, some(additive)) {
    forbidden = read_field(additive)
    if forbidden.part is not :batch { fail BadRule.not_an_additive }
    return tie(read_field(label), threshold, forbidden, :forbidden)
  }

  (threshold, effect) = split(rest, " limits ")
  (other, most) = split(effect, " to ")
  limited = read_field(other)
  tie(read_field(label), threshold, limited, :at_most(Limit.read(most, limited.quantity)))
}

fn tie(trigger: Field, threshold: Str, limited: Field, take restriction: Restriction) -> Condition
    fails BadRule | BadLimit {
  if not can_tie(trigger, limited) { fail BadRule.cannot_tie }
  above = Limit.read(threshold, trigger.quantity)
  :interlock(Interlock { trigger, above, limited, restriction })
}

// `rest` is as in "550 °C and 600 °C limits ramp rate to 2 °C/min".
fn read_band(direction: Direction, rest: Str) -> Condition fails BadRule | BadLimit {
  claim if succeeds {
    spelling.words_of(result) == direction.name + " between " + rest
  }

  claim if succeeds { allowed.is_allowed(result) }

  (ends, most) = split(rest, " limits ramp rate to ")
  (first, second) = split(ends, " and ")
  (low, high) = (Limit.read(first, :temperature), Limit.read(second, :temperature))
  if not low.is_below(high) { fail BadRule.backward_band }
  :band(Band { direction, low, high, at_most: Limit.read(most, :ramp) })
}

fn read_field(label: Str) -> Field fails BadRule {
  claim if succeeds { result.label == label }

  for field in Field.all {
    if field.label == label { return field }
  }

  fail :unknown_field
}

fn after(prefix: Str, text: Str) -> Str fails BadRule {
  text.strip_prefix(prefix) else fail :unknown_form
}

fn split(text: Str, separator: Str) -> (Str, Str) fails BadRule {
  (left, some(right)) = text.cut_text(separator) else fail :unknown_form
  (left, right)
}
