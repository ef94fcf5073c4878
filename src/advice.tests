// Follows README.md's way to allow a typed value, from the report's words to a new limit.
import ./amendment
import ./check { Violation }
import ./published
import ./samples { changed, set, stoneware }
import ./units { Setpoint }
import ./wording

type Way = up | down

// The smallest value in a report has this many places.
const places = 13

// These are README.md's steps, so change them together.
fn advised_limit(reported: Str, way: Way) -> Text {
  (whole, fraction) = reported.cut('.')
  value = "{whole}{(fraction else "").pad_end(places, '0')}".to_int() else panic("it's a number")
  fourth_place = 10.pow(places - 4)
  amount = if way is :up { value.ceil_div(fourth_place) } else { value / fourth_place }
  "{amount / 10_000}.{(amount % 10_000).zero_pad(4)}"
}

fn reported(stored: Setpoint) -> Text {
  recipe = changed(stoneware(), :pore_former, 0, stored)
  line = wording.describe_violation(published.rules, recipe, Violation { rule: 15, step: 0 })
  line.trim_prefix("rule 16: pore former is ").cut(' ').0
}

test "a typed 12.2 % passes under the limit that's advised for it" {
  typed = set(12.2, :percent)
  limit = advised_limit(reported(typed), :up)
  rules = amendment.apply(published.rules, "rule 16: pore former must be from 0 % to {limit} %")
  expect check.first_violation(rules, changed(stoneware(), :pore_former, 0, typed)) is none
}
