// Follows README.md's way to allow a typed value, from the report's words to a new limit.
import half { F16 }
import ./amendment
import ./check { Violation }
import ./limit { Limit, excess }
import ./published
import ./samples { changed, set, stoneware }
import ./units { Setpoint }
import ./wording

type Way = up | down

// The smallest value in a report has this many places.
const places = 13

// These are README.md's steps, so change them together.
fn advised_limit(reported: Str, way: Way) -> Text {
  (whole, fraction) = reported.cut('.')
  value = "{whole}{(fraction else "").pad_end(places, '0')}".to_int() else panic("it's a number")
  fourth_place = 10.pow(places - 4)
  amount = if way is :up { value.ceil_div(fourth_place) } else { value / fourth_place }
  "{amount / 10_000}.{(amount % 10_000).zero_pad(4)}"
}

fn reported(stored: Setpoint) -> Text {
  recipe = changed(stoneware(), :pore_former, 0, stored)
  line = wording.describe_violation(published.rules, recipe, Violation { rule: 15, step: 0 })
  line.trim_prefix("rule 16: pore former is ").cut(' ').0
}

test "a typed 12.2 % passes under the limit that's advised for it" {
  typed = set(12.2, :percent)
  limit = advised_limit(reported(typed), :up)
  rules = amendment.apply(published.rules, "rule 16: pore former must be from 0 % to {limit} %")
  expect check.first_violation(rules, changed(stoneware(), :pore_former, 0, typed)) is none
}

const infinity_bits = 0x7c00

// A limit is in the unit that the value is stored in, so one unit stands for all.
fn percent(bits: Int) -> Setpoint { Setpoint { value: F16.from_bits(u16(bits)), unit: :percent } }

fn is_past(stored: Setpoint, end: Limit, way: Way) -> Bool {
  working = stored.to_working() else return true
  if way is :up { excess(working, end) > 0 } else { excess(working, end) < 0 }
}

test "the advised limit allows any stored value, and above 0.125 refuses the next one" {
  way = each(Way.all)
  for bits in 0..infinity_bits {
    stored = percent(bits)
    end = Limit.read("{advised_limit(reported(stored), way)} %", :ratio)
    expect not is_past(stored, end, way)
    if stored.value.to_f32() > 0.125 {
      expect is_past(percent(if way is :up { bits + 1 } else { bits - 1 }), end, way)
    }
  }
}
