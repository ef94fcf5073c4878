// Follows README.md's way to allow a typed value, from the report's words to a new limit.
import half { F16 }
import ./amendment
import ./built_in
import ./check
import ./limit { Limit, excess }
import ./recipe { Recipe, Segment }
import ./samples { changed, set, stoneware, violation_of }
import ./units { Setpoint }
import ./wording

type Way = up | down

// The smallest value in a report has this many places.
const places = 13

// These are README.md's steps, so change them together.
fn advised_limit(reported: Str, way: Way) -> Text {
  if reported == "0" or reported == "65504" { return reported }

  (whole, fraction) = reported.cut('.')
  value = "{whole}{(fraction else "").pad_end(places, '0')}".to_int() else panic("it's a number")
  sixth_digit = 10.pow("{value}".size - 6)
  fourth_place = 10.pow(places - 4)
  amount = match way {
    :up => (value + sixth_digit).ceil_div(fourth_place)
    :down => (value - sixth_digit) / fourth_place
  }

  "{amount / 10_000}.{(amount % 10_000).zero_pad(4)}"
}

// The stored value's digits in a report, which are the same in any unit.
fn reported(stored: Setpoint) -> Text {
  recipe = changed(stoneware(), :pore_former, 0, Setpoint { ..stored, unit: :percent })
  line = wording.describe_violation(built_in.rules, recipe, violation_of(16, step: 0))
  line.trim_prefix("rule 16: pore former is ").cut(' ').0
}

fn example(typed: F64, way: Way) -> (Text, Text) {
  shown = reported(set(typed, :percent))
  (shown, advised_limit(shown, way))
}

test example {
  0.3, :up      => ("0.300049", "0.3001")
  0.45, :down   => ("0.449951", "0.4499")
  12.2, :up     => ("12.2031", "12.2032")
  12.3, :down   => ("12.2969", "12.2968")
  100.2, :down  => ("100.188", "100.1870")
  1100.3, :down => ("1100", "1099.9900")
}

test "a typed 12.2 % passes under the limit that's advised for it" {
  typed = set(12.2, :percent)
  limit = advised_limit(reported(typed), :up)
  rules = amendment.apply(built_in.rules, "rule 16: pore former must be from 0 % to {limit} %")
  expect check.first_violation(rules, changed(stoneware(), :pore_former, 0, typed)) is none
}

test "a band's first temperature moves up and its second down, to let typed values touch it" {
  (low, high) = (set(550.3, :celsius), set(600.2, :celsius))
  ends = "{advised_limit(reported(low), :up)} °C and {advised_limit(reported(high), :down)} °C"
  for (band, count) in [("550.3 °C and 600.2 °C", 2), ("{ends}", 0)] {
    line = "rule 30: heating between {band} limits ramp rate to 2 °C/min"
    segment = stoneware().segments[0]
    recipe = Recipe {
      ..stoneware(),
      segments: [
        Segment { ..segment, soak: low },
        Segment { ..segment, soak: high, ramp: set(2.0, :celsius_per_minute) },
        Segment { ..segment, soak: set(900.0, :celsius) },
      ],
    }

    expect check.full_pass(amendment.apply(built_in.rules, line), recipe).size == count
  }
}

const infinity_bits = 0x7c00

// A limit is in the unit that the value is stored in, so one unit stands for all.
fn percent(bits: Int) -> Setpoint { Setpoint { value: F16.from_bits(u16(bits)), unit: :percent } }

fn is_past(stored: Setpoint, end: Limit, way: Way) -> Bool {
  working = stored.to_working() else return true
  if way is :up { excess(working, end) > 0 } else { excess(working, end) < 0 }
}

test "the advised limit allows any stored value, and above 0.125 refuses the next one" {
  way = each(Way.all)
  for bits in 0..infinity_bits {
    stored = percent(bits)
    end = Limit.read("{advised_limit(reported(stored), way)} %", :ratio)
    expect not is_past(stored, end, way)
    if stored.value.to_f32() > 0.125 {
      expect is_past(percent(if way is :up { bits + 1 } else { bits - 1 }), end, way)
    }
  }
}
