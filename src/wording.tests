import half { F16 }
import ./built_in
import ./limit { Limit }
import ./rule { Restriction }
import ./samples { band, changed, number_of, limit_of, set, stoneware, units_of, violation_of }
import ./units { Unit }

// What's reported when one field of the sample's second step is changed.
fn report(field: Field, to: Setpoint?) -> Text {
  recipe = changed(stoneware(), field, 1, to)
  violation = check.first_violation(built_in.rules, recipe) else return "ok"
  describe_violation(built_in.rules, recipe, violation)
}

test "each kind of rule is named with its offending values" {
  expect report(:hold, none) == "rule 3, segment 2: hold time is missing, but hold time must be set"
  expect report(:binder, set(5.5, :percent))
    == "rule 14: binder is 5.5 %, but binder must be from 0 % to 5 %"
  expect report(:ramp, set(12.0, :fahrenheit_per_minute))
    == "rule 17, segment 2: soak temperature is 2232 °F (1222.22 °C) and ramp rate is 12 °F/min "
      + "(6.66667 °C/min), but soak temperature above 1100 °C limits ramp rate to 5 °C/min"
  expect report(:speed, set(750.0, :rpm))
    == "rule 19, stage 2: mixer speed is 750 rpm and fiber is 1 %, "
      + "but mixer speed above 600 rpm forbids fiber"
}

test "the values shown are those of the segment that's at fault" {
  var recipe = stoneware()
  recipe.segments = List.filled(5, recipe.segments[0])
  step = each(0..5)
  recipe = changed(recipe, :ramp, step, set(7.0, :celsius_per_minute))
  recipe = changed(recipe, :soak, step, set(1200.0, :celsius))
  recipe = changed(recipe, :hold, step, set(800.0, :minutes))
  expect describe_violation(built_in.rules, recipe, violation_of(11, step))
    .starts_with("rule 11, segment {step + 1}: hold time is 800 min, but")
  expect describe_violation(built_in.rules, recipe, violation_of(17, step))
    .contains("segment {step + 1}: soak temperature is 1200 °C and ramp rate is 7 °C/min, but")
}

// A new unit doesn't compile until it has a row here.
table ninety_in(unit: Unit) -> Str {
  :celsius               => "90 °C"
  :fahrenheit            => "90 °F (32.2222 °C)"
  :minutes               => "90 min"
  :seconds               => "90 s (1.5 min)"
  :celsius_per_minute    => "90 °C/min"
  :fahrenheit_per_minute => "90 °F/min (50 °C/min)"
  :celsius_per_second    => "90 °C/s (5400 °C/min)"
  :fahrenheit_per_second => "90 °F/s (3000 °C/min)"
  :rpm                   => "90 rpm"
  :percent               => "90 %"
}

test "each unit is shown by its own symbol" {
  unit = each(Unit.all)
  expect set(90.0, unit).to_working().map(describe_number) == ninety_in(unit)
}

test "odd values" {
  expect report(:soak, set(1e9, :celsius)).contains("soak temperature is infinite,")
  expect report(:soak, Setpoint { value: F16.from_bits(0x7e00), unit: :celsius })
    .contains("soak temperature is not a number,")
  expect report(:soak, set(-0.0, :fahrenheit)).contains("is 0 °F (-17.7778 °C),")
  expect report(:hold, Setpoint { value: F16.from_bits(0x8001), unit: :seconds })
    .contains("is -0.0000000596046 s (-0.000000000993411 min),")
}

test "even the largest values are shown to six digits" {
  expect report(:ramp, set(37_184.0, :fahrenheit_per_second)).contains("(1239470 °C/min),")
  expect report(:ramp, set(-65_504.0, :fahrenheit_per_second)).contains("(-2183470 °C/min),")
  expect report(:ramp, set(65_504.0, :celsius_per_second)).contains("(3930240 °C/min),")
  expect report(:ramp, set(29_984.0, :fahrenheit_per_second)).contains("(999467 °C/min),")
}

fn limits_of(rule: Rule) -> List<(Field, Limit)> {
  match rule.condition {
    :required(_) => []
    :range(field, low, high) => [(field, low), (field, high)]
    :interlock(Interlock { trigger, above, limited, restriction }) => match restriction {
      :at_most(most) => [(trigger, above), (limited, most)]
      :forbidden => [(trigger, above), (limited, limit_of("0 %"))]
    }
    :band(Band { low, high, at_most, .. }) => [(:soak, low), (:soak, high), (:ramp, at_most)]
  }
}

test "a value is shown as a built-in limit only if it's exactly that" {
  for (field, limit) in built_in.rules.flat_map(limits_of) {
    for unit in units_of(field) {
      // Only the 16-bit floats beside the limit could be mistaken for it.
      in_unit = F64(limit.amount) / 10_000.0 * 180.0 / F64(unit.size) + F64(unit.zero)
      nearest = Int(F16.from_f64(in_unit).bits())
      for bits in max(nearest - 2, 0)..=nearest + 2 {
        setpoint = Setpoint { value: F16.from_bits(u16(bits)), unit }
        working = setpoint.to_working() else panic("a limit is far from infinity")
        shown = " " + describe_number(working).replace("(", "").replace(")", "")
        expect shown.ends_with(" " + limit.text())
          == (10_000 * i128(working.ticks) == i128(limit.amount) * units.ticks_per_unit)
      }
    }
  }
}

test "a rule goes by its own number, and not by its position" {
  rules = [Rule { number: number_of("030"), condition: :required(:hold) }]
  expect list_rules(rules) == "rule 030: hold time must be set\n"
  expect describe_violation(rules, stoneware(), Violation { rule_index: 0, step: 1 })
    .starts_with("rule 030, segment 2: ")
}

test "a maximum of 0 isn't reworded as forbidding" {
  restriction = Restriction.at_most(limit_of("0 %"))
  interlock = Interlock { trigger: :binder, above: limit_of("3.0 %"), limited: :fiber, restriction }
  expect describe_condition(:interlock(interlock)) == "binder above 3.0 % limits fiber to 0 %"
}

test "a heating or cooling rule names where the segment starts" {
  rules = [
    Rule { number: number_of("31"), condition: band(:cooling, "550 °C", "1112 °F", "2 °C/min") },
  ]
  recipe = changed(stoneware(), :soak, 0, set(932.0, :fahrenheit))
  expect describe_violation(rules, recipe, Violation { rule_index: 0, step: 0 })
    == "rule 31, segment 1: start temperature is 20 °C, soak temperature is 932 °F (500 °C) and ramp "
      + "rate is 5 °C/min, but cooling between 550 °C and 1112 °F limits ramp rate to 2 °C/min"
  expect describe_violation(rules, recipe, Violation { rule_index: 0, step: 1 })
    .contains(": start temperature is 932 °F (500 °C), soak temperature is 2232 °F")
}
