import ./failures { failure_text }
import ./samples { band, limit_of, number_of, units_of }
import ./units { Unit }

const forms: List<Text> = [
  "rule 3: hold time must be set",
  "rule 9: ramp rate must be from 0.1 °C/min to 27 °F/min",
  "rule 20: binder above 3 % limits ramp rate to 2 °C/min",
  "rule 21: mixer speed above 600 rpm forbids fiber",
  "rule 022: mixer speed above 0600.50 rpm limits fiber to 0 %",
  "rule 30: heating between 550 °C and 600 °C limits ramp rate to 2 °C/min",
  "rule 999: cooling between 1100 °C and 1300 °C limits ramp rate to 3 °C/min",
]

test "each form is read, and printed as it was written" {
  for line in forms { expect wording.describe_rule(read(line)) == line }
  condition = band(:cooling, "1100 °C", "1300 °C", "3 °C/min")
  expect read(forms[6]) == Rule { number: number_of("999"), condition }
  expect read(forms[4]).number.value == 22
  expect read(forms[1]).condition == :range(:ramp, limit_of("0.1 °C/min"), limit_of("27 °F/min"))
}

test "each built-in rule reads back from its words" {
  for index, rule in built_in.rules {
    expect read(wording.describe_rule(rule)) == rule
    expect rule.number.value == index + 1
  }
}

test "a rule with a word too few, or a word or a space too many, is refused" {
  for line in forms {
    words = line.split(' ').map(word => "{word}")
    for at in 0..=words.size {
      for extra in ["", "not", "#", "to", "1"] {
        var longer = copy words
        longer.insert(at, extra)
        expect read(longer.join(" ")) fails _
      }

      if at < words.size {
        expect read((words[..at] + words[at + 1..]).join(" ")) fails _
      }
    }
  }
}

test "each limit of each form is told which units it takes, if its space is missing" {
  for line in forms {
    words = line.split(' ').map(word => "{word}")
    for at, word in words {
      unit = Unit.all.first_where(unit => unit.symbol == word) else continue
      joined = words[..at].join(" ") + words[at..].join(" ")
      expect failure_text(() => read(joined)) == "{BadLimit.wrong_unit(unit.quantity)}"
    }
  }
}

fn fault_in(line: Str) -> BadRule? {
  _ = read(line) catch BadRule(problem) { return problem }
  none
}

test fault_in {
  "Rule 9: fiber must be from 0 % to 3 %"                           => :unknown_form
  "rule 9:\tfiber must be from 0 % to 3 %"                          => :unknown_form
  "rule 9: fiber must be set"                                       => :unknown_form
  "rule 9: heating between 1 °C and 2 °C limits hold time to 2 min" => :unknown_form
  "rule 0: fiber must be from 0 % to 3 %"                           => :bad_number
  "rule +9: fiber must be from 0 % to 3 %"                          => :bad_number
  "rule 1000: fiber must be from 0 % to 3 %"                        => :bad_number
  "rule 8: fiber must be from 0 % to 3 %"                           => :reworded
  "rule 8: fiber must be set"                                       => :reworded
  "rule 07: fiber must be set"                                      => :reworded
  "rule 9: fibre must be from 0 % to 3 %"                           => :unknown_field
  "rule 9: start temperature above 1 °C forbids fiber"              => :unknown_field
  "rule 9: soak temperature must be from 20 °C to 67.9999 °F"       => :backward_range
  "rule 9: soak temperature must be from 68 °F to 20 °C"            => none
  "rule 9: heating between 20 °C and 68 °F limits ramp rate to 2 °C/min" => :backward_band
  "rule 9: cooling between 600 °C and 550 °C limits ramp rate to 2 °C/min" => :backward_band
  "rule 9: cooling between 68 °F and 20.0001 °C limits ramp rate to 2 °C/min" => none
}

test "an interlock ties any two different fields, except the kiln's and the mixer's" {
  kiln: List<Field> = [:ramp, :soak, :hold]
  for a in Field.all {
    for b in Field.all {
      is_apart = a == b or (kiln.has(a) and b == :speed) or (a == :speed and kiln.has(b))
      expected: BadRule? = if is_apart { :cannot_tie } else { none }
      cause = "rule 9: {a.label} above 1 {units_of(a)[0].symbol}"
      expect fault_in("{cause} limits {b.label} to 0 {units_of(b)[0].symbol}") == expected
      expect fault_in("{cause} forbids {b.label}")
        == if kiln.has(b) or b == :speed { :not_an_additive } else { expected }
    }
  }
}

test "each limit has to be in a unit of its own field" {
  words = each(
    "hold time must be from 0 °C to 720 min",
    "hold time must be from 0 s to 720 °C",
    "binder above 3 °C/min limits ramp rate to 2 °C/min",
    "binder above 3 % limits ramp rate to 2 %",
    "mixer speed above 600 % forbids fiber",
    "heating between 1 °C/min and 2 °C limits ramp rate to 2 °C/min",
    "heating between 1 °C and 2 °C/min limits ramp rate to 2 °C/min",
    "heating between 1 °C and 2 °C limits ramp rate to 2 °C",
  )

  expect read("rule 9: {words}") fails BadLimit.wrong_unit(_)
}
