// The built-in rules, in order of number.
import ./limit { Limit }
import ./recipe { Field }
import ./rule { Condition, Interlock, Rule, RuleNumber, can_tie }

// Rules 1 to 8. They always come first, so that no other fault can hide a missing field.
pub const required: List<Rule> =
  Field.all.map(field => Rule { number: numbered(Int(field) + 1), condition: :required(field) })

pub const rules: List<Rule> = required + [
  range(9, :ramp, "0.25 °C/min", "15 °C/min"),
  range(10, :soak, "20 °C", "1300 °C"),
  range(11, :hold, "0 min", "720 min"),
  range(12, :speed, "10 rpm", "1500 rpm"),
  range(13, :deflocculant, "0 %", "1 %"),
  range(14, :binder, "0 %", "5 %"),
  range(15, :fiber, "0 %", "3 %"),
  range(16, :pore_former, "0 %", "20 %"),

  interlock(17, :soak, "1100 °C", :ramp, "5 °C/min"),
  interlock(18, :soak, "1250 °C", :ramp, "2.5 °C/min"),
  interlock(19, :speed, "600 rpm", :fiber, none),
  interlock(20, :speed, "900 rpm", :pore_former, none),
]

fn range(number: Int, field: Field, low: Str, high: Str) -> Rule {
  Rule {
    number: numbered(number),
    condition: :range(field, limit_on(field, low), limit_on(field, high)),
  }
}

// With no `at_most`, the limited field is forbidden.
fn interlock(number: Int, trigger: Field, above: Str, limited: Field, at_most: Str?) -> Rule {
  if not can_tie(trigger, limited) { panic("a built-in interlock ties fields that go together") }
  condition: Condition = :interlock(Interlock {
    trigger,
    above: limit_on(trigger, above),
    limited,
    restriction: if at_most is some(most) { :at_most(limit_on(limited, most)) } else { :forbidden },
  })

  Rule { number: numbered(number), condition }
}

fn numbered(number: Int) -> RuleNumber {
  RuleNumber.read("{number}") else panic("a built-in rule's number isn't negative")
}

// This runs when the program is built, so a mistake above stops the build.
fn limit_on(field: Field, text: Str) -> Limit {
  Limit.read(text, field.quantity) catch _ { panic("a built-in limit is well formed") }
}
