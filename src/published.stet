// The published rules, in their published order. A rule's number is its position, from 1.
import ./limit { Limit }
import ./recipe { Field }
import ./rule { Interlock, Rule }

pub const rules: List<Rule> = [
  // These come first, so that no other fault can hide a missing field.
  :required(:ramp),
  :required(:soak),
  :required(:hold),
  :required(:speed),
  :required(:deflocculant),
  :required(:binder),
  :required(:fiber),
  :required(:pore_former),

  range(:ramp, "0.25 °C/min", "15 °C/min"),
  range(:soak, "20 °C", "1300 °C"),
  range(:hold, "0 min", "720 min"),
  range(:speed, "10 rpm", "1500 rpm"),
  range(:deflocculant, "0 %", "1 %"),
  range(:binder, "0 %", "5 %"),
  range(:fiber, "0 %", "3 %"),
  range(:pore_former, "0 %", "20 %"),

  interlock(:soak, "1100 °C", :ramp, "5 °C/min"),
  interlock(:soak, "1250 °C", :ramp, "2.5 °C/min"),
  interlock(:speed, "600 rpm", :fiber, "0 %"),
  interlock(:speed, "900 rpm", :pore_former, "0 %"),
]

fn range(field: Field, low: Str, high: Str) -> Rule {
  :range(field, limit_on(field, low), limit_on(field, high))
}

fn interlock(trigger: Field, above: Str, limited: Field, at_most: Str) -> Rule {
  :interlock(Interlock {
    trigger,
    above: limit_on(trigger, above),
    limited,
    at_most: limit_on(limited, at_most),
  })
}

// This runs when the program is built, so a mistake above stops the build.
fn limit_on(field: Field, text: Str) -> Limit {
  Limit.read(text, field.quantity) catch _ { panic("a built-in limit is well formed") }
}
