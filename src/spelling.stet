// How a rule is written, in a file of rules and by `--rules`. It's stated without the code that
// reads and prints rules, so that a slip in that can't hide.
import ./limit { Limit }
import ./rule { Band, Condition, Interlock, Rule }

pub spec fn line_of(rule: Rule) -> [u8] {
  opaque

  "rule " + rule.number.digits + ": " + words_of(rule.condition)
}

pub spec fn words_of(condition: Condition) -> [u8] {
  opaque

  match condition {
    :required(field) => field.label + " must be set"
    :range(field, low, high) =>
      field.label + " must be from " + written(low) + " to " + written(high)
    :interlock(Interlock { trigger, above, limited, restriction: :at_most(most) }) => trigger.label
      + " above "
      + written(above)
      + " limits "
      + limited.label
      + " to "
      + written(most)
    :interlock(Interlock { trigger, above, limited, restriction: :forbidden }) =>
      trigger.label + " above " + written(above) + " forbids " + limited.label
    :band(Band { direction, low, high, at_most }) => (if direction is :heating {
      "heating between "
    } else {
      "cooling between "
    })
      + written(low)
      + " and "
      + written(high)
      + " limits ramp rate to "
      + written(at_most)
  }
}

spec fn written(limit: Limit) -> [u8] { limit.digits + " " + limit.unit.symbol }
