// Amends a list of rules by a file that's written like a plant's, but has only the rules that
// differ.
import ./plant_file { BadPlant }
import ./recipe { Field }
import ./rule { Rule }

must only panic explicitly

// These are faults of the amended rules as a whole, so they have no line.
pub type BadAmendment = no_range(Field) | listing_too_large

BadAmendment is Shown {
  fn text(self) -> Text {
    match self {
      :no_range(field) => "once it's applied, {field.label} has no range"
      :listing_too_large =>
        "once it's applied, the rules would have more than {plant_file.max_size} bytes"
    }
  }
}

// Returns the amendment's rules, and the earlier ones that it doesn't replace, in order of number.
pub fn apply(earlier: [Rule], bytes: [u8]) -> List<Rule> fails BadPlant | BadAmendment {
  rules = merge(earlier, plant_file.read_rules(bytes))

  // What `--rules` prints has to be a good plant's file.
  if plant_file.field_without_range(rules) is some(field) { fail BadAmendment.no_range(field) }
  if not plant_file.listing_fits(rules) { fail BadAmendment.listing_too_large }
  rules
}

fn merge(earlier: [Rule], changes: [Rule]) -> List<Rule> {
  var rules = copy earlier
  for change in changes { put(edit rules, change) }
  rules
}

fn put(edit rules: List<Rule>, take change: Rule) {
  at = rules.partition_point(rule => rule.number.value < change.number.value)
  if at < rules.size and rules[at].number.value == change.number.value {
    rules[at] = change
  } else {
    rules.insert(at, change)
  }
}
