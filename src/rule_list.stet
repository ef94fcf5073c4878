// What any list of rules must be, whether it comes from a plant's file or has been amended.
import ./allowed
import ./built_in
import ./recipe { Field }
import ./rule { Rule }
import ./rule_file
import ./wording

must only panic explicitly

pub fn field_without_range(rules: [Rule]) -> Field? {
  claim if result is none { has_every_range(rules) }

  for field in Field.all {
    if not rules.any(rule => is_range_of(field, rule)) { return field }
  }

  none
}

fn is_range_of(field: Field, rule: Rule) -> Bool {
  rule.condition is :range(own, _, _) and own == field
}

// What `--rules` prints has to fit in a plant's file too.
pub fn listing_fits(rules: [Rule]) -> Bool { wording.list_rules(rules).size <= rule_file.max_size }

// Rules 1 to 8 come first. All the rules are allowed, and their numbers rise.
pub spec fn are_well_formed(rules: [Rule]) -> Bool {
  rules.size >= 8
    and rules[..8] == built_in.required
    and every rule in rules {
      allowed.is_allowed(rule.condition) and rule.number.value <= 999
    }
    and every j in 0..rules.size {
      every i in 0..j { rules[i].number.value < rules[j].number.value }
    }
}

pub spec fn has_every_range(rules: [Rule]) -> Bool {
  every field: Field {
    any rule in rules { rule.condition is :range(own, _, _) and own == field }
  }
}
