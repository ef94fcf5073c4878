// Amends a list of rules by a file that's written like a plant's, but has only the rules that
// differ.
import ./blanks
import ./built_in
import ./recipe { Field }
import ./rule { Rule }
import ./rule_file { BadLine, Entry, has_every_line, is_own_rule, lines_of }
import ./rule_list { are_well_formed, has_every_range }
import ./spelling
import ./wording

must only panic explicitly

// `lost` is the words of the rule that the line would replace.
pub type BadAmendment = empty | unlike(line_number: Int, lost: Text) | listing_too_large

BadAmendment is Shown {
  fn text(self) -> Text {
    match self {
      :empty => "it's empty, with neither a rule nor a comment"
      :unlike(line_number, lost) =>
        "line {line_number}: this isn't like the rule that it would replace, {lost}"
      :listing_too_large =>
        "once it's applied, the rules would have more than {rule_file.max_size} bytes"
    }
  }
}

// Returns the amendment's rules, and the earlier ones that it doesn't replace, in order of number.
pub fn apply(earlier: [Rule], bytes: [u8]) -> List<Rule> fails BadLine | BadAmendment {
  proved require are_well_formed(earlier), has_every_range(earlier)
  claim if succeeds {
    are_well_formed(result) and blanks.begins_with_required(result)
  }

  claim if succeeds { has_every_range(result) }

  // A file with nothing written in it, as a failed copy leaves, never passes for an amendment.
  claim if succeeds {
    any line in lines_of(bytes) { line.size > 0 }
  }

  claim if succeeds { has_every_line(result, lines_of(bytes)) }

  // An earlier rule only goes if one of the lines has its number.
  claim if succeeds {
    every rule in earlier {
      result.has(rule) or is_replaced(rule, result, lines_of(bytes))
    }
  }

  // Even then, a like rule takes its place.
  claim if succeeds { has_every_like(result, earlier) }

  // No rule is made up.
  claim if succeeds {
    every rule in result {
      earlier.has(rule) or lines_of(bytes).has(spelling.line_of(rule))
    }
  }

  lines = rule_file.split_lines(bytes)
  if lines.all(line => line.is_empty()) { fail BadAmendment.empty }

  rules = merge(earlier, rule_file.read_entries(lines))

  // This accounts for the lines that only repeat one of rules 1 to 8.
  prove every rule in built_in.required { rules.has(rule) }

  if not rule_list.listing_fits(rules) { fail BadAmendment.listing_too_large }
  rules
}

fn merge(earlier: [Rule], changes: [Entry]) -> List<Rule> fails BadAmendment {
  proved require are_well_formed(earlier), rule_file.are_in_order(changes)
  claim if succeeds {
    are_well_formed(result) and is_merged(result, earlier, changes)
  }

  var rules = copy earlier
  for index, change in changes {
    invariant are_well_formed(rules) and is_merged(rules, earlier, changes[..index])

    put(edit rules, change)
  }

  rules
}

// Adds the change in order of number, or puts it in place of the like rule that has its number.
fn put(edit rules: List<Rule>, change: Entry) fails BadAmendment {
  proved require are_well_formed(rules), is_own_rule(change.rule)
  claim if succeeds {
    are_well_formed(rules) and is_merged(rules, old rules, [change])
  }

  number = change.rule.number.value
  at = rules.partition_point(rule => rule.number.value < number)
  if at == rules.size or rules[at].number.value != number {
    rules.insert(at, change.rule)
  } else if change.rule.is_like(rules[at]) {
    rules[at] = change.rule
  } else {
    fail :unlike(change.line_number, wording.describe_rule(rules[at]))
  }
}

// The rules are the changes, and the earlier rules whose numbers no change has.
spec fn is_merged(rules: [Rule], earlier: [Rule], changes: [Entry]) -> Bool {
  every change in changes { rules.has(change.rule) }
    and every rule in earlier {
      rules.has(rule) or any change in changes { change.rule.number.value == rule.number.value }
    }
    and every rule in rules {
      earlier.has(rule) or any change in changes { change.rule == rule }
    }
    and has_every_like(rules, earlier)
}

// Each earlier rule's number still belongs to a like rule, which watches the same fields.
spec fn has_every_like(rules: [Rule], earlier: [Rule]) -> Bool {
  every rule in earlier {
    any other in rules {
      other.number.value == rule.number.value
        and other.is_like(rule)
        and every field: Field { other.reads(field) == rule.reads(field) }
    }
  }
}

// One of the lines is now the rule that has this one's number.
pub spec fn is_replaced(rule: Rule, rules: [Rule], lines: [[u8]]) -> Bool {
  any other in rules {
    other.number.value == rule.number.value and lines.has(spelling.line_of(other))
  }
}
