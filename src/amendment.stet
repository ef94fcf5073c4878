// Amends a list of rules by a file that's written like a plant's, but has only the rules that
// differ.
import ./blanks
import ./meaning
import ./plant_file { BadPlant, is_ignored, lines_of }
import ./recipe { Field }
import ./rule { Rule }
import ./rule_list { are_well_formed, has_every_range }
import ./wording

must only panic explicitly

// `lost` is the words of the rule that the line would replace.
pub type BadAmendment = empty | unlike(line_number: Int, lost: Text) | listing_too_large

BadAmendment is Shown {
  fn text(self) -> Text {
    match self {
      :empty => "it's empty, with neither a rule nor a comment"
      :unlike(line_number, lost) =>
        "line {line_number}: this isn't like the rule that it would replace, {lost}"
      :listing_too_large =>
        "once it's applied, the rules would have more than {plant_file.max_size} bytes"
    }
  }
}

// Returns the amendment's rules, and the earlier ones that it doesn't replace, in order of number.
pub fn apply(earlier: [Rule], bytes: [u8]) -> List<Rule> fails BadPlant | BadAmendment {
  proved require are_well_formed(earlier), has_every_range(earlier)
  claim if succeeds {
    are_well_formed(result) and blanks.begins_with_required(result)
  }

  claim if succeeds { has_every_range(result) }

  // A file with nothing written in it, as a failed copy leaves, never passes for an amendment.
  claim if succeeds {
    any line in lines_of(bytes) { line.size > 0 }
  }

  // Each line that isn't ignored is one of the rules, word for word.
  claim if succeeds {
    every line in lines_of(bytes) {
      is_ignored(line) or any rule in result { meaning.line_of(rule) == line }
    }
  }

  // An earlier rule only goes if one of the lines has its number.
  claim if succeeds {
    every rule in earlier {
      result.has(rule) or is_replaced(rule, result, lines_of(bytes))
    }
  }

  // Even then, a like rule takes its place, and still watches the same fields.
  claim if succeeds {
    every rule in earlier {
      any other in result {
        other.number.value == rule.number.value
          and other.is_like(rule)
          and every field: Field { other.reads(field) == rule.reads(field) }
      }
    }
  }

  // No rule is made up.
  claim if succeeds {
    every rule in result {
      earlier.has(rule) or lines_of(bytes).has(meaning.line_of(rule))
    }
  }

  lines = plant_file.split_lines(bytes)
  if lines.all(line => line.is_empty()) { fail BadAmendment.empty }

  changes = plant_file.read_rules(lines)
  for change in changes {
    if earlier.first_where(rule => clashes(change, rule)) is some(lost) {
      index = lines.find(wording.describe_rule(change)) else panic("a rule is printed as its line")
      fail BadAmendment.unlike(index + 1, wording.describe_rule(lost))
    }
  }

  rules = merge(earlier, changes)

  // What `--rules` prints has to be a good plant's file.
  if not rule_list.listing_fits(rules) { fail BadAmendment.listing_too_large }
  rules
}

fn clashes(change: Rule, rule: Rule) -> Bool {
  change.number.value == rule.number.value and not change.is_like(rule)
}

fn merge(earlier: [Rule], changes: [Rule]) -> List<Rule> {
  proved require are_well_formed(earlier), are_well_formed(changes)
  claim are_well_formed(result) and is_merged(result, earlier, changes)

  var rules = copy earlier
  for index, change in changes {
    invariant are_well_formed(rules) and is_merged(rules, earlier, changes[..index])

    put(edit rules, change)
  }

  rules
}

fn put(edit rules: List<Rule>, take change: Rule) {
  proved require are_well_formed(rules)
  proved require meaning.is_allowed(change.condition), change.number.value <= 999
  proved require change.number.value > 8 or rules[..8].has(change)
  claim are_well_formed(rules) and is_merged(rules, old rules, [change])

  at = rules.partition_point(rule => rule.number.value < change.number.value)
  if at < rules.size and rules[at].number.value == change.number.value {
    rules[at] = change
  } else {
    rules.insert(at, change)
  }
}

// The rules are the changes, and the earlier rules whose numbers no change has.
spec fn is_merged(rules: [Rule], earlier: [Rule], changes: [Rule]) -> Bool {
  every change in changes { rules.has(change) }
    and every rule in earlier {
      rules.has(rule) or any change in changes { change.number.value == rule.number.value }
    }
    and every rule in rules { earlier.has(rule) or changes.has(rule) }
}

// One of the lines is now the rule that has this one's number.
pub spec fn is_replaced(rule: Rule, rules: [Rule], lines: [[u8]]) -> Bool {
  any other in rules {
    other.number.value == rule.number.value and lines.has(meaning.line_of(other))
  }
}
