// Reads a plant's file, whose rules take the place of the built-in ranges and interlocks.
import ./blanks
import ./built_in
import ./recipe { Field }
import ./rule { Rule }
import ./rule_file { BadLine, has_every_line, lines_of }
import ./rule_list { are_well_formed, has_every_range }
import ./spelling

must only panic explicitly

pub type BadPlant = no_range(Field) | listing_too_large

BadPlant is Shown {
  fn text(self) -> Text {
    match self {
      :no_range(field) => "{field.label} has no range"
      :listing_too_large => "with rules 1 to 8, it would have more than {rule_file.max_size} bytes"
    }
  }
}

// Returns rules 1 to 8, and then the plant's own.
pub fn parse(bytes: [u8]) -> List<Rule> fails BadLine | BadPlant {
  claim if succeeds {
    are_well_formed(result) and blanks.begins_with_required(result)
  }

  claim if succeeds { has_every_range(result) }
  claim if succeeds { has_every_line(result, lines_of(bytes)) }

  // No rule is made up.
  claim if succeeds {
    every i in 8..result.size { lines_of(bytes).has(spelling.line_of(result[i])) }
  }

  entries = rule_file.read_entries(rule_file.split_lines(bytes))
  var rules = copy built_in.required
  for entry in take entries { rules.push(entry.rule) }

  if rule_list.field_without_range(rules) is some(field) { fail BadPlant.no_range(field) }
  if not rule_list.listing_fits(rules) { fail BadPlant.listing_too_large }
  rules
}
