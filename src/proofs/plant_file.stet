// Each way of dealing with a line keeps `are_rules_of` true.
part of plant_file

proof fn line_is_ignored(rules: [Rule], lines: [[u8]], index: Size) {
  require index < lines.size, are_rules_of(rules, lines[..index]), is_ignored(lines[index])
  claim are_rules_of(rules, lines[..index + 1])
}

proof fn line_is_known(rules: [Rule], lines: [[u8]], index: Size, known: Size) {
  require index < lines.size, are_rules_of(rules, lines[..index])
  require known < rules.size, meaning.line_of(rules[known]) == lines[index]
  claim are_rules_of(rules, lines[..index + 1])
}

proof fn line_is_added(rules: [Rule], lines: [[u8]], index: Size, rule: Rule) {
  require index < lines.size, are_rules_of(rules, lines[..index])
  require meaning.line_of(rule) == lines[index], meaning.is_allowed(rule.condition)
  require number_of(rules[rules.size - 1]) < number_of(rule) <= 999
  claim are_rules_of(rules + [rule], lines[..index + 1])

  longer = rules + [rule]
  prove every i in 0..rules.size { longer[i] == rules[i] }
  prove longer[rules.size] == rule
}
