// What's said of one export file.
import ./allowed
import ./blanks
import ./built_in
import ./check { Violation }
import ./meaning
import ./panel_file
import ./recipe { Field, Recipe }
import ./rule { Rule }
import ./safety
import ./wording

must only panic explicitly

pub type Verdict = passed | failed(Findings) | unreadable(reason: Text)

// Violations are put into words one at a time, since a plant's 991 rules can give 65 million lines.
pub type Findings { rules: [Rule], recipe: Recipe, pub readonly violations: List<Violation> }
  claim every violation in @violations {
    check.is_violation(@rules, @recipe, violation.rule_index, violation.step)
  }

pub fn Findings.line(self, index: Size) -> Text {
  require index < @violations.size

  wording.describe_violation(@rules, @recipe, @violations[index])
}

pub type Extent = first_violation | every_violation

pub fn judge(rules: [Rule], bytes: [u8], extent: Extent) -> Verdict {
  from rules

  // A damaged file never passes. Under the built-in rules, any other passes exactly when it's safe.
  claim if rules == built_in.rules {
    (result is :passed) == (panel_file.decode(bytes) returns recipe and safety.is_safe(recipe))
  }

  // Under a plant's, it passes exactly when it obeys each one.
  claim if every rule in rules { allowed.is_allowed(rule.condition) } {
    (result is :passed)
      == (panel_file.decode(bytes) returns recipe
        and every rule in rules { meaning.obeys(recipe, rule.condition) })
  }

  claim (result is :unreadable(_)) == not panel_file.is_well_formed(bytes)

  // The report is the full pass's violations in order: just the first, or all of them.
  claim if panel_file.decode(bytes) returns recipe
      and check.full_pass(rules, recipe) returns all
      and result is :failed(found) {
    1 <= found.violations.size <= all.size
      and found.violations.size == (if extent is :first_violation { 1 } else { all.size })
      and every i in 0..found.violations.size {
        found.line(i) == wording.describe_violation(rules, recipe, all[i])
      }
  }

  proof safety.file_passes_exactly_when_safe(bytes)
  recipe = panel_file.decode(bytes) catch damage { return :unreadable("{damage}") }
  prove every rule in rules {
    if allowed.is_allowed(rule.condition) {
      check.is_kept_throughout(rule, recipe) == meaning.obeys(recipe, rule.condition)
    }
  } by {
    if allowed.is_allowed(rule.condition) { meaning.kept_exactly_when_obeyed(rule, recipe) }
  }

  violations: List<Violation> = match extent {
    :first_violation => if check.first_violation(rules, recipe) is some(first) {
      [first]
    } else {
      []
    }
    :every_violation => check.full_pass(rules, recipe)
  }

  if violations.is_empty() { return :passed }
  :failed(Findings { rules, recipe, violations })
}

// Stopping early changes nothing but the length of the report.
pub proof fn quick_report_begins_the_full_one(rules: [Rule], bytes: [u8]) {
  claim match judge(rules, bytes, :every_violation) {
    :failed(all) => judge(rules, bytes, :first_violation) is :failed(quick)
      and quick.violations.size == 1
      and all.violations.size >= 1
      and all.line(0) == quick.line(0)
    else => judge(rules, bytes, :first_violation) == judge(rules, bytes, :every_violation)
  }
}

// With or without `--all`, a report on a file with a blank field begins with a missing field.
pub proof fn blank_is_reported_first(
  rules: [Rule],
  bytes: [u8],
  extent: Extent,
  field: Field,
  step: Size,
) {
  require blanks.begins_with_required(rules)
  claim if panel_file.decode(bytes) returns recipe and blanks.is_blank(recipe, field, step) {
    judge(rules, bytes, extent) is :failed(found)
      and found.violations.size >= 1
      and check.first_violation(rules, recipe) is some(first)
      and blanks.required_by(rules, first) is some(named)
      and blanks.is_blank(recipe, named, first.step)
      and found.line(0) == wording.describe_violation(rules, recipe, first)
      and found.line(0).contains("{named.label} is missing")
  }

  if panel_file.decode(bytes) returns recipe and blanks.is_blank(recipe, field, step) {
    blanks.blank_is_found_first(rules, recipe, field, step)
  }
}
