// What's said of one export file.
import ./check { Violation }
import ./panel_file
import ./published
import ./safety
import ./wording

must only panic explicitly

pub type Verdict = passed | failed(violations: List<Text>) | unreadable(reason: Text)

pub type Extent = first_violation | every_violation

pub fn judge(bytes: [u8], extent: Extent) -> Verdict {
  // A damaged file never passes, and any other passes exactly when it's safe.
  claim (result is :passed) == (panel_file.decode(bytes) returns recipe and safety.is_safe(recipe))

  proof safety.file_passes_exactly_when_safe(bytes)
  recipe = panel_file.decode(bytes) catch damage { return :unreadable("{damage}") }
  violations: List<Violation> = match extent {
    :first_violation => if check.first_violation(published.rules, recipe) is some(first) {
      [first]
    } else {
      []
    }
    :every_violation => check.full_pass(published.rules, recipe)
  }

  if violations.is_empty() { return :passed }
  :failed(
    violations.map(violation => wording.describe_violation(published.rules, recipe, violation))
  )
}
