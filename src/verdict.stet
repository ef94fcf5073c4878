// What's said of one export file.
import ./check
import ./panel_file
import ./published
import ./safety
import ./wording

must only panic explicitly

pub type Verdict = passed | failed(violations: List<Text>) | unreadable(reason: Text)

pub fn judge(bytes: [u8]) -> Verdict {
  // A damaged file never passes, and any other passes exactly when it's safe.
  claim (result is :passed) == (panel_file.decode(bytes) returns recipe and safety.is_safe(recipe))

  proof safety.file_passes_exactly_when_safe(bytes)
  recipe = panel_file.decode(bytes) catch damage { return :unreadable("{damage}") }
  violation = check.first_violation(published.rules, recipe) else return :passed
  :failed([wording.describe_violation(published.rules, recipe, violation)])
}
