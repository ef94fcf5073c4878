import ./samples { any_recipe, changed, export, set, stoneware, units_of }

fn lines_of(verdict: Verdict) -> List<Text> {
  match verdict {
    :passed => []
    :failed(found) => List.filled_by(found.violations.size, index => found.line(index))
    :unreadable(_) => panic("a test's export is well formed")
  }
}

test "the quick report is the first line of the full one" (_run: u16) {
  bytes = export(any_recipe())
  expect lines_of(judge(built_in.rules, bytes, :first_violation))
    == lines_of(judge(built_in.rules, bytes, :every_violation)).first_items(1)
}

test "one blank is reported first, though every other field is out of range" {
  blank = each(Field.all)
  var recipe = stoneware()
  for field in Field.all {
    for step in 0..recipe.steps(field.part) {
      recipe = changed(recipe, field, step, set(-1.0, units_of(field)[0]))
    }
  }

  bytes = export(changed(recipe, blank, recipe.steps(blank.part) - 1, none))
  expect judge(built_in.rules, bytes, each(Extent.all)) is :failed(found)
    and found.line(0).ends_with(": {blank.label} is missing, but {blank.label} must be set")
}
