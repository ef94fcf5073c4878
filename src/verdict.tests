import ./samples { any_recipe, changed, export, set, stoneware, units_of }

test "the quick report is the first line of the full one" (_run: u16) {
  bytes = export(any_recipe())
  expected: Verdict = match judge(published.rules, bytes, :every_violation) {
    :failed(lines) => :failed([lines[0]])
    else => :passed
  }

  expect judge(published.rules, bytes, :first_violation) == expected
}

test "one blank is reported first, though every other field is out of range" {
  blank = each(Field.all)
  var recipe = stoneware()
  for field in Field.all {
    for step in 0..recipe.steps(field.part) {
      recipe = changed(recipe, field, step, set(-1.0, units_of(field)[0]))
    }
  }

  bytes = export(changed(recipe, blank, recipe.steps(blank.part) - 1, none))
  expect judge(published.rules, bytes, each(Extent.all)) is :failed(lines)
    and lines[0].ends_with(": {blank.label} is missing, but {blank.label} must be set")
}
