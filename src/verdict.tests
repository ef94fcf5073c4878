import ./samples { any_recipe, export }

test "the quick report is the first line of the full one" (_run: u16) {
  bytes = export(any_recipe())
  expected: Verdict = match judge(bytes, :every_violation) {
    :failed(lines) => :failed([lines[0]])
    else => :passed
  }

  expect judge(bytes, :first_violation) == expected
}
