// These tests run the real main with a plant's file or an amendment that it has to refuse.
import server/scenarios { CommandResult, run_command, write_file }
import ./main { with_recipes }
import ./samples { export, firing, kiln_2, ranges, works }

const cooler = "rule 10: soak temperature must be from 20 °C to 1200 °C"
const unlike_17 = "rule 017: binder above 3 % limits ramp rate to 2 °C/min"
const stray_break = "lines must end with a line feed, but this one holds another kind of line break"

// A run that checks nothing, and says why.
fn refusal(message: Str) -> CommandResult {
  CommandResult { exit_code: 2, stderr: "recipe-check: {message}\n" }
}

// A file that's absent, empty or given twice

test "a plant's file that's absent or given twice checks nothing" with scenarios {
  with_recipes(() => {
    write_file("plant.txt", ranges)
    expect run_command("--plant absent good") == refusal("absent: no such file or folder")
    expect run_command("--plant plant.txt --plant plant.txt good")
      == refusal("--plant was given twice (see --help)")
    expect run_command("--all --all good") == CommandResult { stdout: "good: ok\n" }
  })
}

test "an amendment that's absent or given twice checks nothing" with scenarios {
  with_recipes(() => {
    write_file("amend.txt", kiln_2)
    write_file("glass.txt", "# Nothing yet\n")
    expect run_command("--amend absent good") == refusal("absent: no such file or folder")
    expect run_command("--amend amend.txt --amend {each("amend.txt", "glass.txt")} good")
      == refusal("--amend was given twice (see --help)")
  })
}

test "an amendment of no bytes checks nothing" with scenarios {
  with_recipes(() => {
    write_file("amend.txt", "")
    expect run_command("--amend amend.txt {each("good", "--rules")}")
      == refusal("amend.txt: it's empty, with neither a rule nor a comment")
  })
}

// A file that's badly written

test "a bad plant's file checks nothing, and is named with its fault" with scenarios {
  forbids = "rule 21: mixer speed above 600 rpm forbids fiber\n"
  (plant, reason) = each(
    (
      "# Line 2\n\n" + ranges.replace("720 min", "720 °C") + "rule 5: no such rule\n",
      "line 5: expected a space and then min or s after the limit's number",
    ),
    (
      ranges + forbids + "rule 21: binder above 3 % limits ramp rate to 2 °C/min\n",
      "line 10: the numbers must rise, but rule 21 follows rule 21",
    ),
    (
      ranges.replace("rule 15: fiber must be from 0 % to 3 %\n", "") + forbids,
      "fiber has no range",
    ),
  )

  with_recipes(() => {
    write_file("plant.txt", plant)
    expect run_command("--plant plant.txt {each("good", "--all good", "--rules")}")
      == refusal("plant.txt: {reason}")
  })
}

test "a bad amendment checks nothing, and is named with its fault" with scenarios {
  (text, reason) = each(
    (
      "# Kiln 3\nrule 95: binder above 3 % limits ramp rate to 2 °C/min\n"
        + "rule 95: binder above 4 % limits ramp rate to 1 °C/min\n",
      "line 3: the numbers must rise, but rule 95 follows rule 95",
    ),
    (
      "rule 30: binder above 3 % limits ramp rate to 2 °C/min\n",
      "line 1: this isn't like the rule that it would replace, "
        + "rule 30: hold time must be from 0 min to 720 min",
    ),
  )

  with_recipes(() => {
    write_file("plant.txt", works)
    write_file("amend.txt", text)
    rest = each("good", "--all good", "--rules")
    expect run_command("--plant plant.txt --amend amend.txt {rest}")
      == refusal("amend.txt: {reason}")
  })
}

test "a limit with no space before its unit is told so" with scenarios {
  (line, units) = each(
    ("rule 10: soak temperature must be from 20 °C to 1200°C", "°C or °F"),
    ("rule 15: fiber must be from 0 % to 1%", "%"),
  )

  with_recipes(() => {
    write_file("amend.txt", "{line}\n")
    expect run_command("--amend amend.txt good")
      == refusal("amend.txt: line 1: expected a space and then {units} after the limit's number")
  })
}

test "a rule that's parted from a comment by a carriage return isn't lost" with scenarios {
  with_recipes(() => {
    write_file("amend.txt", "# Kiln 2\r{cooler}\r")
    expect run_command("--amend amend.txt good") == refusal("amend.txt: line 1: {stray_break}")
  })
}

test "a plant's rule that's parted from a comment by U+2028 isn't lost" with scenarios {
  interlock = "rule 17: soak temperature above 1100 °C limits ramp rate to 5 °C/min"
  with_recipes(() => {
    write_file("plant.txt", "{ranges}# Interlocks\u{2028}{interlock}\n")
    write_file("rushed", export(firing([(2.0, 900.0, 10.0), (10.0, 1112.0, 34.0)])))
    expect run_command("--plant plant.txt rushed") == refusal("plant.txt: line 9: {stray_break}")
  })
}

// An amendment whose rule isn't like the one that it would replace

test "a built-in rule can't be replaced by one of another kind or field" with scenarios {
  (line, lost) = each(
    (
      "rule 17: heating between 1100 °C and 1300 °C limits ramp rate to 5 °C/min",
      "rule 17: soak temperature above 1100 °C limits ramp rate to 5 °C/min",
    ),
    (
      "rule 019: mixer speed above 600 rpm forbids binder",
      "rule 19: mixer speed above 600 rpm forbids fiber",
    ),
  )

  with_recipes(() => {
    write_file("amend.txt", "{line}\n")
    expect run_command("--amend amend.txt {each("good", "--rules")}")
      == refusal("amend.txt: line 1: this isn't like the rule that it would replace, {lost}")
  })
}

test "the first unlike rule is named by its own line, whatever comes before it" with scenarios {
  text = "\u{feff}# {unlike_17}\r\nrule 3: hold time must be set\r\n\r\n{cooler}\n\n"
    + "\t {unlike_17} \r\nrule 18: heating between 550 °C and 600 °C limits ramp rate to 2 °C/min\n"
  lost = "rule 17: soak temperature above 1100 °C limits ramp rate to 5 °C/min"
  with_recipes(() => {
    write_file("amend.txt", text)
    expect run_command("--amend amend.txt good")
      == refusal("amend.txt: line 6: this isn't like the rule that it would replace, {lost}")
  })
}

test "a badly written line is named ahead of an earlier unlike rule" with scenarios {
  text = "{unlike_17}\n# The mixer\nrule 30: mixer speed above 600 rpm forbids fibre\n"
  with_recipes(() => {
    write_file("amend.txt", text)
    expect run_command("--amend amend.txt good")
      == refusal("amend.txt: line 3: this names a field that a recipe doesn't have")
  })
}

test "an amendment can't knock out a rule that the plant adds under its number" with scenarios {
  cooling = "rule 30: cooling between 500 °C and 1300 °C limits ramp rate to 3 °C/min"
  kiln = "# Kiln 2\nrule 10: soak temperature must be from 20 °C to 1200 °C\n"
    + "rule 30: heating between 550 °C and 600 °C limits ramp rate to 2 °C/min\n"
  with_recipes(() => {
    write_file("plant.txt", "{ranges}{cooling}\n")
    write_file("amend.txt", kiln)
    write_file("crash", export(firing([(2.0, 1100.0, 10.0), (12.0, 550.0, 100.0)])))
    expect run_command("--plant plant.txt --amend amend.txt crash")
      == refusal("amend.txt: line 3: this isn't like the rule that it would replace, {cooling}")
  })
}

// A bad plant's file with an amendment

test "if both files are bad, the plant's is the one that's named" with scenarios {
  with_recipes(() => {
    write_file("plant.txt", works.replace("720 min", "12 h"))
    write_file("amend.txt", "rule 95: binder above 3 % limits ramp rate to 2 rpm\n")
    reason = "line 4: expected a space and then min or s after the limit's number"
    expect run_command("--amend {each("amend.txt", "absent")} --plant plant.txt good")
      == refusal("plant.txt: {reason}")
  })
}

test "an amendment can't make up for a range that the plant's file lacks" with scenarios {
  fiber = "rule 70: fiber must be from 0 % to 3 %\n"
  with_recipes(() => {
    write_file("plant.txt", works.replace(fiber, ""))
    write_file("amend.txt", fiber)
    expect run_command("--plant plant.txt --amend amend.txt good")
      == refusal("plant.txt: fiber has no range")
  })
}
