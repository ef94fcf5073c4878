// These tests run the real main on a simulated machine.
import codec
import sim
import system
import server/scenarios { CommandResult, run_command, start_command, write_file }
import ./samples { annealing, changed, export, firing, ranges, required_listing, set, stoneware }

const too_hot = "rule 10, segment 2: soak temperature is 2400 °F (1315.56 °C), "
  + "but soak temperature must be from 20 °C to 1300 °C"

// Starts a machine that has four recipes: `good` passes, `hot` breaks rules 10 and 19, `blank` has
// no pore former, and `cut` is damaged. A test writes any other file itself.
fn with_recipes(scene: fn()) {
  scenarios.run(main, autostart: false, () => {
    hot = changed(stoneware(), :soak, 1, set(2400.0, :fahrenheit))
    write_file("good", export(stoneware()))
    write_file("hot", export(changed(hot, :speed, 0, set(700.0, :rpm))))
    write_file("blank", export(changed(hot, :pore_former, 0, none)))
    write_file("cut", export(stoneware())[..30])
    scene()
  })
}

// A run that checks nothing, and says why.
fn refusal(message: Str) -> CommandResult {
  CommandResult { exit_code: 2, stderr: "recipe-check: {message}\n" }
}

test "a good recipe passes, and a bad one gets its first violation alone" with scenarios {
  with_recipes(() => {
    expect run_command("good") == CommandResult { stdout: "good: ok\n" }
    expect run_command("hot good")
      == CommandResult { exit_code: 1, stdout: "hot: {too_hot}\ngood: ok\n" }
  })
}

test "a missing field is reported ahead of any other fault" with scenarios {
  with_recipes(() => {
    stdout = "blank: rule 8: pore former is missing, but pore former must be set\n"
    expect run_command("blank") == CommandResult { exit_code: 1, stdout }
  })
}

test "a file that can't be read doesn't hide the others" with scenarios {
  with_recipes(() => {
    stdout = "cut: unreadable: the file has 30 bytes, but its header needs 50\n"
      + "absent: unreadable: no such file or folder\n"
      + "hot: {too_hot}\n"
    expect run_command("cut absent hot") == CommandResult { exit_code: 2, stdout }
  })
}

test "a folder is checked to any depth, in order of name" with scenarios {
  with_recipes(() => {
    write_file("archive/b", export(stoneware()))
    write_file("archive/a/2019/x", export(changed(stoneware(), :soak, 1, set(2400.0, :fahrenheit))))
    write_file("archive/c.txt", "a note")
    stdout = "archive/a/2019/x: {too_hot}\n"
      + "archive/b: ok\n"
      + "archive/c.txt: unreadable: not a panel export file\n"
    expect run_command(each("archive", "archive/")) == CommandResult { exit_code: 2, stdout }
  })
}

test "every file below a folder is checked, whatever it's called" with scenarios {
  with_recipes(() => {
    names = ["-a", ".a", ".git/.a", ".git/a~", "B.RCP", "a b/_a", "a.bak", "a.tmp", "ü"]
    for name in reverse names { write_file("archive/{name}", export(stoneware())) }
    stdout = names.map(name => "archive/{name}: ok\n").join("")
    expect run_command("archive") == CommandResult { stdout }
  })
}

// Undoes the escapes in a report's name. Each is one byte, as `\x0a` or `\x{e4}`.
fn unescaped(shown: Str) -> List<u8> {
  (plain, escaped) = shown.cut_text(`\x`)
  rest = escaped else return copy plain.bytes
  (digits, later) = if rest.starts_with(`{`) {
    (rest[1..3], rest[4..])
  } else {
    (rest[..2], rest[2..])
  }

  concat([plain, codec.from_hex(digits) else panic("a broken escape"), unescaped(later)])
}

test "any name can be read back from its line, and can't forge another" (bytes: List<u8>) {
  awkward: List<Text> = ["\n", "\t", "\u{85}", "\u{202e}", "\u{fffd}", "\u{10fee4}", "x"]
    + [`\`, `\x0a`, `\x{e4}`, `{"`, "ä"]
  name = concat([sim.one_of(awkward), bytes, sim.one_of(awkward), sim.one_of(awkward)])
  line = Outcome { name: system.decode_file_name(name), verdict: :passed }.line(0)
  shown = line.strip_suffix(": ok\n") else panic("a passed file's line ends in ok")
  expect not shown.char_list().any(c => c.is_unsafe_to_print())
  expect unescaped(shown) == name
}

test "a subfolder that can't be listed is reported, and the rest is checked" with scenarios {
  with_recipes(() => {
    write_file("archive/a", export(stoneware()))
    write_file("archive/locked/b", export(stoneware()))
    scenarios.main_host().edit_disk(disk => { disk.denied = ["archive/locked"] })
    stdout = "archive/a: ok\narchive/locked: unreadable: access is denied\n"
    expect run_command("archive") == CommandResult { exit_code: 2, stdout }
  })
}

test "whichever disk call fails, no recipe passes unread or hides another" with scenarios {
  with_recipes(() => {
    write_file("archive/a", export(stoneware()))
    write_file("archive/b/c", export(changed(stoneware(), :soak, 1, set(2400.0, :fahrenheit))))
    write_file("archive/d", export(stoneware()))
    var results = List<CommandResult>()
    for call in 0..60 {
      scenarios.main_host().edit_disk(disk => { disk.failing_calls = [call] })
      results.push(run_command("good archive hot"))
    }

    // The failure moves through the names in order, until the run has ended before it comes.
    results.dedup()
    (good, hot) = ("good: ok\n", "hot: {too_hot}\n")
    (a, c, d) = ("archive/a: ok\n", "archive/b/c: {too_hot}\n", "archive/d: ok\n")
    expect results == [
      with_failure("", "good", a + c + d + hot),
      with_failure(good, "archive", hot),
      with_failure(good, "archive/a", c + d + hot),
      with_failure(good + a, "archive/b", d + hot),
      with_failure(good + a, "archive/b/c", d + hot),
      with_failure(good + a + c, "archive/d", hot),
      with_failure(good + a + c + d, "hot", ""),
      CommandResult { exit_code: 1, stdout: good + a + c + d + hot },
    ]
  })
}

fn with_failure(earlier: Str, name: Str, later: Str) -> CommandResult {
  stdout = "{earlier}{name}: unreadable: the system reported an error\n{later}"
  CommandResult { exit_code: 2, stdout }
}

test "a run that's killed at a stalled file has printed every result before it" with scenarios {
  with_recipes(() => {
    write_file("archive/a", export(stoneware()))
    write_file("archive/b/c", export(stoneware()))
    (stalled, earlier) = each(
      ("archive", ""),
      ("archive/b", "archive/a: ok\n"),
      ("archive/b/c", "archive/a: ok\n"),
      ("good", "archive/a: ok\narchive/b/c: ok\n"),
    )

    scenarios.main_host().edit_disk(disk => { expect disk.stall(stalled) })
    process = start_command("hot archive good")
    expect process.wait_for_exit(1s) is none
    process.signal(:kill)
    expect process.stdout() == "hot: {too_hot}\n{earlier}"
  })
}

test "--all lists every violation, starting with the same one" with scenarios {
  with_recipes(() => {
    stdout = "hot: {too_hot}\n"
      + "hot: rule 19, stage 1: mixer speed is 700 rpm and fiber is 1 %, "
      + "but mixer speed above 600 rpm forbids fiber\n"
      + "good: ok\n"
    expect run_command("--all hot good") == CommandResult { exit_code: 1, stdout }
  })
}

test "--rules lists the rules by number" with scenarios {
  with_recipes(() => {
    lines = run_command("--rules").stdout.lines().map(line => "{line}")
    expect lines.size == 20
    expect run_command("--rules").stdout.starts_with(required_listing)
    expect lines[8] == "rule 9: ramp rate must be from 0.25 °C/min to 15 °C/min"
    expect lines[17] == "rule 18: soak temperature above 1250 °C limits ramp rate to 2.5 °C/min"

    // It would look like a pass if this exited with 0.
    expect run_command("--rules hot").exit_code == 2
  })
}

test "naming no recipe is a mistake, and not a pass" with scenarios {
  with_recipes(() => {
    expect run_command("").exit_code == 2
    expect run_command("--help").stdout.contains("usage")
  })
}

test "-h beside a path prints the help, and ends with 0" with scenarios {
  with_recipes(() => {
    stdout = run_command("--help").stdout
    expect run_command(each("-h hot", "hot -h")) == CommandResult { stdout }
  })
}

test "a reader that goes away ends the tool with 141" with scenarios {
  with_recipes(() => {
    process = start_command("good")
    process.close_output()
    expect process.wait_for_exit(1m) == 141
  })
}

const quartz = "heating between 550 °C and 1112 °F limits ramp rate to 2 °C/min"

const line_2 = ranges
  + "rule 20: binder above 3 % limits ramp rate to 2 °C/min\n"
  + "rule 21: mixer speed above 600 rpm forbids fiber\n"
  + "rule 30: {quartz}\n"
  + "rule 31: cooling between 1100 °C and 1300 °C limits ramp rate to 3 °C/min\n"

test "--rules lists rules 1 to 8, and then the plant's as they were written" with scenarios {
  last = "rule 999: soak temperature above 2012.50 °F limits ramp rate to 0.075 °F/s"
  plant = "\u{feff}# Line 2, revision C\r\nrule 3: hold time must be set\r\n\r\n"
    + ranges.replace("\n", "\r\n")
    + "  # Quartz inversion\r\n\trule 30: {quartz}  \r\n{last}"
  with_recipes(() => {
    write_file("plant.txt", plant)
    stdout = "{required_listing}{ranges}rule 30: {quartz}\n{last}\n"
    expect run_command("--plant plant.txt --rules") == CommandResult { stdout }
  })
}

test "a plant's rules replace the built-in ones, in a folder too" with scenarios {
  with_recipes(() => {
    write_file("plant.txt", line_2)
    write_file("kilns/anneal", export(annealing()))
    write_file("kilns/hot", export(firing([(2.0, 1100.0, 10.0), (2.0, 1310.0, 50.0)])))
    write_file("kilns/limit", export(firing([(2.0, 1100.0, 10.0), (6.0, 1300.0, 0.0)])))
    write_file("kilns/notes.txt", "not a recipe\n")
    stdout = "kilns/anneal: ok\n"
      + "kilns/hot: rule 10, segment 2: soak temperature is 1310 °C, "
      + "but soak temperature must be from 68 °F to 2372 °F\n"
      + "kilns/limit: ok\n"
      + "kilns/notes.txt: unreadable: not a panel export file\n"
    expect run_command("--plant plant.txt kilns") == CommandResult { exit_code: 2, stdout }
  })
}

test "heating through a band is limited, but not touching it or cooling" with scenarios {
  with_recipes(() => {
    write_file("plant.txt", line_2)
    through = firing([(5.0, 500.0, 10.0), (3.0, 1030.0, 12.0)])
    write_file("through", export(changed(through, :soak, 0, set(932.0, :fahrenheit))))
    write_file("from-cold", export(firing([(12.0, 560.0, 16.0)])))
    touching = firing([
      (10.0, 550.0, 10.0),
      (2.0, 573.0, 10.0),
      (10.0, 573.0, 10.0),
      (2.0, 600.0, 10.0),
      (10.0, 1030.0, 96.0),
    ])
    write_file("touching", export(changed(touching, :soak, 3, set(1112.0, :fahrenheit))))
    write_file("down", export(firing([(2.0, 1100.0, 10.0), (10.0, 100.0, 12.0)])))
    stdout = "through: rule 30, segment 2: start temperature is 932 °F (500 °C), "
      + "soak temperature is 1030 °C and ramp rate is 3 °C/min, but {quartz}\n"
      + "from-cold: rule 30, segment 1: start temperature is 20 °C, "
      + "soak temperature is 560 °C and ramp rate is 12 °C/min, but {quartz}\n"
      + "touching: ok\ndown: ok\n"
    expect run_command("--plant plant.txt through from-cold touching down")
      == CommandResult { exit_code: 1, stdout }
  })
}

test "--all lists each of a plant's rules at each step that breaks it" with scenarios {
  with_recipes(() => {
    write_file("plant.txt", line_2)
    var crash = firing([(2.0, 1100.0, 10.0), (2.5, 1300.0, 10.0), (12.0, 900.0, 10.0)])
    crash.speeds.push(set(700.0, :rpm))
    crash.additives.binder = set(4.0, :percent)
    crash.additives.fiber = set(1.0, :percent)
    write_file("crash", export(crash))
    binder = "but binder above 3 % limits ramp rate to 2 °C/min"
    stdout = "crash: rule 20, segment 2: binder is 4 % and ramp rate is 2.5 °C/min, {binder}\n"
      + "crash: rule 20, segment 3: binder is 4 % and ramp rate is 12 °C/min, {binder}\n"
      + "crash: rule 21, stage 2: mixer speed is 700 rpm and fiber is 1 %, "
      + "but mixer speed above 600 rpm forbids fiber\n"
      + "crash: rule 31, segment 3: start temperature is 1300 °C, soak temperature is 900 °C and "
      + "ramp rate is 12 °C/min, but cooling between 1100 °C and 1300 °C limits ramp rate to 3 °C/min\n"
    expect run_command("--all --plant plant.txt crash") == CommandResult { exit_code: 1, stdout }
  })
}

test "a missing soak comes first, and breaks a band on both sides of it" with scenarios {
  with_recipes(() => {
    write_file("plant.txt", "{ranges}rule 30: {quartz}\n")
    recipe = firing([(1.0, 0.0, 10.0), (1.0, 900.0, 10.0)])
    write_file("blank", export(changed(recipe, :soak, 0, none)))
    stdout = "blank: rule 2, segment 1: soak temperature is missing, "
      + "but soak temperature must be set\n"
      + "blank: rule 10, segment 1: soak temperature is missing, "
      + "but soak temperature must be from 68 °F to 2372 °F\n"
      + "blank: rule 30, segment 1: start temperature is 20 °C, soak temperature is missing "
      + "and ramp rate is 1 °C/min, but {quartz}\n"
      + "blank: rule 30, segment 2: start temperature is missing, soak temperature is 900 °C "
      + "and ramp rate is 1 °C/min, but {quartz}\n"
    expect run_command("--all --plant plant.txt blank") == CommandResult { exit_code: 1, stdout }
  })
}

test "a bad plant's file checks nothing, and is named with its fault" with scenarios {
  forbids = "rule 21: mixer speed above 600 rpm forbids fiber\n"
  (plant, reason) = each(
    (
      "# Line 2\n\n" + ranges.replace("720 min", "720 °C") + "rule 5: no such rule\n",
      "line 5: expected a space and then min or s after the limit's number",
    ),
    (
      ranges + forbids + "rule 21: binder above 3 % limits ramp rate to 2 °C/min\n",
      "line 10: the numbers must rise, but rule 21 follows rule 21",
    ),
    (
      ranges.replace("rule 15: fiber must be from 0 % to 3 %\n", "") + forbids,
      "fiber has no range",
    ),
  )

  with_recipes(() => {
    write_file("plant.txt", plant)
    expect run_command("--plant plant.txt {each("good", "--all good", "--rules")}")
      == refusal("plant.txt: {reason}")
  })
}

test "a plant's file that's absent or given twice checks nothing" with scenarios {
  with_recipes(() => {
    write_file("plant.txt", ranges)
    expect run_command("--plant absent good") == refusal("absent: no such file or folder")
    expect run_command("--plant plant.txt --plant plant.txt good")
      == refusal("--plant was given twice (see --help)")
    expect run_command("--all --all good") == CommandResult { stdout: "good: ok\n" }
  })
}

const works = """
  # Works rules
  rule 10: ramp rate must be from 0.25 °C/min to 10 °C/min
  rule 20: soak temperature must be from 20 °C to 1300 °C
  rule 30: hold time must be from 0 min to 720 min
  rule 40: mixer speed must be from 10 rpm to 1500 rpm
  rule 50: deflocculant must be from 0 % to 1 %
  rule 60: binder must be from 0 % to 5 %
  rule 70: fiber must be from 0 % to 3 %
  rule 80: pore former must be from 0 % to 20 %
  rule 90: soak temperature above 1100 °C limits ramp rate to 5 °C/min
  rule 200: mixer speed above 600 rpm forbids fiber

  """

const kiln_2 = """
  rule 15: heating between 550 °C and 600 °C limits ramp rate to 2 °C/min
  rule 090: soak temperature above 2012 °F limits ramp rate to 3 °C/min
  rule 100: binder above 0.5 % limits ramp rate to 4 °C/min

  """

test "an amendment replaces one built-in rule, and the others still apply" with scenarios {
  words = "ramp rate must be from 0.1 °C/min to 8 °C/min"
  with_recipes(() => {
    write_file("amend.txt", "# Thick castings cool slowly\nrule 9: {words}\n")
    write_file("anneal", export(annealing()))
    write_file("fast", export(firing([(2.0, 100.0, 10.0), (10.0, 900.0, 96.0)])))
    write_file("hot", export(firing([(2.0, 900.0, 10.0), (2.0, 1310.0, 40.0)])))
    stdout = "anneal: ok\n"
      + "fast: rule 9, segment 2: ramp rate is 10 °C/min, but {words}\n"
      + "hot: rule 10, segment 2: soak temperature is 1310 °C, "
      + "but soak temperature must be from 20 °C to 1300 °C\n"
    expect run_command("--amend amend.txt anneal fast hot")
      == CommandResult { exit_code: 1, stdout }
  })
}

test "a plant's rules and an amendment's apply together, in order of number" with scenarios {
  with_recipes(() => {
    write_file("plant.txt", works)
    write_file("amend.txt", kiln_2)
    var rushed = firing([(2.0, 100.0, 10.0), (6.0, 1310.0, 48.0)])
    rushed.speeds = [set(700.0, :rpm)]
    rushed.additives.fiber = set(1.0, :percent)
    write_file("rushed", export(rushed))
    first = "rushed: rule 15, segment 2: start temperature is 100 °C, "
      + "soak temperature is 1310 °C and ramp rate is 6 °C/min, "
      + "but heating between 550 °C and 600 °C limits ramp rate to 2 °C/min\n"
    expect run_command("--plant plant.txt --amend amend.txt rushed")
      == CommandResult { exit_code: 1, stdout: first }

    stdout = first
      + "rushed: rule 20, segment 2: soak temperature is 1310 °C, "
      + "but soak temperature must be from 20 °C to 1300 °C\n"
      + "rushed: rule 090, segment 2: soak temperature is 1310 °C and ramp rate is 6 °C/min, "
      + "but soak temperature above 2012 °F limits ramp rate to 3 °C/min\n"
      + "rushed: rule 100, segment 2: binder is 1 % and ramp rate is 6 °C/min, "
      + "but binder above 0.5 % limits ramp rate to 4 °C/min\n"
      + "rushed: rule 200, stage 1: mixer speed is 700 rpm and fiber is 1 %, "
      + "but mixer speed above 600 rpm forbids fiber\n"
    expect run_command("--amend amend.txt --all --plant plant.txt rushed")
      == CommandResult { exit_code: 1, stdout }
  })
}

test "--rules lists the amended rules, each as its own file wrote it" with scenarios {
  with_recipes(() => {
    write_file("plant.txt", works)
    write_file("amend.txt", kiln_2)
    (plant, own) = (works.lines(), kiln_2.lines())
    stdout = "{required_listing}{plant[1]}\n{own[0]}\n{plant[2..9].join("\n")}\n"
      + "{own[1]}\n{own[2]}\n{plant[10]}\n"
    expect run_command("--rules --plant plant.txt --amend amend.txt") == CommandResult { stdout }
  })
}

test "an amendment can't knock out a rule that the plant adds under its number" with scenarios {
  cooling = "rule 30: cooling between 500 °C and 1300 °C limits ramp rate to 3 °C/min"
  kiln = "# Kiln 2\nrule 10: soak temperature must be from 20 °C to 1200 °C\n"
    + "rule 30: heating between 550 °C and 600 °C limits ramp rate to 2 °C/min\n"
  with_recipes(() => {
    write_file("plant.txt", "{ranges}{cooling}\n")
    write_file("amend.txt", kiln)
    write_file("crash", export(firing([(2.0, 1100.0, 10.0), (12.0, 550.0, 100.0)])))
    expect run_command("--plant plant.txt --amend amend.txt crash")
      == refusal("amend.txt: line 3: this isn't like the rule that it would replace, {cooling}")
  })
}

test "a built-in rule can't be replaced by one of another kind or field" with scenarios {
  (line, lost) = each(
    (
      "rule 17: heating between 1100 °C and 1300 °C limits ramp rate to 5 °C/min",
      "rule 17: soak temperature above 1100 °C limits ramp rate to 5 °C/min",
    ),
    (
      "rule 019: mixer speed above 600 rpm forbids binder",
      "rule 19: mixer speed above 600 rpm forbids fiber",
    ),
  )

  with_recipes(() => {
    write_file("amend.txt", "{line}\n")
    expect run_command("--amend amend.txt {each("good", "--rules")}")
      == refusal("amend.txt: line 1: this isn't like the rule that it would replace, {lost}")
  })
}

test "a rule can be relaxed, and another added in its place" with scenarios {
  words = "heating between 1100 °C and 1300 °C limits ramp rate to 5 °C/min"
  glazes = "# Crystal glazes\r\n"
    + "rule 17: soak temperature above 2012 °F limits ramp rate to 15 °C/min\r\n"
    + "rule 19: mixer speed above 600 rpm limits fiber to 1 %\r\nrule 30: {words}\r\n"
  with_recipes(() => {
    write_file("amend.txt", glazes)
    write_file("crystal", export(firing([(2.0, 1300.0, 10.0), (10.0, 1112.0, 96.0)])))
    write_file("climb", export(firing([(2.0, 900.0, 10.0), (10.0, 1112.0, 34.0)])))
    write_file("fiber", export(changed(stoneware(), :speed, 0, set(700.0, :rpm))))
    stdout = "crystal: ok\nclimb: rule 30, segment 2: start temperature is 900 °C, "
      + "soak temperature is 1112 °C and ramp rate is 10 °C/min, but {words}\nfiber: ok\n"
    expect run_command("--amend amend.txt crystal climb fiber")
      == CommandResult { exit_code: 1, stdout }
  })
}

test "an amendment with no rules leaves the reports as they were" with scenarios {
  with_recipes(() => {
    write_file("amend.txt", "# Nothing yet\n\n")
    write_file("anneal", export(annealing()))
    recipe = firing([(20.0, 100.0, 96.0), (2.0, 900.0, 0.0)])
    write_file("no-hold", export(changed(recipe, :hold, 1, none)))
    stdout = "anneal: rule 9, segment 2: ramp rate is 0.125 °C/min, "
      + "but ramp rate must be from 0.25 °C/min to 15 °C/min\n"
      + "no-hold: rule 3, segment 2: hold time is missing, but hold time must be set\n"
    expect run_command("--amend amend.txt anneal no-hold") == CommandResult { exit_code: 1, stdout }
  })
}

test "a bad amendment checks nothing, and is named with its fault" with scenarios {
  (text, reason) = each(
    (
      "# Kiln 3\nrule 95: binder above 3 % limits ramp rate to 2 °C/min\n"
        + "rule 95: binder above 4 % limits ramp rate to 1 °C/min\n",
      "line 3: the numbers must rise, but rule 95 follows rule 95",
    ),
    (
      "rule 30: binder above 3 % limits ramp rate to 2 °C/min\n",
      "line 1: this isn't like the rule that it would replace, "
        + "rule 30: hold time must be from 0 min to 720 min",
    ),
  )

  with_recipes(() => {
    write_file("plant.txt", works)
    write_file("amend.txt", text)
    rest = each("good", "--all good", "--rules")
    expect run_command("--plant plant.txt --amend amend.txt {rest}")
      == refusal("amend.txt: {reason}")
  })
}

test "if both files are bad, the plant's is the one that's named" with scenarios {
  with_recipes(() => {
    write_file("plant.txt", works.replace("720 min", "12 h"))
    write_file("amend.txt", "rule 95: binder above 3 % limits ramp rate to 2 rpm\n")
    reason = "line 4: expected a space and then min or s after the limit's number"
    expect run_command("--amend {each("amend.txt", "absent")} --plant plant.txt good")
      == refusal("plant.txt: {reason}")
  })
}

test "an amendment can't make up for a range that the plant's file lacks" with scenarios {
  fiber = "rule 70: fiber must be from 0 % to 3 %\n"
  with_recipes(() => {
    write_file("plant.txt", works.replace(fiber, ""))
    write_file("amend.txt", fiber)
    expect run_command("--plant plant.txt --amend amend.txt good")
      == refusal("plant.txt: fiber has no range")
  })
}

test "an amendment that's absent or given twice checks nothing" with scenarios {
  with_recipes(() => {
    write_file("amend.txt", kiln_2)
    expect run_command("--amend absent good") == refusal("absent: no such file or folder")
    expect run_command("--amend amend.txt --amend amend.txt good")
      == refusal("--amend was given twice (see --help)")
  })
}

const cooler = "rule 10: soak temperature must be from 20 °C to 1200 °C"
const stray_break = "lines must end with a line feed, but this one holds another kind of line break"

test "a rule that's parted from a comment by a carriage return isn't lost" with scenarios {
  with_recipes(() => {
    write_file("amend.txt", "# Kiln 2\r{cooler}\r")
    expect run_command("--amend amend.txt good") == refusal("amend.txt: line 1: {stray_break}")
  })
}

test "a plant's rule that's parted from a comment by U+2028 isn't lost" with scenarios {
  interlock = "rule 17: soak temperature above 1100 °C limits ramp rate to 5 °C/min"
  with_recipes(() => {
    write_file("plant.txt", "{ranges}# Interlocks\u{2028}{interlock}\n")
    write_file("rushed", export(firing([(2.0, 900.0, 10.0), (10.0, 1112.0, 34.0)])))
    expect run_command("--plant plant.txt rushed") == refusal("plant.txt: line 9: {stray_break}")
  })
}

test "an amendment of no bytes checks nothing" with scenarios {
  with_recipes(() => {
    write_file("amend.txt", "")
    expect run_command("--amend amend.txt {each("good", "--rules")}")
      == refusal("amend.txt: it's empty, with neither a rule nor a comment")
  })
}

test "the limit that allows a typed 12.2 % still refuses the next value" with scenarios {
  words = "pore former must be from 0 % to 12.2032 %"
  with_recipes(() => {
    write_file("amend.txt", "rule 16: {words}\n")
    write_file("typed", export(changed(stoneware(), :pore_former, 0, set(12.2, :percent))))
    write_file("next", export(changed(stoneware(), :pore_former, 0, set(12.21, :percent))))
    stdout = "typed: ok\nnext: rule 16: pore former is 12.2109 %, but {words}\n"
    expect run_command("--amend amend.txt typed next") == CommandResult { exit_code: 1, stdout }
  })
}

test "a limit with no space before its unit is told so" with scenarios {
  (line, units) = each(
    ("rule 10: soak temperature must be from 20 °C to 1200°C", "°C or °F"),
    ("rule 15: fiber must be from 0 % to 1%", "%"),
  )

  with_recipes(() => {
    write_file("amend.txt", "{line}\n")
    expect run_command("--amend amend.txt good")
      == refusal("amend.txt: line 1: expected a space and then {units} after the limit's number")
  })
}
