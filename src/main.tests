// These tests run the real main on a simulated machine, under the built-in rules. main_rules.tests
// gives it good files of rules, and main_refusals.tests bad ones.
import codec
import sim
import system
import server/scenarios { CommandResult, run_command, start_command, write_file }
import ./samples { changed, export, firing, required_listing, set, stoneware }

const too_hot = "rule 10, segment 2: soak temperature is 2400 °F (1315.56 °C), "
  + "but soak temperature must be from 20 °C to 1300 °C"

// Starts a machine that has four recipes: `good` passes, `hot` breaks rules 10 and 19, `blank` has
// no pore former, and `cut` is damaged. A test writes any other file itself.
pub fn with_recipes(scene: fn()) {
  scenarios.run(main, autostart: false, () => {
    hot = changed(stoneware(), :soak, 1, set(2400.0, :fahrenheit))
    write_file("good", export(stoneware()))
    write_file("hot", export(changed(hot, :speed, 0, set(700.0, :rpm))))
    write_file("blank", export(changed(hot, :pore_former, 0, none)))
    write_file("cut", export(stoneware())[..30])
    scene()
  })
}

// A run in which the disk failed at `name`, between the earlier and the later lines of the report.
fn with_failure(earlier: Str, name: Str, later: Str) -> CommandResult {
  stdout = "{earlier}{name}: unreadable: the system reported an error\n{later}"
  CommandResult { exit_code: 2, stdout }
}

// Undoes the escapes in a report's name. Each is one byte, as `\x0a` or `\x{e4}`.
fn unescaped(shown: Str) -> List<u8> {
  (plain, escaped) = shown.cut_text(`\x`)
  rest = escaped else return copy plain.bytes
  (digits, later) = if rest.starts_with(`{`) {
    (rest[1..3], rest[4..])
  } else {
    (rest[..2], rest[2..])
  }

  concat([plain, codec.from_hex(digits) else panic("a broken escape"), unescaped(later)])
}

// Recipes that are named on the command line

test "a good recipe passes, and a bad one gets its first violation alone" with scenarios {
  with_recipes(() => {
    expect run_command("good") == CommandResult { stdout: "good: ok\n" }
    expect run_command("hot good")
      == CommandResult { exit_code: 1, stdout: "hot: {too_hot}\ngood: ok\n" }
  })
}

test "a missing field is reported ahead of any other fault" with scenarios {
  with_recipes(() => {
    stdout = "blank: rule 8: pore former is missing, but pore former must be set\n"
    expect run_command("blank") == CommandResult { exit_code: 1, stdout }
  })
}

test "a limit is allowed, and a value past one is shown in both its units" with scenarios {
  with_recipes(() => {
    limit = firing([(15.0, 550.0, 10.0), (2.5, 1300.0, 100.0)])
    write_file("limit", export(changed(limit, :ramp, 0, set(0.25, :celsius_per_second))))

    var rushed = firing([(2.0, 550.0, 10.0), (2.0, 900.0, 34.0)])
    rushed.segments[1].ramp = set(0.25, :fahrenheit_per_second)
    rushed.segments[1].soak = set(2080.0, :fahrenheit)
    write_file("rushed", export(rushed))

    var drift = firing([(2.0, 550.0, 10.0), (2.0, 900.0, 24.0)])
    drift.segments[0].hold = set(49_152.0, :seconds)
    drift.segments[1].ramp = set(0.25, :fahrenheit_per_minute)
    write_file("drift", export(drift))

    var foam = firing([(2.0, 550.0, 10.0), (2.0, 900.0, 200.0)])
    foam.speeds.push(set(1030.0, :rpm))
    foam.additives.pore_former = set(4.0, :percent)
    write_file("foam", export(foam))

    stdout = "limit: ok\n"
      + "rushed: rule 17, segment 2: soak temperature is 2080 °F (1137.78 °C) and ramp rate is "
      + "0.25 °F/s (8.33333 °C/min), but soak temperature above 1100 °C limits ramp rate to 5 °C/min\n"
      + "drift: rule 9, segment 2: ramp rate is 0.25 °F/min (0.138889 °C/min), "
      + "but ramp rate must be from 0.25 °C/min to 15 °C/min\n"
      + "foam: rule 20, stage 2: mixer speed is 1030 rpm and pore former is 4 %, "
      + "but mixer speed above 900 rpm forbids pore former\n"
    expect run_command("limit rushed drift foam") == CommandResult { exit_code: 1, stdout }
  })
}

test "--all lists every violation, starting with the same one" with scenarios {
  with_recipes(() => {
    stdout = "hot: {too_hot}\n"
      + "hot: rule 19, stage 1: mixer speed is 700 rpm and fiber is 1 %, "
      + "but mixer speed above 600 rpm forbids fiber\n"
      + "good: ok\n"
    expect run_command("--all hot good") == CommandResult { exit_code: 1, stdout }
  })
}

// Folders, and the names in them

test "a folder is checked to any depth, in order of name" with scenarios {
  with_recipes(() => {
    write_file("archive/b", export(stoneware()))
    write_file("archive/a/2019/x", export(changed(stoneware(), :soak, 1, set(2400.0, :fahrenheit))))
    write_file("archive/c.txt", "a note")
    stdout = "archive/a/2019/x: {too_hot}\n"
      + "archive/b: ok\n"
      + "archive/c.txt: unreadable: not a panel export file\n"
    expect run_command(each("archive", "archive/")) == CommandResult { exit_code: 2, stdout }
  })
}

test "every file below a folder is checked, whatever it's called" with scenarios {
  with_recipes(() => {
    names = ["-a", ".a", ".git/.a", ".git/a~", "B.RCP", "a b/_a", "a.bak", "a.tmp", "ü"]
    for name in reverse names { write_file("archive/{name}", export(stoneware())) }
    stdout = names.map(name => "archive/{name}: ok\n").join("")
    expect run_command("archive") == CommandResult { stdout }
  })
}

test "--all lists each rule that reads a blank, a NaN or an infinity, in a folder" with scenarios {
  with_recipes(() => {
    good = export(firing([(2.0, 550.0, 10.0), (5.0, 1100.0, 12.0)]))
    write_file("archive/.old", good)
    write_file("archive/good", good)
    write_file("archive/2019/nan", export(firing([(2.0, 550.0, 10.0), (2.0, F64.nan(), 25.0)])))

    var infinite = firing([(2.0, 550.0, 10.0), (2.0, 900.0, 24.0)])
    infinite.additives.binder = set(F64.infinity(), :percent)
    infinite.additives.fiber = none
    write_file("archive/2019/q1/inf", export(infinite))

    (nan, inf) = ("archive/2019/nan", "archive/2019/q1/inf")
    soak = "segment 2: soak temperature is not a number"
    stdout = "archive/.old: ok\n"
      + "{nan}: rule 10, {soak}, but soak temperature must be from 20 °C to 1300 °C\n"
      + "{nan}: rule 17, {soak} and ramp rate is 2 °C/min, "
      + "but soak temperature above 1100 °C limits ramp rate to 5 °C/min\n"
      + "{nan}: rule 18, {soak} and ramp rate is 2 °C/min, "
      + "but soak temperature above 1250 °C limits ramp rate to 2.5 °C/min\n"
      + "{inf}: rule 7: fiber is missing, but fiber must be set\n"
      + "{inf}: rule 14: binder is infinite, but binder must be from 0 % to 5 %\n"
      + "{inf}: rule 15: fiber is missing, but fiber must be from 0 % to 3 %\n"
      + "{inf}: rule 19, stage 1: mixer speed is 200 rpm and fiber is missing, "
      + "but mixer speed above 600 rpm forbids fiber\n"
      + "archive/good: ok\n"
    expect run_command("--all archive/") == CommandResult { exit_code: 1, stdout }
  })
}

test "any name can be read back from its line, and can't forge another" (bytes: List<u8>) {
  awkward: List<Text> = ["\n", "\t", "\u{85}", "\u{202e}", "\u{fffd}", "\u{10fee4}", "x"]
    + [`\`, `\x0a`, `\x{e4}`, `{"`, "ä"]
  name = concat([sim.one_of(awkward), bytes, sim.one_of(awkward), sim.one_of(awkward)])
  line = Outcome { name: system.decode_file_name(name), verdict: :passed }.line(0)
  shown = line.strip_suffix(": ok\n") else panic("a passed file's line ends in ok")
  expect not shown.char_list().any(c => c.is_unsafe_to_print())
  expect unescaped(shown) == name
}

// Files that can't be read, and runs that are cut short

test "a file that can't be read doesn't hide the others" with scenarios {
  with_recipes(() => {
    stdout = "cut: unreadable: the file has 30 bytes, but its header needs 50\n"
      + "absent: unreadable: no such file or folder\n"
      + "hot: {too_hot}\n"
    expect run_command("cut absent hot") == CommandResult { exit_code: 2, stdout }
  })
}

test "each damaged file is reported with its own fault" with scenarios {
  with_recipes(() => {
    recipe = firing([(2.0, 550.0, 10.0), (5.0, 1100.0, 12.0)])
    bytes = export(recipe)
    write_file("short", bytes[..30])
    write_file("stub", bytes[..7])
    write_file("flipped", bytes[..11] + [bytes[11] ^ 1] + bytes[12..])
    write_file("newer", bytes[..4] + [2] + bytes[5..])
    write_file("mixed", export(changed(recipe, :soak, 0, set(550.0, :rpm))))
    stdout = "short: unreadable: the file has 30 bytes, but its header needs 47\n"
      + "stub: unreadable: the file ends inside its header\n"
      + "flipped: unreadable: the checksum doesn't match\n"
      + "absent: unreadable: no such file or folder\n"
      + "newer: unreadable: format version 2 isn't supported\n"
      + "mixed: unreadable: code 9 at byte 13 isn't a unit of soak temperature\n"
      + "good: ok\n"
    expect run_command("short stub flipped absent newer mixed good")
      == CommandResult { exit_code: 2, stdout }
  })
}

test "a subfolder that can't be listed is reported, and the rest is checked" with scenarios {
  with_recipes(() => {
    write_file("archive/a", export(stoneware()))
    write_file("archive/locked/b", export(stoneware()))
    scenarios.main_host().edit_disk(disk => { disk.denied = ["archive/locked"] })
    stdout = "archive/a: ok\narchive/locked: unreadable: access is denied\n"
    expect run_command("archive") == CommandResult { exit_code: 2, stdout }
  })
}

test "whichever disk call fails, no recipe passes unread or hides another" with scenarios {
  with_recipes(() => {
    write_file("archive/a", export(stoneware()))
    write_file("archive/b/c", export(changed(stoneware(), :soak, 1, set(2400.0, :fahrenheit))))
    write_file("archive/d", export(stoneware()))
    var results = List<CommandResult>()
    for call in 0..60 {
      scenarios.main_host().edit_disk(disk => { disk.failing_calls = [call] })
      results.push(run_command("good archive hot"))
    }

    // The failure moves through the names in order, until the run has ended before it comes.
    results.dedup()
    (good, hot) = ("good: ok\n", "hot: {too_hot}\n")
    (a, c, d) = ("archive/a: ok\n", "archive/b/c: {too_hot}\n", "archive/d: ok\n")
    expect results == [
      with_failure("", "good", a + c + d + hot),
      with_failure(good, "archive", hot),
      with_failure(good, "archive/a", c + d + hot),
      with_failure(good + a, "archive/b", d + hot),
      with_failure(good + a, "archive/b/c", d + hot),
      with_failure(good + a + c, "archive/d", hot),
      with_failure(good + a + c + d, "hot", ""),
      CommandResult { exit_code: 1, stdout: good + a + c + d + hot },
    ]
  })
}

test "a run that's killed at a stalled file has printed every result before it" with scenarios {
  with_recipes(() => {
    write_file("archive/a", export(stoneware()))
    write_file("archive/b/c", export(stoneware()))
    (stalled, earlier) = each(
      ("archive", ""),
      ("archive/b", "archive/a: ok\n"),
      ("archive/b/c", "archive/a: ok\n"),
      ("good", "archive/a: ok\narchive/b/c: ok\n"),
    )

    scenarios.main_host().edit_disk(disk => { expect disk.stall(stalled) })
    process = start_command("hot archive good")
    expect process.wait_for_exit(1s) is none
    process.signal(:kill)
    expect process.stdout() == "hot: {too_hot}\n{earlier}"
  })
}

test "a reader that goes away ends the tool with 141" with scenarios {
  with_recipes(() => {
    process = start_command("good")
    process.close_output()
    expect process.wait_for_exit(1m) == 141
  })
}

// The rest of the command line

test "--rules lists the rules by number" with scenarios {
  with_recipes(() => {
    stdout = required_listing + """
      rule 9: ramp rate must be from 0.25 °C/min to 15 °C/min
      rule 10: soak temperature must be from 20 °C to 1300 °C
      rule 11: hold time must be from 0 min to 720 min
      rule 12: mixer speed must be from 10 rpm to 1500 rpm
      rule 13: deflocculant must be from 0 % to 1 %
      rule 14: binder must be from 0 % to 5 %
      rule 15: fiber must be from 0 % to 3 %
      rule 16: pore former must be from 0 % to 20 %
      rule 17: soak temperature above 1100 °C limits ramp rate to 5 °C/min
      rule 18: soak temperature above 1250 °C limits ramp rate to 2.5 °C/min
      rule 19: mixer speed above 600 rpm forbids fiber
      rule 20: mixer speed above 900 rpm forbids pore former

      """
    expect run_command("--rules") == CommandResult { stdout }

    // It would look like a pass if this exited with 0.
    expect run_command("--rules hot").exit_code == 2
  })
}

test "naming no recipe is a mistake, and not a pass" with scenarios {
  with_recipes(() => {
    expect run_command("").exit_code == 2
    expect run_command("--help").stdout.contains("usage")
  })
}

test "-h beside a path prints the help, and ends with 0" with scenarios {
  with_recipes(() => {
    stdout = run_command("--help").stdout
    expect run_command(each("-h hot", "hot -h")) == CommandResult { stdout }
  })
}
