// These tests run the real main with a plant's file or an amendment that it accepts.
import server/scenarios { CommandResult, run_command, write_file }
import ./main { with_recipes }
import ./samples {
  annealing, changed, export, firing, kiln_2, ranges, required_listing, set, stoneware, works,
}

const quartz = "heating between 550 °C and 1112 °F limits ramp rate to 2 °C/min"

const line_2 = ranges
  + "rule 20: binder above 3 % limits ramp rate to 2 °C/min\n"
  + "rule 21: mixer speed above 600 rpm forbids fiber\n"
  + "rule 30: {quartz}\n"
  + "rule 31: cooling between 1100 °C and 1300 °C limits ramp rate to 3 °C/min\n"

// A plant's file

test "--rules lists rules 1 to 8, and then the plant's as they were written" with scenarios {
  last = "rule 999: soak temperature above 2012.50 °F limits ramp rate to 0.075 °F/s"
  plant = "\u{feff}# Line 2, revision C\r\nrule 3: hold time must be set\r\n\r\n"
    + ranges.replace("\n", "\r\n")
    + "  # Quartz inversion\r\n\trule 30: {quartz}  \r\n{last}"
  with_recipes(() => {
    write_file("plant.txt", plant)
    stdout = "{required_listing}{ranges}rule 30: {quartz}\n{last}\n"
    expect run_command("--plant plant.txt --rules") == CommandResult { stdout }
  })
}

test "a plant's rules replace the built-in ones, in a folder too" with scenarios {
  with_recipes(() => {
    write_file("plant.txt", line_2)
    write_file("kilns/anneal", export(annealing()))
    write_file("kilns/hot", export(firing([(2.0, 1100.0, 10.0), (2.0, 1310.0, 50.0)])))
    write_file("kilns/limit", export(firing([(2.0, 1100.0, 10.0), (6.0, 1300.0, 0.0)])))
    write_file("kilns/notes.txt", "not a recipe\n")
    stdout = "kilns/anneal: ok\n"
      + "kilns/hot: rule 10, segment 2: soak temperature is 1310 °C, "
      + "but soak temperature must be from 68 °F to 2372 °F\n"
      + "kilns/limit: ok\n"
      + "kilns/notes.txt: unreadable: not a panel export file\n"
    expect run_command("--plant plant.txt kilns") == CommandResult { exit_code: 2, stdout }
  })
}

test "heating through a band is limited, but not touching it or cooling" with scenarios {
  with_recipes(() => {
    write_file("plant.txt", line_2)
    through = firing([(5.0, 500.0, 10.0), (3.0, 1030.0, 12.0)])
    write_file("through", export(changed(through, :soak, 0, set(932.0, :fahrenheit))))
    write_file("from-cold", export(firing([(12.0, 560.0, 16.0)])))
    touching = firing([
      (10.0, 550.0, 10.0),
      (2.0, 573.0, 10.0),
      (10.0, 573.0, 10.0),
      (2.0, 600.0, 10.0),
      (10.0, 1030.0, 96.0),
    ])
    write_file("touching", export(changed(touching, :soak, 3, set(1112.0, :fahrenheit))))
    write_file("down", export(firing([(2.0, 1100.0, 10.0), (10.0, 100.0, 12.0)])))
    stdout = "through: rule 30, segment 2: start temperature is 932 °F (500 °C), "
      + "soak temperature is 1030 °C and ramp rate is 3 °C/min, but {quartz}\n"
      + "from-cold: rule 30, segment 1: start temperature is 20 °C, "
      + "soak temperature is 560 °C and ramp rate is 12 °C/min, but {quartz}\n"
      + "touching: ok\ndown: ok\n"
    expect run_command("--plant plant.txt through from-cold touching down")
      == CommandResult { exit_code: 1, stdout }
  })
}

test "--all lists each of a plant's rules at each step that breaks it" with scenarios {
  with_recipes(() => {
    write_file("plant.txt", line_2)
    var crash = firing([(2.0, 1100.0, 10.0), (2.5, 1300.0, 10.0), (12.0, 900.0, 10.0)])
    crash.speeds.push(set(700.0, :rpm))
    crash.additives.binder = set(4.0, :percent)
    crash.additives.fiber = set(1.0, :percent)
    write_file("crash", export(crash))
    binder = "but binder above 3 % limits ramp rate to 2 °C/min"
    stdout = "crash: rule 20, segment 2: binder is 4 % and ramp rate is 2.5 °C/min, {binder}\n"
      + "crash: rule 20, segment 3: binder is 4 % and ramp rate is 12 °C/min, {binder}\n"
      + "crash: rule 21, stage 2: mixer speed is 700 rpm and fiber is 1 %, "
      + "but mixer speed above 600 rpm forbids fiber\n"
      + "crash: rule 31, segment 3: start temperature is 1300 °C, soak temperature is 900 °C and "
      + "ramp rate is 12 °C/min, but cooling between 1100 °C and 1300 °C limits ramp rate to 3 °C/min\n"
    expect run_command("--all --plant plant.txt crash") == CommandResult { exit_code: 1, stdout }
  })
}

test "a missing soak comes first, and breaks a band on both sides of it" with scenarios {
  with_recipes(() => {
    write_file("plant.txt", "{ranges}rule 30: {quartz}\n")
    recipe = firing([(1.0, 0.0, 10.0), (1.0, 900.0, 10.0)])
    write_file("blank", export(changed(recipe, :soak, 0, none)))
    stdout = "blank: rule 2, segment 1: soak temperature is missing, "
      + "but soak temperature must be set\n"
      + "blank: rule 10, segment 1: soak temperature is missing, "
      + "but soak temperature must be from 68 °F to 2372 °F\n"
      + "blank: rule 30, segment 1: start temperature is 20 °C, soak temperature is missing "
      + "and ramp rate is 1 °C/min, but {quartz}\n"
      + "blank: rule 30, segment 2: start temperature is missing, soak temperature is 900 °C "
      + "and ramp rate is 1 °C/min, but {quartz}\n"
    expect run_command("--all --plant plant.txt blank") == CommandResult { exit_code: 1, stdout }
  })
}

// An amendment to the built-in rules

test "an amendment replaces one built-in rule, and the others still apply" with scenarios {
  words = "ramp rate must be from 0.1 °C/min to 8 °C/min"
  with_recipes(() => {
    write_file("amend.txt", "# Thick castings cool slowly\nrule 9: {words}\n")
    write_file("anneal", export(annealing()))
    write_file("fast", export(firing([(2.0, 100.0, 10.0), (10.0, 900.0, 96.0)])))
    write_file("hot", export(firing([(2.0, 900.0, 10.0), (2.0, 1310.0, 40.0)])))
    stdout = "anneal: ok\n"
      + "fast: rule 9, segment 2: ramp rate is 10 °C/min, but {words}\n"
      + "hot: rule 10, segment 2: soak temperature is 1310 °C, "
      + "but soak temperature must be from 20 °C to 1300 °C\n"
    expect run_command("--amend amend.txt anneal fast hot")
      == CommandResult { exit_code: 1, stdout }
  })
}

test "a second range applies beside the first, and two additives name no step" with scenarios {
  (forbids, hold) = ("binder above 00.50 % forbids pore former", "must be from 600 s to 90 min")
  with_recipes(() => {
    write_file("amend.txt", "rule 21: {forbids}\nrule 22: hold time {hold}\n")
    var body =
      firing([(2.0, 550.0, 5.0), (2.0, 900.0, 1030.0), (2.0, 900.0, 10.0), (2.0, 100.0, 10.0)])
    body.speeds.push(set(200.0, :rpm))
    body.additives.pore_former = set(4.0, :percent)
    write_file("body", export(body))
    stdout = "body: rule 11, segment 2: hold time is 1030 min, "
      + "but hold time must be from 0 min to 720 min\n"
      + "body: rule 21: binder is 1 % and pore former is 4 %, but {forbids}\n"
      + "body: rule 22, segment 1: hold time is 5 min, but hold time {hold}\n"
      + "body: rule 22, segment 2: hold time is 1030 min, but hold time {hold}\n"
    expect run_command("--all --amend amend.txt body") == CommandResult { exit_code: 1, stdout }
  })
}

test "an amendment with no rules leaves the reports as they were" with scenarios {
  with_recipes(() => {
    write_file("amend.txt", "# Nothing yet\n\n")
    write_file("anneal", export(annealing()))
    recipe = firing([(20.0, 100.0, 96.0), (2.0, 900.0, 0.0)])
    write_file("no-hold", export(changed(recipe, :hold, 1, none)))
    stdout = "anneal: rule 9, segment 2: ramp rate is 0.125 °C/min, "
      + "but ramp rate must be from 0.25 °C/min to 15 °C/min\n"
      + "no-hold: rule 3, segment 2: hold time is missing, but hold time must be set\n"
    expect run_command("--amend amend.txt anneal no-hold") == CommandResult { exit_code: 1, stdout }
  })
}

test "a rule can be relaxed, and another added in its place" with scenarios {
  words = "heating between 1100 °C and 1300 °C limits ramp rate to 5 °C/min"
  glazes = "# Crystal glazes\r\n"
    + "rule 17: soak temperature above 2012 °F limits ramp rate to 15 °C/min\r\n"
    + "rule 19: mixer speed above 600 rpm limits fiber to 1 %\r\nrule 30: {words}\r\n"
  with_recipes(() => {
    write_file("amend.txt", glazes)
    write_file("crystal", export(firing([(2.0, 1300.0, 10.0), (10.0, 1112.0, 96.0)])))
    write_file("climb", export(firing([(2.0, 900.0, 10.0), (10.0, 1112.0, 34.0)])))
    write_file("fiber", export(changed(stoneware(), :speed, 0, set(700.0, :rpm))))
    stdout = "crystal: ok\nclimb: rule 30, segment 2: start temperature is 900 °C, "
      + "soak temperature is 1112 °C and ramp rate is 10 °C/min, but {words}\nfiber: ok\n"
    expect run_command("--amend amend.txt crystal climb fiber")
      == CommandResult { exit_code: 1, stdout }
  })
}

test "the limit that allows a typed 12.2 % still refuses the next value" with scenarios {
  words = "pore former must be from 0 % to 12.2032 %"
  with_recipes(() => {
    write_file("amend.txt", "rule 16: {words}\n")
    write_file("typed", export(changed(stoneware(), :pore_former, 0, set(12.2, :percent))))
    write_file("next", export(changed(stoneware(), :pore_former, 0, set(12.21, :percent))))
    stdout = "typed: ok\nnext: rule 16: pore former is 12.2109 %, but {words}\n"
    expect run_command("--amend amend.txt typed next") == CommandResult { exit_code: 1, stdout }
  })
}

// An amendment to a plant's rules

test "a plant's rules and an amendment's apply together, in order of number" with scenarios {
  with_recipes(() => {
    write_file("plant.txt", works)
    write_file("amend.txt", kiln_2)
    var rushed = firing([(2.0, 100.0, 10.0), (6.0, 1310.0, 48.0)])
    rushed.speeds = [set(700.0, :rpm)]
    rushed.additives.fiber = set(1.0, :percent)
    write_file("rushed", export(rushed))
    first = "rushed: rule 15, segment 2: start temperature is 100 °C, "
      + "soak temperature is 1310 °C and ramp rate is 6 °C/min, "
      + "but heating between 550 °C and 600 °C limits ramp rate to 2 °C/min\n"
    expect run_command("--plant plant.txt --amend amend.txt rushed")
      == CommandResult { exit_code: 1, stdout: first }

    stdout = first
      + "rushed: rule 20, segment 2: soak temperature is 1310 °C, "
      + "but soak temperature must be from 20 °C to 1300 °C\n"
      + "rushed: rule 090, segment 2: soak temperature is 1310 °C and ramp rate is 6 °C/min, "
      + "but soak temperature above 2012 °F limits ramp rate to 3 °C/min\n"
      + "rushed: rule 100, segment 2: binder is 1 % and ramp rate is 6 °C/min, "
      + "but binder above 0.5 % limits ramp rate to 4 °C/min\n"
      + "rushed: rule 200, stage 1: mixer speed is 700 rpm and fiber is 1 %, "
      + "but mixer speed above 600 rpm forbids fiber\n"
    expect run_command("--amend amend.txt --all --plant plant.txt rushed")
      == CommandResult { exit_code: 1, stdout }
  })
}

test "--rules lists the amended rules, each as its own file wrote it" with scenarios {
  with_recipes(() => {
    write_file("plant.txt", works)
    write_file("amend.txt", kiln_2)
    (plant, own) = (works.lines(), kiln_2.lines())
    stdout = "{required_listing}{plant[1]}\n{own[0]}\n{plant[2..9].join("\n")}\n"
      + "{own[1]}\n{own[2]}\n{plant[10]}\n"
    expect run_command("--rules --plant plant.txt --amend amend.txt") == CommandResult { stdout }
  })
}
