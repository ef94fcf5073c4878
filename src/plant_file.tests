import ./failures { failure_text }
import ./rule_file { max_size }
import ./samples { ranges, required_listing }
import ./wording

test "the built-in rules' listing reads back as the built-in rules" {
  expect parse(wording.list_rules(built_in.rules)) == built_in.rules
}

test "rules 1 to 8 come first, whichever of them the file gives" {
  for chosen in 0..256 {
    var given = ""
    for index, line in required_listing.lines() {
      if (chosen >> index) % 2 == 1 { given.add("{line}\n") }
    }

    expect wording.list_rules(parse(given + ranges)) == required_listing + ranges
  }
}

test "the first field that has no range is named" {
  field = each(Field.all)
  kept = ranges.lines().filter(line => not line.contains(field.label) and not line.contains("pore"))
  expect failure_text(
    () => parse(kept.join("\n") + "\nrule 17: pore former above 1 % forbids fiber")
  ) == "{field.label} has no range"
}

test "a file that's cut at a line's end is read as a shorter one" {
  kept = each(16..20)
  expect parse(wording.list_rules(built_in.rules).lines()[..kept].join("\n"))
    == built_in.rules[..kept]
}

expect failure_text(() => parse("")) == "ramp rate has no range"

test "a file is refused if its listing couldn't be given back" {
  zeros = "0".repeat(max_size - required_listing.size - ranges.size)
  fitting = parse(ranges.replace("720 min", "{zeros}720 min"))
  expect wording.list_rules(fitting).size == max_size
  expect parse(wording.list_rules(fitting)) == fitting
  expect parse(ranges.replace("720 min", "0{zeros}720 min")) fails BadPlant.listing_too_large
}
