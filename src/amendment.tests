import ./failures { failure_text }
import ./plant_file
import ./rule { can_tie }
import ./rule_text { BadRule }
import ./samples { ranges, required_listing, units_of }
import ./wording

const built_in_listing = wording.list_rules(built_in.rules)
const slow = "binder above 3 % limits ramp rate to 2 °C/min"

fn amended(amendment: [u8]) -> Text { wording.list_rules(apply(built_in.rules, amendment)) }

test "an amendment with no rules of its own changes nothing" {
  text = each("#", "\u{feff}\n\t#", "# Nothing yet\r\n\n", required_listing, built_in_listing)
  expect amended(text) == built_in_listing
}

test "an amendment with neither a rule nor a comment is refused as empty" {
  text = "{each("", "\u{feff}")}{each("", "\n", "\r", " \t\r\n\n ")}"
  expect apply(built_in.rules, text) fails BadAmendment.empty
}

test "a number in use replaces its rule, matched by value and shown as written" {
  line = "rule {each("9", "009")}: ramp rate must be from 0.1 °C/min to 8 °C/min"
  expect amended(line)
    == built_in_listing.replace("rule 9: ramp rate must be from 0.25 °C/min to 15 °C/min", line)
}

test "other rules are added in order of value, and not of their digits" {
  plant = plant_file.parse(ranges.replace("rule 9:", "rule 09:") + "rule 0200: {slow}")
  rules = apply(plant, "rule 30: {slow}\nrule 100: {slow}\nrule 00999: {slow}")
  expect rules[8..].map(rule => rule.number.digits).join(" ")
    == "09 10 11 12 13 14 15 16 30 100 0200 00999"
}

test "rules 1 to 8 can't be replaced" {
  for number in 1..=8 {
    expect failure_text(() => amended("# a\nrule {number}: {slow}"))
      == "line 2: {BadRule.reworded.message}"
  }
}

test "the first bad line is named, as in a plant's file" {
  expect failure_text(() => amended("rule 95: {slow}\n\nrule {each("095", "20")}: {slow}\nwhat"))
    .starts_with("line 3: the numbers must rise")
  expect failure_text(() => amended("rule 11: {slow}\nrule 1000: {slow}"))
    == "line 2: {BadRule.bad_number.message}"
  expect failure_text(() => amended(['\n', '#', 0xb0])) == "line 2: this isn't UTF-8"
}

// A rule of every kind for every field, or pair of fields, each after what it's about.
fn every_kind(low: Int, unit_index: Int) -> List<(Text, Text)> {
  var kinds = List<(Text, Text)>()
  limits =
    Field.all.map(field => "{low} {units_of(field)[unit_index % units_of(field).size].symbol}")
  for i, a in Field.all {
    kinds.push((a.label, "{a.label} must be from {limits[i]} to {limits[i]}"))
    for j, b in Field.all {
      if not can_tie(a, b) { continue }
      (pair, cause) = ("{a.label}, {b.label}", "{a.label} above {limits[i]}")
      kinds.push((pair, "{cause} limits {b.label} to {limits[j]}"))
      if b.part is :batch { kinds.push((pair, "{cause} forbids {b.label}")) }
    }
  }

  for way in ["heating", "cooling"] {
    kinds.push((way, "{way} between {limits[1]} and {low}0 °C limits ramp rate to {limits[0]}"))
  }

  kinds
}

test "a rule of any kind is replaced by each like one, and by no other" {
  changes = every_kind(70, 1)
  for (subject, words) in every_kind(2, 0) {
    earlier = apply(built_in.rules, "rule 30: {words}")
    for (other_subject, other_words) in changes {
      line = "rule 030: {other_words}"
      if subject == other_subject {
        expect wording.list_rules(apply(earlier, line)) == "{built_in_listing}{line}\n"
      } else {
        expect failure_text(() => apply(earlier, line))
          == "{BadAmendment.unlike(1, "rule 30: {words}")}"
      }
    }
  }
}

test "a field's last range can't be taken away, even if it's given again under another number" {
  number = 9 + Int(each(Field.all))
  range = built_in_listing.lines()[number - 1]
  moved = range.replace("rule {number}:", "rule 50:")
  expect failure_text(() => amended("rule {number}: {slow}\n{each("", moved)}"))
    == "{BadAmendment.unlike(1, range)}"
}

test "the first unlike line is named, unless a line is badly written" {
  lines = "\u{feff}# rule 17: {slow}\r\nrule 3: hold time must be set\n\n"
    + "rule 14: binder must be from 0 % to 9 %\n\t rule 017: {slow} \r\nrule 18: {slow}\n"
  expect apply(built_in.rules, lines) fails BadAmendment.unlike(5, _)
  expect failure_text(() => amended(lines + "what")) == "line 7: {BadRule.unknown_form.message}"
}

test "an amendment is refused if the amended listing couldn't be given back" {
  line = "21: {slow}\n"
  zeros = "0".repeat(rule_file.max_size - built_in_listing.size - "rule {line}".size)
  fitting = apply(built_in.rules, "rule {zeros}{line}")
  expect wording.list_rules(fitting).size == rule_file.max_size
  expect plant_file.parse(wording.list_rules(fitting)) == fitting
  expect failure_text(() => amended("rule 0{zeros}{line}"))
    == "once it's applied, the rules would have more than 1000000 bytes"

  // A rule that's replaced takes no room.
  expect amended("rule {line}") == wording.list_rules(apply(fitting, "rule {line}"))
}
