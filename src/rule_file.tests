// The lines of a file of rules, tried as a plant's file.
import ./failures { failure_text }
import ./plant_file { parse }
import ./rule_text { BadRule }
import ./samples { ranges }

test "a byte-order mark, padding, empty lines and comments are ignored" {
  padded = "\u{feff} # rule 1: no\r\n\n\r \t" + ranges.replace("\n", " \r\t\r\n\t#\n\r ")
  expect parse(padded) == parse(ranges)
  expect parse(ranges.trim_end()) == parse(ranges)
}

test "nothing else is ignored" {
  odd = each("\u{feff}", "\u{feff}# a", "\u{a0}", "\u{b}", "\u{c}", "\u{0}", "// a")
  expect failure_text(() => parse("\n{odd}\n{ranges}")).starts_with("line 2: ")
  expect failure_text(() => parse("\u{feff}{odd}\n{ranges}")).starts_with("line 1: ")
  expect failure_text(() => parse(ranges.replace_first("\n", each("\r", " # a\n"))))
    .starts_with("line 1: ")
}

const other_breaks: List<Char> = ['\r', '\u{b}', '\u{c}', '\u{85}', '\u{2028}', '\u{2029}']

test "any other line break makes a line bad, wherever it is, unless it's padding" {
  mark = each(other_breaks)
  line = each("", "#", "# a b", "rule 17: binder above 3 % forbids fiber", "what")
  for at in 0..=line.size {
    file = "{ranges}\r\n{line[..at]}{mark}{line[at..]}\r\n# z"
    if mark == '\r' and (at == 0 or at == line.size) {
      expect failure_text(() => parse(file)) == failure_text(() => parse("{ranges}\n{line}"))
    } else {
      expect failure_text(() => parse(file)).starts_with("line 10: lines must end with a line feed")
    }
  }
}

test "a comment can hold every other character" {
  var comment = "#"
  for code in 0..0x11_0000 {
    if Char.of(u32(code)) is some(c) and c != '\n' and not other_breaks.has(c) {
      comment.push_char(c)
    }
  }

  expect parse("{comment}\n{ranges}") == parse(ranges)
}

test "the first bad line is named, counting every line" {
  latin_1: List<u8> = ['#', 0xb0, 'C', '\n']
  expect failure_text(() => parse(concat(["# a\n\n", latin_1, "what\n", ranges])))
    == "line 3: this isn't UTF-8"
  expect failure_text(() => parse(concat(["\r\nwhat\n", latin_1])))
    == "line 2: {BadRule.unknown_form.message}"
  expect failure_text(() => parse(ranges.replace("720 min", "720 °C")))
    == "line 3: expected a space and then min or s after the limit's number"
}

test "the numbers must rise" {
  number = each("9", "16", "016")
  expect failure_text(() => parse("{ranges}rule {number}: binder must be from 0 % to 1 %"))
    .starts_with("line 9: the numbers must rise")
  expect failure_text(() => parse("{ranges}rule 3: hold time must be set"))
    == "line 9: the numbers must rise, but rule 3 follows rule 16"
  expect failure_text(() => parse("rule 3: hold time must be set\n".repeat(2) + ranges))
    .starts_with("line 2: ")
}
