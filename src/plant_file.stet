// Reads a plant's file of rules, which README.md describes.
import ./blanks
import ./meaning
import ./published
import ./recipe { Field }
import ./rule { Rule }
import ./rule_list { are_well_formed, has_every_range }
import ./rule_text

must only panic explicitly

pub const max_size = 1_000_000

const byte_order_mark = "\u{feff}"

// `lines` and `trim` aren't used, since they'd drop other things than the format allows.
const padding = ascii_set(" \t\r")

// An editor may show any of these as the end of a line, so a comment could hide a rule behind one.
const stray_breaks: List<Text> = ["\r", "\u{b}", "\u{c}", "\u{85}", "\u{2028}", "\u{2029}"]

const stray_break_reason =
  "lines must end with a line feed, but this one holds another kind of line break"

pub type BadPlant = bad_line(number: Int, reason: Text) | no_range(Field) | listing_too_large

BadPlant is Shown {
  fn text(self) -> Text {
    match self {
      :bad_line(number, reason) => "line {number}: {reason}"
      :no_range(field) => "{field.label} has no range"
      :listing_too_large => "with rules 1 to 8, it would have more than {max_size} bytes"
    }
  }
}

// Returns rules 1 to 8, and then the plant's own.
pub fn parse(bytes: [u8]) -> List<Rule> fails BadPlant {
  claim if succeeds {
    are_rules_of(result, lines_of(bytes)) and blanks.begins_with_required(result)
  }

  claim if succeeds { has_every_range(result) }

  rules = read_rules(split_lines(bytes))
  if rule_list.field_without_range(rules) is some(field) { fail :no_range(field) }
  if not rule_list.listing_fits(rules) { fail :listing_too_large }
  rules
}

// Returns every line, without its padding.
pub fn split_lines(bytes: [u8]) -> List<[u8]> {
  claim result == lines_of(bytes)

  text = bytes.strip_prefix(byte_order_mark) else bytes
  text.split('\n').list().map(line => line.trim_chars(padding))
}

// Like `parse`, but only tests the lines, and not the rules as a whole.
pub fn read_rules(lines: [[u8]]) -> List<Rule> fails BadPlant {
  claim if succeeds { are_rules_of(result, lines) }

  var rules = copy published.required, previous = 0
  for index, bytes in lines {
    // This is the proof's idea: the rules so far are those of the lines so far.
    invariant are_rules_of(rules, lines[..index])
    invariant rules[rules.size - 1].number.value == max(previous, 8)

    line = bytes.utf8() else fail :bad_line(index + 1, "this isn't UTF-8")
    if line.is_empty() { continue }
    if has_stray_break(line) { fail :bad_line(index + 1, stray_break_reason) }
    if line.starts_with("#") { continue }

    rule = rule_text.read(line) catch e { fail :bad_line(index + 1, "{e}") }
    number = rule.number.value
    if number <= previous {
      fail :bad_line(index + 1, "the numbers must rise, but rule {number} follows rule {previous}")
    }

    previous = number
    if number > published.required.size { rules.push(rule) }
  }

  rules
}

fn has_stray_break(line: Str) -> Bool {
  claim result or is_one_line(line)

  stray_breaks.any(mark => line.contains(mark))
}

// Each line that isn't ignored is one of the rules, word for word. After the first eight, each rule
// is one of the lines.
pub spec fn are_rules_of(rules: [Rule], lines: [[u8]]) -> Bool {
  are_well_formed(rules)
    and every line in lines {
      is_ignored(line) or any rule in rules { meaning.line_of(rule) == line }
    }
    and every i in 8..rules.size { lines.has(meaning.line_of(rules[i])) }
}

pub spec fn lines_of(bytes: [u8]) -> [[u8]] {
  text = if bytes.starts_with([0xef, 0xbb, 0xbf]) { bytes[3..] } else { bytes }
  text.parts('\n').map(line => line.trim_chars(padding))
}

// A comment can't run on past anything that an editor might show as the end of its line.
pub spec fn is_ignored(line: [u8]) -> Bool {
  line.size == 0 or (line[0] == '#' and is_one_line(line))
}

spec fn is_one_line(line: [u8]) -> Bool {
  opaque

  not (line.contains("\r")
    or line.contains("\u{b}")
    or line.contains("\u{c}")
    or line.contains("\u{85}")
    or line.contains("\u{2028}")
    or line.contains("\u{2029}"))
}
