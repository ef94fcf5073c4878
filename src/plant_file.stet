// Reads a plant's file of rules, which README.md describes.
import ./published
import ./recipe { Field }
import ./rule { Rule }
import ./rule_text
import ./wording

must only panic explicitly

pub const max_size = 1_000_000

const byte_order_mark = "\u{feff}"

// `lines` and `trim` aren't used, since they'd drop other things than the format allows.
const padding = ascii_set(" \t\r")

pub type BadPlant = bad_line(number: Int, reason: Text) | no_range(Field) | listing_too_large

BadPlant is Shown {
  fn text(self) -> Text {
    match self {
      :bad_line(number, reason) => "line {number}: {reason}"
      :no_range(field) => "{field.label} has no range"
      :listing_too_large => "with rules 1 to 8, it would have more than {max_size} bytes"
    }
  }
}

// Returns rules 1 to 8, and then the plant's own.
pub fn parse(bytes: [u8]) -> List<Rule> fails BadPlant {
  lines = (bytes.strip_prefix(byte_order_mark) else bytes).split('\n').list()
  var rules = copy published.required, previous = 0
  for index, padded in lines {
    line = padded.trim_chars(padding).utf8() else fail :bad_line(index + 1, "this isn't UTF-8")
    if line.is_empty() or line.starts_with("#") { continue }

    (number, rule) = rule_text.read(line) catch e { fail :bad_line(index + 1, "{e}") }
    if number <= previous {
      fail :bad_line(index + 1, "the numbers must rise, but rule {number} follows rule {previous}")
    }

    previous = number
    if number > published.required.size { rules.push(rule) }
  }

  for field in Field.all {
    if not rules.any(rule => is_range_of(field, rule)) { fail :no_range(field) }
  }

  // What `--rules` prints has to fit in a plant's file too.
  if wording.list_rules(rules).size > max_size { fail :listing_too_large }
  rules
}

fn is_range_of(field: Field, rule: Rule) -> Bool {
  rule.condition is :range(own, _, _) and own == field
}
