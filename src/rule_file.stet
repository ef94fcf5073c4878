// Reads the lines of a file of rules, which is either a plant's file or an amendment. README.md
// describes the format.
import ./allowed
import ./built_in
import ./rule { Rule }
import ./rule_text
import ./spelling

must only panic explicitly

pub const max_size = 1_000_000

const byte_order_mark = "\u{feff}"

// `lines` and `trim` aren't used, since they'd drop other things than the format allows.
const padding = ascii_set(" \t\r")

// An editor may show any of these as the end of a line, so a comment could hide a rule behind one.
const stray_breaks: List<Text> = ["\r", "\u{b}", "\u{c}", "\u{85}", "\u{2028}", "\u{2029}"]

const stray_break_reason =
  "lines must end with a line feed, but this one holds another kind of line break"

// A rule, and the line that gives it. Lines count from 1.
pub data Entry { line_number: Int, rule: Rule }

pub data BadLine { line_number: Int, reason: Text }

BadLine is Shown {
  fn text(self) -> Text { "line {@line_number}: {@reason}" }
}

// Returns every line, without its padding.
pub fn split_lines(bytes: [u8]) -> List<[u8]> {
  claim result == lines_of(bytes)

  text = bytes.strip_prefix(byte_order_mark) else bytes
  text.split('\n').list().map(line => line.trim_chars(padding))
}

// Returns the file's own rules. Rules 1 to 8 always apply, so a line that repeats one adds nothing.
pub fn read_entries(lines: [[u8]]) -> List<Entry> fails BadLine {
  claim if succeeds { are_entries_of(result, lines) }

  var entries = List<Entry>(), previous = 0
  for index, bytes in lines {
    // This is the proof's idea: the entries so far are those of the lines so far.
    invariant are_entries_of(entries, lines[..index])
    invariant every entry in entries { entry.rule.number.value <= previous }

    line_number = index + 1
    line = bytes.utf8() else fail BadLine { line_number, reason: "this isn't UTF-8" }
    if line.is_empty() { continue }
    if has_stray_break(line) { fail BadLine { line_number, reason: stray_break_reason } }
    if line.starts_with("#") { continue }

    rule = rule_text.read(line) catch e { fail BadLine { line_number, reason: "{e}" } }
    number = rule.number.value
    if number <= previous {
      reason = "the numbers must rise, but rule {number} follows rule {previous}"
      fail BadLine { line_number, reason }
    }

    previous = number
    if number > built_in.required.size { entries.push(Entry { line_number, rule }) }
  }

  entries
}

fn has_stray_break(line: Str) -> Bool {
  claim result or is_one_line(line)

  stray_breaks.any(mark => line.contains(mark))
}

// Each entry is its own line, word for word. Any other line is ignored, or repeats one of rules 1
// to 8.
spec fn are_entries_of(entries: [Entry], lines: [[u8]]) -> Bool {
  are_in_order(entries)
    and every entry in entries {
      1 <= entry.line_number <= lines.size
        and lines[entry.line_number - 1] == spelling.line_of(entry.rule)
    }
    and every line in lines {
      is_ignored(line)
        or any entry in entries { spelling.line_of(entry.rule) == line }
        or any rule in built_in.required { spelling.line_of(rule) == line }
    }
}

pub spec fn are_in_order(entries: [Entry]) -> Bool {
  every entry in entries { is_own_rule(entry.rule) } and every j in 0..entries.size {
    every i in 0..j { entries[i].rule.number.value < entries[j].rule.number.value }
  }
}

// A file's own rules are allowed, and come after rules 1 to 8.
pub spec fn is_own_rule(rule: Rule) -> Bool {
  allowed.is_allowed(rule.condition) and 9 <= rule.number.value <= 999
}

// Each line that isn't ignored is one of the rules, word for word.
pub spec fn has_every_line(rules: [Rule], lines: [[u8]]) -> Bool {
  every line in lines {
    is_ignored(line) or any rule in rules { spelling.line_of(rule) == line }
  }
}

pub spec fn lines_of(bytes: [u8]) -> [[u8]] {
  text = if bytes.starts_with([0xef, 0xbb, 0xbf]) { bytes[3..] } else { bytes }
  text.parts('\n').map(line => line.trim_chars(padding))
}

// A comment can't run on past anything that an editor might show as the end of its line.
pub spec fn is_ignored(line: [u8]) -> Bool {
  line.size == 0 or (line[0] == '#' and is_one_line(line))
}

spec fn is_one_line(line: [u8]) -> Bool {
  opaque

  not (line.contains("\r")
    or line.contains("\u{b}")
    or line.contains("\u{c}")
    or line.contains("\u{85}")
    or line.contains("\u{2028}")
    or line.contains("\u{2029}"))
}
