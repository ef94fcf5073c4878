import cli
import io
import system
import ./amendment
import ./built_in
import ./panel_file
import ./plant_file
import ./rule { Rule }
import ./rule_file
import ./verdict { Extent, Verdict }
import ./wording

must only panic explicitly

// Checks kiln and mixer recipes against the published rules. Exits with 0 if all pass, 1 if any
// breaks a rule, and 2 if any can't be read.
data Options {
  paths: List<cli.File>,  // a panel's export file, or a folder of them
  all: Bool,              // report every violation, and not just the first
  rules: Bool,            // list the rules in their published order
  plant: cli.File?,       // use this file's rules in place of the built-in ranges and interlocks
  amend: cli.File?,       // add this file's rules, each in place of a like one that has its number
} where rules == paths.is_empty(), "give either a PATH to check or --rules"

Options is cli.Cli {
  paths as "PATH", plant as "--plant FILE", amend as "--amend FILE"
}

data Outcome { name: Text, verdict: Verdict }

// Reports on a file or a folder, and returns the exit code for it.
fn check_path(rules: [Rule], operand: cli.File, extent: Extent) -> u8 {
  // A path is never passed over in silence.
  claim if succeeds { report returned _ }
  claim if succeeds { is_exit_code(result) }
  claim if succeeds and has_disk_failed() { result == 2 }

  name = operand.text()
  path = operand.path()
  stat = io.stat(path) catch e { return report(unreadable(name, e)) }
  if stat?.kind == :folder { return check_folder(rules, name, path, extent) }

  bytes = io.read(path, panel_file.max_size) catch e { return report(unreadable(name, e)) }
  report(Outcome { name, verdict: verdict.judge(rules, bytes, extent) })
}

// Accounts for every name below the folder, so that no recipe is skipped without a word. It doesn't
// use `walk`, where one entry that can't be looked up would hide the others beside it.
fn check_folder(rules: [Rule], name: Str, path: Path, extent: Extent) -> u8 {
  claim if succeeds { report returned _ }
  claim if succeeds { is_exit_code(result) }
  claim if succeeds and has_disk_failed() { result == 2 }

  folder = io.Folder.open_to_read(path) catch e { return report(unreadable(name, e)) }
  var pending = folder.list_names().reversed() catch e { return report(unreadable(name, e)) }
  prefix = name.trim_suffix("/") + "/"
  var worst: u8? = none
  while pending.pop() is some(below) {
    invariant (worst is not none) == (report returned _)
    invariant is_exit_code(worst else 0)
    invariant if has_disk_failed() { worst == 2 }

    outcome = {
      bytes = folder.read(below, panel_file.max_size) catch io.Error { reason: :is_folder, .. } {
        for inner in reverse folder.list_names(below) { pending.push("{below}/{inner}") }
        continue
      }

      Outcome { name: prefix + below, verdict: verdict.judge(rules, bytes, extent) }
    } catch e {
      unreadable(prefix + below, e)
    }

    worst = max(worst else 0, report(outcome))
  }

  // An archive that isn't mounted looks like an empty folder, and mustn't pass.
  worst else report(Outcome { name, verdict: :unreadable("the folder has no files") })
}

fn unreadable(name: Str, error: io.Error) -> Outcome {
  Outcome { name, verdict: :unreadable("{error.reason}") }
}

fn Outcome.line_count(self) -> Size {
  if @verdict is :failed(found) { found.violations.size } else { 1 }
}

fn Outcome.line(self, index: Size) -> Text {
  require index < @line_count()

  name = escaped(@name)
  match @verdict {
    :passed => "{name}: ok\n"
    :failed(found) => "{name}: {found.line(index)}\n"
    :unreadable(reason) => "{name}: unreadable: {reason}\n"
  }
}

// Keeps a name from forging a line, or from passing for another file's. `unquoted_line` escapes
// neither a tab nor text that looks like one of its own escapes.
fn escaped(name: Str) -> LogLine {
  system.unquoted_line(name.replace(`\x`, `\x5cx`).replace("\t", `\x09`))
}

// Prints the outcome, and returns the exit code for it. A worse outcome has a higher code.
fn report(outcome: Outcome) -> u8 {
  claim if succeeds {
    io.printed() == range_list(0, outcome.line_count()).flat_map(index => outcome.line(index).bytes)
  }

  io.with_stdout(add => for index in 0..outcome.line_count() { add(outcome.line(index)) })
  match outcome.verdict {
    :passed => 0
    :failed(_) => 1
    :unreadable(_) => 2
  }
}

// Returns the exit code.
fn run(rules: [Rule], options: Options) -> u8 {
  claim before verdict.judge(given, _, _) { given == rules }
  claim before verdict.judge(_, _, given) { (given is :every_violation) == options.all }
  claim before verdict.judge(_, bytes, _) {
    (last io.read returned contents and contents == bytes)
      or (last io.Folder.read returned contents and contents == bytes)
  }

  // No export is turned away for its size.
  claim before io.read(_, max_bytes) { max_bytes >= panel_file.max_size }
  claim before io.Folder.read(_, _, max_bytes) { max_bytes >= panel_file.max_size }

  // No verdict waits for the disk, so a run that hangs or is killed has printed all that it knew.
  claim before io.stat(_) { is_report_up_to_date() }
  claim before io.read(_, _) { is_report_up_to_date() }
  claim before io.Folder.open_to_read(_) { is_report_up_to_date() }
  claim before io.Folder.list_names(_, _) { is_report_up_to_date() }
  claim before io.Folder.read(_, _, _) { is_report_up_to_date() }
  claim never uses files except [
    io.stat,
    io.read,
    io.Folder.open_to_read,
    io.Folder.list_names,
    io.Folder.read,
  ]

  // No verdict is made up, except that a file is unreadable if the disk failed or a folder is
  // empty.
  claim before report(outcome) {
    (last verdict.judge(_, _, _) returned judged and judged == outcome.verdict)
      or (outcome.verdict is :unreadable(_)
        and (has_disk_failed() or last io.Folder.list_names returned []))
  }

  // No verdict is dropped.
  claim if succeeds {
    after verdict.judge(_, _, _) returned judged {
      any report(outcome) returned _ { outcome.verdict == judged }
    }
  }

  claim if succeeds and not options.rules { check_path.calls.size == options.paths.size }
  claim if succeeds { is_exit_code(result) }
  claim if succeeds and has_disk_failed() { result == 2 }
  claim if succeeds and result == 0 {
    every verdict.judge(_, _, _) returned judged { judged is :passed }
  }

  if options.rules {
    io.with_stdout(add => add(wording.list_rules(rules)))
    return 0
  }

  extent: Extent = if options.all { :every_violation } else { :first_violation }
  var worst: u8 = 0
  for operand in options.paths { worst = max(worst, check_path(rules, operand, extent)) }
  worst
}

// Runs the command under the plant's rules, or else the built-in ones, as amended, and returns the
// exit code.
fn run_with_chosen_rules(options: Options) -> u8 {
  // The rules are amended exactly if an amendment is named.
  claim before run(rules, given) {
    identical(given, options)
      and if options.amend is none {
        are_unamended(rules, options)
      } else {
        last amendment.apply returned amended and amended == rules
      }
  }

  claim before plant_file.parse(bytes) { was_read_from(options.plant, bytes) }
  claim before amendment.apply(earlier, bytes) {
    are_unamended(earlier, options) and was_read_from(options.amend, bytes)
  }

  // It's only a bad file that stops the run, and then nothing is checked or printed.
  claim if succeeds {
    run.calls.size <= 1 and every run(_, _) returned code { code == result }
  }

  claim run called
    or (succeeds
      and result == 2
      and (io.read failed _ or plant_file.parse failed _ or amendment.apply failed _)
      and verdict.judge never called
      and io.printed() == "")

  // The plant's file is settled first, so it's the one that's named if both are bad.
  claim before refuse(file, _) {
    if options.plant is none or plant_file.parse returned _ {
      identical(options.amend, file)
    } else {
      identical(options.plant, file)
    }
  }

  var rules = copy built_in.rules
  if options.plant is some(file) {
    bytes = io.read(file.path(), rule_file.max_size) catch e { return refuse(file, "{e.reason}") }
    rules = plant_file.parse(bytes) catch e { return refuse(file, "{e}") }
  }

  if options.amend is some(file) {
    bytes = io.read(file.path(), rule_file.max_size) catch e { return refuse(file, "{e.reason}") }
    rules = amendment.apply(rules, bytes) catch e { return refuse(file, "{e}") }
  }

  run(rules, options)
}

fn refuse(file: cli.File, reason: Str) -> u8 {
  io.report(2, "recipe-check: {escaped(file.text())}: {system.unquoted_line(reason)}")
}

// The rules are all those in the plant's file, and are the built-in ones only if none is named.
spec fn are_unamended(rules: [Rule], options: Options) -> Bool {
  if options.plant is none {
    rules == built_in.rules
  } else {
    last plant_file.parse returned parsed and parsed == rules
  }
}

spec fn was_read_from(file: cli.File?, bytes: [u8]) -> Bool {
  last io.read(path, max_bytes) returned contents
    and contents == bytes
    and max_bytes == 1_000_000
    and file?.path() == path
}

spec fn is_report_up_to_date() -> Bool {
  after verdict.judge(_, _, _) returned _ { report returned _ }
}

// Reading a name is how a subfolder is found, so that failure doesn't count.
spec fn has_disk_failed() -> Bool {
  io.stat failed _
    or io.read failed _
    or io.Folder.open_to_read failed _
    or io.Folder.list_names failed _
    or any io.Folder.read(_, _, _) failed error { error.reason is not :is_folder }
}

// The code is the right one for all that has been reported.
spec fn is_exit_code(code: u8) -> Bool {
  code <= 2
    and (code == 0) == every report(outcome) returned _ { outcome.verdict is :passed }
    and (code == 2) == any report(outcome) returned _ { outcome.verdict is :unreadable(_) }
}

fn main() -> u8 {
  // Otherwise a second `--plant` or `--amend` would silently drop the first one's rules.
  options = cli.read<Options>("recipe-check", reject_repeats: true) catch e { return cli.report(e) }
  run_with_chosen_rules(options) catch e {
    io.report(3, "recipe-check: the output is incomplete: {e}")
  }
}
