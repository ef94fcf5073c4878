import cli
import io
import system
import ./panel_file
import ./published
import ./verdict { Extent, Verdict }
import ./wording

must only panic explicitly

// Checks kiln and mixer recipes against the published rules. Exits with 0 if all pass, 1 if any
// breaks a rule, and 2 if any can't be read.
data Options {
  paths: List<cli.File>,  // a panel's export file, or a folder of them
  all: Bool,              // report every violation, and not just the first
  rules: Bool,            // list the rules in their published order
} where rules == paths.is_empty(), "give either a PATH to check or --rules"

Options is cli.Cli { paths as "PATH" }

data Outcome { name: Text, verdict: Verdict }

fn check_path(operand: cli.File, extent: Extent) -> List<Outcome> {
  // A path is never passed over in silence, and nothing passes without being judged.
  claim not result.is_empty()
  claim every outcome in result {
    outcome.verdict is :unreadable(_)
      or any verdict.judge(_, _) returned judged { judged == outcome.verdict }
  }

  // No verdict is dropped.
  claim every verdict.judge(_, _) returned judged {
    any outcome in result { outcome.verdict == judged }
  }

  claim if io.read failed _ or io.Folder.list_names failed _ {
    any outcome in result { outcome.verdict is :unreadable(_) }
  }

  name = operand.text()
  path = operand.path()
  {
    if io.stat(path)?.kind == :folder {
      return check_folder(name, io.Folder.open_to_read(path), extent)
    }

    [Outcome { name, verdict: verdict.judge(io.read(path, panel_file.max_size), extent) }]
  } catch e {
    [unreadable(name, e)]
  }
}

// Accounts for every name below the folder, so that no recipe is skipped without a word. It doesn't
// use `walk`, where one entry that can't be looked up would hide the others beside it.
fn check_folder(name: Str, folder: io.Folder, extent: Extent) -> List<Outcome> {
  claim if succeeds and io.Folder.list_names failed _ {
    any outcome in result { outcome.verdict is :unreadable(_) }
  }

  prefix = name.trim_suffix("/") + "/"
  var outcomes = List<Outcome>(), pending = folder.list_names().reversed()
  while pending.pop() is some(below) {
    {
      bytes = folder.read(below, panel_file.max_size) catch io.Error { reason: :is_folder, .. } {
        for inner in reverse folder.list_names(below) { pending.push("{below}/{inner}") }
        continue
      }

      outcomes.push(Outcome { name: prefix + below, verdict: verdict.judge(bytes, extent) })
    } catch e {
      outcomes.push(unreadable(prefix + below, e))
    }
  }

  // An archive that isn't mounted looks like an empty folder, and mustn't pass.
  if outcomes.is_empty() {
    outcomes.push(Outcome { name, verdict: :unreadable("the folder has no files") })
  }

  outcomes
}

fn unreadable(name: Str, error: io.Error) -> Outcome {
  Outcome { name, verdict: :unreadable("{error.reason}") }
}

fn Outcome.lines(self) -> Text {
  name = escaped(@name)
  match @verdict {
    :passed => "{name}: ok\n"
    :failed(violations) => violations.map(violation => "{name}: {violation}\n").join("")
    :unreadable(reason) => "{name}: unreadable: {reason}\n"
  }
}

// Keeps a name from forging a line, or from passing for another file's. `unquoted_line` escapes
// neither a tab nor text that looks like one of its own escapes.
fn escaped(name: Str) -> LogLine {
  system.unquoted_line(name.replace(`\x`, `\x5cx`).replace("\t", `\x09`))
}

fn exit_code(outcomes: [Outcome]) -> u8 {
  claim (result == 0) == every outcome in outcomes { outcome.verdict is :passed }
  claim (result == 2) == any outcome in outcomes { outcome.verdict is :unreadable(_) }
  claim result <= 2

  if outcomes.any(outcome => outcome.verdict is :unreadable(_)) { return 2 }
  if outcomes.any(outcome => outcome.verdict is :failed(_)) { 1 } else { 0 }
}

// Returns the exit code.
fn run(options: Options) -> u8 {
  claim before verdict.judge(_, given) { (given is :every_violation) == options.all }
  claim before verdict.judge(bytes, _) {
    (last io.read returned contents and contents == bytes)
      or (last io.Folder.read returned contents and contents == bytes)
  }

  // No verdict waits for the disk, so a run that hangs or is killed has printed all that it knew.
  claim before io.stat(_) { is_report_up_to_date() }
  claim before io.read(_, _) { is_report_up_to_date() }
  claim before io.Folder.open_to_read(_) { is_report_up_to_date() }
  claim before io.Folder.list_names(_, _) { is_report_up_to_date() }
  claim before io.Folder.read(_, _, _) { is_report_up_to_date() }
  claim never uses files except [
    io.stat,
    io.read,
    io.Folder.open_to_read,
    io.Folder.list_names,
    io.Folder.read,
  ]

  claim if succeeds and not options.rules { check_path.calls.size == options.paths.size }
  claim if succeeds and result == 0 { io.read never failed and io.Folder.list_names never failed }
  claim if succeeds and result == 0 {
    every verdict.judge(_, _) returned judged { judged is :passed }
  }

  if options.rules {
    io.with_stdout(add => add(wording.list_rules(published.rules)))
    return 0
  }

  extent: Extent = if options.all { :every_violation } else { :first_violation }
  report(options.paths.flat_map(operand => check_path(operand, extent)))
}

spec fn is_report_up_to_date() -> Bool {
  after verdict.judge(_, _) returned _ { report returned _ }
}

// Prints every outcome, and returns the exit code.
fn report(outcomes: [Outcome]) -> u8 {
  claim if succeeds {
    io.printed() == outcomes.flat_map(outcome => outcome.lines().bytes)
  }

  claim if succeeds { result == exit_code(outcomes) }

  io.with_stdout(add => for outcome in outcomes { add(outcome.lines()) })
  exit_code(outcomes)
}

fn main() -> u8 {
  options = cli.read<Options>("recipe-check") catch e { return cli.report(e) }
  run(options) catch e { io.report(3, "recipe-check: the output is incomplete: {e}") }
}
