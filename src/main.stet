import cli
import io
import printf
import ./panel_file
import ./verdict { Verdict }

must only panic explicitly

// Checks kiln and mixer recipes against the published rules. Exits with 0 if all pass, 1 if any
// breaks a rule, and 2 if any can't be read.
data Options {
  paths: Paths,  // a panel's export file
}

type Paths = List<cli.File> where it.size > 0, "name at least one recipe"

Options is cli.Cli { paths as "PATH" }

data Outcome { name: Text, verdict: Verdict }

fn check_file(name: Text, path: Path) -> Outcome {
  bytes = io.read(path, max_bytes: panel_file.max_size) catch e { return unreadable(name, e) }
  Outcome { name, verdict: verdict.judge(bytes) }
}

fn unreadable(name: Text, error: io.Error) -> Outcome {
  Outcome { name, verdict: :unreadable("{error.reason}") }
}

fn Outcome.lines(self) -> Text {
  // A name with a line break in it mustn't be able to forge a line.
  name = printf.replace_control_chars(@name)
  match @verdict {
    :passed => "{name}: ok\n"
    :failed(violations) => violations.map(violation => "{name}: {violation}\n").join("")
    :unreadable(reason) => "{name}: unreadable: {reason}\n"
  }
}

fn exit_code(outcomes: [Outcome]) -> u8 {
  claim (result == 0) == every outcome in outcomes { outcome.verdict is :passed }

  if outcomes.any(outcome => outcome.verdict is :unreadable(_)) { return 2 }
  if outcomes.any(outcome => outcome.verdict is :failed(_)) { 1 } else { 0 }
}

fn main() -> u8 {
  options = cli.read<Options>("recipe-check") catch e { return cli.report(e) }
  outcomes = options.paths.map(file => check_file(file.text(), file.path()))
  io.with_stdout(add => for outcome in outcomes { add(outcome.lines()) }) catch e {
    return io.report(3, "recipe-check: the report is incomplete: {e}")
  }

  exit_code(outcomes)
}
