// whose-turn [--settle] LAYOUT LOG
must not panic

import cli
import io
import system
import ./layout_file
import ./lines { BadLine }
import ./log_file
import ./replay
import ./report
import ./settlement
import ./settlement_report

// Works out how much of each irrigation turn reached its garden.
data Options {
  layout: cli.File,  // the channels and gardens, with their travel times
  log: cli.File,     // the agreed turns, flow readings and gate changes
  settle: Bool,      // print who owes whom, in place of the usual report
}

Options is cli.Cli { layout as "LAYOUT", log as "LOG" }

data BadFile { name: Text, line: BadLine }

fn make_report(options: Options) -> Text {
  layout_text = io.read_text(options.layout.path())
  log_text = io.read_text(options.log.path())
  oasis = layout_file.parse(layout_text) catch line {
    fail BadFile { name: options.layout.text(), line }
  }

  log = log_file.parse(log_text, oasis) catch line {
    fail BadFile { name: options.log.text(), line }
  }

  outcome = replay.run(oasis, log)
  if options.settle {
    settlement_report.text(oasis, log, settlement.of(oasis, outcome.accounts))
  } else {
    report.text(oasis, log, outcome)
  }
}

fn complain(exit_code: u8, message: Str) -> u8 {
  io.report(exit_code, "whose-turn: {system.unquoted_line(message)}")
}

fn main() -> u8 {
  options = cli.read<Options>("whose-turn") catch e { return cli.report(e) }
  text = make_report(options) catch failure {
    return match failure {
      BadFile(file) => complain(1, "{file.name}:{file.line.number}: {file.line.reason}")
      io.Error(e) => complain(2, "{e}")
    }
  }

  io.with_stdout(add => add(text)) catch e { return complain(3, "the output is incomplete: {e}") }
  0
}
