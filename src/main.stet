// footbridge FILE
import cli
import io
import json
import system
import ./beam
import ./bridge
import ./design
import ./model { Model }
import ./own
import ./report

// Finds a footbridge's lively modes, and designs tuned dampers that keep it comfortable, or checks
// yours.
data Options {
  file: cli.FileOrDash,  // the bridge, as JSON, or - for standard input
}

Options is cli.Cli { file as "FILE" }

const exit_too_lively: u8 = 1
const exit_bad_input: u8 = 2
const exit_output_lost: u8 = 3

data Outcome { text: Text, passes: Bool }

fn run(source: [u8]) -> Outcome {
  model = Model(bridge.parse(source))
  found = design.design(model)
  Outcome { text: report.whole(model, found), passes: found.after.passes }
}

fn complain(exit_code: u8, message: Str) -> u8 {
  io.report(exit_code, "footbridge: {system.unquoted_line(message)}")
}

fn main() -> u8 {
  // It designs for the bridge that it read, once.
  claim design.design.calls.size <= 1
  claim before design.design(model) {
    any bridge.parse(_) returned entered { identical(model.bridge, entered) }
  }

  // Unless the output is lost, it's that design's report, and the exit code is its verdict.
  claim every design.design(model) returned found {
    if io.write_stdout failed _ {
      result == 3
    } else {
      io.printed() == report.whole(model, found).bytes
        and result == if found.after.passes { 0 } else { 1 }
    }
  }

  // Bad input is never mistaken for a verdict.
  claim design.design returned _ or cli.report called or result == 2

  options = cli.read<Options>("footbridge") catch e { return cli.report(e) }
  outcome = run(io.reader_or_stdin(options.file.path()).read_all()) catch e {
    return complain(exit_bad_input, match e {
      io.Error(unread) => "{unread}"
      json.Error(invalid) => "{invalid}"
      bridge.Mistake(mistake) => mistake.message()
      own.Mistake(mistake) => mistake.message()
      beam.TooManyModes(_) => "the deck has too many spans, or is too soft, to analyze: check that its stiffness is in N·m²"
    })
  }

  io.write_stdout(outcome.text) catch e {
    return complain(exit_output_lost, "output was lost: {e}")
  }

  if outcome.passes { 0 } else { exit_too_lively }
}
