// footbridge FILE
import cli
import io
import json
import system
import ./bridge

// Finds a footbridge's lively modes, and designs tuned dampers that keep it comfortable.
data Options {
  file: cli.FileOrDash,  // the bridge, as JSON, or - for standard input
}

Options is cli.Cli { file as "FILE" }

const exit_bad_input: u8 = 2
const exit_output_lost: u8 = 3

fn run(source: [u8]) -> Text {
  deck = bridge.parse(source).deck
  "A {deck.length_m} m deck on {deck.supports.size.with_noun("support", "supports")}\n"
}

fn complain(exit_code: u8, message: Str) -> u8 {
  io.report(exit_code, "footbridge: {system.unquoted_line(message)}")
}

fn main() -> u8 {
  options = cli.read<Options>("footbridge") catch e { return cli.report(e) }
  output = run(io.reader_or_stdin(options.file.path()).read_all()) catch e {
    return complain(exit_bad_input, match e {
      io.Error(unread) => "{unread}"
      json.Error(invalid) => "{invalid}"
      bridge.Mistake(mistake) => mistake.message()
    })
  }

  io.write_stdout(output) catch e { return complain(exit_output_lost, "output was lost: {e}") }
  0
}
