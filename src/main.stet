// quota-pool [FILE]
//
// Reads a book in JSON from the file or standard input, and prints its settlement.
import cli
import io
import json
import system
import ./book { Book }
import ./settlement

// Covers a harbor's landings from the boats' own quota and the common pool.
data Options { file: cli.File? }

Options is cli.Cli { file as "FILE" }

fn answer(input: [u8]) -> Text {
  // Reading is strict, or a misspelled "accidental" would quietly cost a boat its priority.
  book = json.decode_strict<Book>(input)
  json.pretty(json.encode(settlement.settle(book))) + "\n"
}

fn report_error(exit_code: u8, message: Str) -> u8 {
  io.report(exit_code, "quota-pool: {system.unquoted_line(message)}")
}

fn main() -> u8 {
  options = cli.read<Options>("quota-pool") catch e { return cli.report(e) }
  input = io.reader_or_stdin(options.file?.path()).read_all() catch e {
    return report_error(2, "{e}")
  }

  output = answer(input) catch e { return report_error(1, "{e}") }
  io.with_stdout(add => add(output)) catch e {
    return report_error(3, "the output is incomplete: {e}")
  }

  0
}
