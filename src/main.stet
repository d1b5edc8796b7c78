// quota-pool [FILE] [--output report|json|next|statement]
//
// Reads a book in JSON from the file or standard input, and prints its settlement.
import cli
import io
import json
import system
import ./book { Book }
import ./report
import ./season
import ./settlement
import ./statements

// Covers a harbor's landings from the boats' own quota and the common pool.
data Options {
  file: cli.File?,  // the book, in JSON
  // tables, the same in JSON, the next morning's book, or the year so far
  output: Output = :report,
}

type Output = report | json | next | statement

Options is cli.Cli { file as "FILE", output as "--output" }

fn answer(input: [u8], output: Output) -> Text {
  // Reading is strict, or a misspelled "accidental" would quietly cost a boat its priority.
  book = json.decode_strict<Book>(input)
  settled = settlement.settle(book)
  match output {
    :report => report.render(settled)
    :json => json.pretty(json.encode(settled)) + "\n"
    :next => json.pretty(json.encode(season.next_book(book, settled))) + "\n"
    :statement => report.render_statement(statements.statement(book, settled))
  }
}

fn report_error(exit_code: u8, message: Str) -> u8 {
  io.report(exit_code, "quota-pool: {system.unquoted_line(message)}")
}

fn main() -> u8 {
  options = cli.read<Options>("quota-pool") catch e { return cli.report(e) }
  input = io.reader_or_stdin(options.file?.path()).read_all() catch e {
    return report_error(2, "{e}")
  }

  output = answer(input, options.output) catch failure {
    return match failure {
      // A JSON error's own text hides a map's keys, which here say which species or boat is wrong.
      json.Error(e) if not e.path.is_empty() => report_error(1, "\"{e.path}\": {e.reason}")
      else => report_error(1, "{failure}")
    }
  }

  io.with_stdout(add => add(output)) catch e {
    return report_error(3, "the output is incomplete: {e}")
  }

  0
}
