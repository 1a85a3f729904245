// A small command that drives the library in awards/.
import cli
import io
import json
import system
import ./awards/plant { Plant, true_up }
import ./report

// Trues up the awards of the plant that a JSON file describes. Reads standard input if there's no
// file.
data Options {
  file: cli.File?,
  json: Bool,  // print the statement as JSON
}

Options is cli.Cli { file as "FILE" }

fn read_input(file: cli.File?) -> List<u8> {
  reader = io.reader_or_stdin(file?.path())
  reader.read_all()
}

fn report_error(exit_code: u8, message: Str) -> u8 {
  io.report(exit_code, "awards: {system.unquoted_line(message)}")
}

fn main() -> u8 {
  options = cli.read<Options>("awards") catch e { return cli.report(e) }
  input = read_input(options.file) catch e { return report_error(2, "{e}") }

  // The reading is strict, since a misspelled "withdrawn" would otherwise go on earning.
  plant = json.decode_strict<Plant>(input) catch e { return report_error(1, "{e}") }
  statement = true_up(plant) catch e { return report_error(1, "{e}") }

  output = if options.json {
    json.pretty(json.encode(statement)) + "\n"
  } else {
    report.render(plant, statement)
  }

  io.with_stdout(add => add(output)) catch e {
    return report_error(3, "the output is incomplete: {e}")
  }

  0
}
