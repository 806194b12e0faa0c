// atoll FILE
//
// Exits with 1 for a mistake in the file, 2 if it can't be read and 3 if output was lost.
import cli
import io
import system
import ./outlook
import ./report
import ./survey

// Estimates how long each islet's supplies will last, from a stock count in JSON.
data Options { file: cli.File }

Options is cli.Cli { file as "FILE" }

fn report_error(exit_code: u8, message: Str) -> u8 {
  io.report(exit_code, "atoll: {system.unquoted_line(message)}")
}

fn report_on(source: [u8]) -> Text {
  atoll = survey.read(source)
  report.write(atoll, outlook.of_atoll(atoll))
}

fn main() -> u8 {
  options = cli.read<Options>("atoll") catch e { return cli.report(e) }
  source = io.read(options.file.path()) catch e { return report_error(2, "{e}") }
  text = report_on(source) catch e { return report_error(1, e.message) }
  io.write_stdout(text) catch e { return report_error(3, "the output is incomplete: {e}") }
  0
}
