// atoll [--boat DATE] FILE
//
// Exits with 1 for a mistake in the file, 2 if it can't be read or DATE is refused, and 3 if output
// was lost.
import cli
import io
import system
import time { Date }
import ./boat
import ./outlook
import ./report
import ./survey

// Estimates how long each islet's supplies will last, from a stock count in JSON.
data Options {
  file: cli.File,
  boat: Date?,  // suggest transfers that arrive on the morning of DATE
}

Options is cli.Cli { file as "FILE", boat as "--boat DATE" }

fn report_error(exit_code: u8, message: Str) -> u8 {
  io.report(exit_code, "atoll: {system.unquoted_line(message)}")
}

pub fn report_on(source: [u8]) -> Text {
  atoll = survey.read(source)
  report.write(atoll, outlook.of_atoll(atoll))
}

pub fn report_with_boat(source: [u8], date: Date) -> Text {
  atoll = survey.read(source)
  suggested = boat.suggest(atoll, time.days_between(atoll.date, date))
  planned = suggested.planned
  report.write_suggestions(suggested) + "\n" + report.write(planned, outlook.of_atoll(planned))
}

fn main() -> u8 {
  options = cli.read<Options>("atoll") catch e {
    // If DATE is left out, the file's name is taken for it, and only FILE would be blamed.
    if e.reason is :too_few and Env.args().any(word => word == "--boat") {
      return report_error(2, "--boat needs both a DATE and a FILE")
    }

    return cli.report(e)
  }

  source = io.read(options.file.path()) catch e { return report_error(2, "{e}") }
  text = {
    if options.boat is some(date) { report_with_boat(source, date) } else { report_on(source) }
  } catch e {
    return match e {
      survey.Invalid(mistake) => report_error(1, mistake.message)
      boat.OutOfRange(_) => report_error(2, "--boat must be a day from the count's to the ship's")
    }
  }

  io.write_stdout(text) catch e { return report_error(3, "the output is incomplete: {e}") }
  0
}
