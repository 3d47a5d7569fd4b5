// The command itself. Only this module reads or writes anything.
import cli
import io
import system
import ./survey { Survey }

// Plots pottery by its chemistry, and matches loose fragments to known workshops.
data Options {
  file: cli.File?,  // a CSV file of readings, or standard input if there's none
}

Options is cli.Cli { file as "FILE" }

type Failure = bad_readings(Text) | read_failed(Text) | write_failed(Text)

fn read_input(file: cli.File?) -> List<u8> {
  reader = io.reader_or_stdin(file?.path())
  reader.read_all()
}

fn run(options: Options) {
  input = read_input(options.file) catch error { fail Failure.read_failed("{error}") }
  text = input.utf8() else fail Failure.bad_readings("the readings aren't UTF-8 text")
  survey = Survey.parse(text) catch error { fail Failure.bad_readings("{error}") }
  output = "{survey.groups.size} workshops, {survey.fragments.size} fragments\n"
  io.with_stdout(add => add(output)) catch error { fail Failure.write_failed("{error}") }
}

fn report_error(exit_code: u8, message: Str) -> u8 {
  io.report(exit_code, "clay-biplot: {system.unquoted_line(message)}")
}

fn main() -> u8 {
  options = cli.read<Options>("clay-biplot") catch error { return cli.report(error) }
  run(options) catch failure {
    return match failure {
      :bad_readings(message) => report_error(1, message)
      :read_failed(message) => report_error(2, message)
      :write_failed(message) => report_error(3, message)
    }
  }

  0
}
