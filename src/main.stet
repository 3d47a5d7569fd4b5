// The command itself. Only this module reads or writes anything.
import cli
import io
import system
import ./distances
import ./picture
import ./study { Study }
import ./survey { Survey }

// Plots pottery by its chemistry, and matches loose fragments to known workshops.
data Options {
  file: cli.File?,  // a CSV file of readings, or standard input if there's none
  out: cli.File?,   // save to this file instead of printing
  distances: Bool,  // make a CSV table of every distance instead of the SVG picture
}

Options is cli.Cli { file as "FILE", out as "-o --out OUT" }

type Failure = bad_readings(Text) | read_failed(Text) | write_failed(Text) | out_is_input

fn read_input(file: cli.File?) -> List<u8> {
  reader = io.reader_or_stdin(file?.path())
  reader.read_all()
}

fn would_overwrite_input(options: Options, input: [u8]) -> Bool {
  out = options.out else return false
  if options.file is some(file) and io.is_same_file(file.path(), out.path()) { return true }

  // A pipe doesn't say which file it was fed from, so that file is known by its contents.
  io.stat(out.path()) is some(stat)
    and stat.kind is :file
    and stat.size == input.size
    and io.read(out.path()) == input
}

fn run(options: Options) {
  input = read_input(options.file) catch error { fail Failure.read_failed("{error}") }
  text = input.utf8() else fail Failure.bad_readings("the readings aren't UTF-8 text")
  survey = Survey.parse(text) catch error { fail Failure.bad_readings("{error}") }
  study = Study.of(survey) catch error { fail Failure.bad_readings(error.message) }
  output = if options.distances { distances.render(study) } else { picture.render(study) }
  save(options, input, output) catch io.Error(error) { fail Failure.write_failed("{error}") }
}

fn save(options: Options, input: [u8], output: Str) {
  if would_overwrite_input(options, input) { fail Failure.out_is_input }
  io.save_or_print(options.out?.path(), add => add(output))
}

fn report_error(exit_code: u8, message: Str) -> u8 {
  io.report(exit_code, "clay-biplot: {system.unquoted_line(message)}")
}

fn main() -> u8 {
  options = cli.read<Options>("clay-biplot") catch error { return cli.report(error) }
  run(options) catch failure {
    return match failure {
      :bad_readings(message) => report_error(1, message)
      :read_failed(message) => report_error(2, message)
      :out_is_input => report_error(2, "--out would overwrite the readings")
      :write_failed(message) => report_error(3, message)
    }
  }

  0
}
