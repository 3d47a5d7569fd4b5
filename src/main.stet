// The command itself. Only this module reads or writes anything.
import cli
import io
import system
import ./axes { NoAxes }
import ./distances
import ./opening
import ./picture
import ./screening { Screening }
import ./sheet { BadLine }
import ./stray_table
import ./study { Study }
import ./survey { Survey }
import ./why_table

// Nothing is saved to a path unless it has just been checked, and no file is changed in any other
// way.
claim before io.save_or_print(path, _) {
  last would_overwrite_readings(_) returned false
    and any would_overwrite_readings(options) returned false {
      identical(path, options.out?.path())
    }
}

claim never uses files except [files.read, io.save_or_print]

// Plots pottery by its chemistry, and matches loose fragments to known workshops.
data Options {
  file: cli.File?,  // a CSV file of readings, or standard input if there's none
  out: cli.File?,   // save to this file instead of printing
  distances: Bool,  // make a CSV table of every distance instead of the SVG picture
  strays: Bool,     // make a CSV table of the sherds that don't fit their workshops instead
  why: Bool,        // make a CSV table of the element that most keeps a fragment from matching
  set_aside: Bool,  // treat stray sherds as fragments in the picture, --distances or --why
}
  where not (distances and strays), "--strays and --distances can't be used together",
    not (why and (distances or strays)), "--why can't be used with --distances or --strays"

Options is cli.Cli { file as "FILE", out as "-o --out OUT" }

type Failure = bad_readings(Text) | read_failed(Text) | write_failed(Text) | out_is_readings

// A picture or a table, and how many strays were taken for sherds in making it.
data Output { text: Text, counted_strays: Int }

fn read_input(file: cli.File?) -> List<u8> {
  reader = io.reader_or_stdin(file?.path())
  reader.read_all()
}

fn would_overwrite_readings(options: Options) -> Bool {
  out = options.out else return false
  if options.file is some(file) and io.is_same_file(file.path(), out.path()) { return true }

  // Reading from a stream could wait forever, or take what was meant for another program.
  io.stat(out.path()) is some(stat) and stat.kind is :file and holds_readings(out.path())
}

// The file may be of any size, so only its start is read.
fn holds_readings(path: Path) -> Bool {
  var reader = io.reader(path), wanted = 1
  while reader.fill(wanted) >= wanted and opening.deciding_size(reader.buffered()) is none {
    wanted *= 2
  }

  opening.begins_like_readings(reader.buffered())
}

fn run(options: Options) {
  // What's studied is the survey of just the bytes that came in.
  claim before Survey.parse(text) {
    any read_input(_) returned input { text.bytes == input }
  }

  claim before Study.setting_aside(text) {
    any read_input(_) returned input { text.bytes == input }
  }

  claim before Study.of(survey) {
    any Survey.parse(_) returned parsed { identical(survey, parsed) }
  }

  // No sherd is set aside unless that's asked for.
  claim if not options.set_aside or options.strays { Study.setting_aside never called }
  claim if options.set_aside { Study.of never called }

  // Nothing that strays count in is printed or saved until a warning has said how many there are.
  claim before io.save_or_print(_, _) {
    every Study.of(_) returned study {
      count = study.screening.workshops.sum(workshop => workshop.sifted.strays.size)
      count == 0 or any warn_of_strays(told) returned _ { told == count }
    }
  }

  input = read_input(options.file) catch error { fail Failure.read_failed("{error}") }
  text = input.utf8() else fail Failure.bad_readings("the readings aren't UTF-8 text")
  output = make_output(options, text) catch error {
    fail Failure.bad_readings(match error {
      BadLine(bad_line) => "{bad_line}"
      NoAxes(reason) => reason.message
    })
  }

  save(options, output) catch io.Error(error) { fail Failure.write_failed("{error}") }
}

fn make_output(options: Options, readings: Str) -> Output {
  if options.strays {
    table = stray_table.render(Screening.of(Survey.parse(readings)))
    return Output { text: table, counted_strays: 0 }
  }

  study = if options.set_aside {
    Study.setting_aside(readings)
  } else {
    Study.of(Survey.parse(readings))
  }

  text = if options.distances {
    distances.render(study)
  } else if options.why {
    why_table.render(study)
  } else {
    picture.render(study)
  }

  Output { text, counted_strays: study.counted_strays.size }
}

fn save(options: Options, output: Output) {
  if would_overwrite_readings(options) { fail Failure.out_is_readings }

  // The warning comes first, since a reader such as `head` may end the run by closing the pipe.
  if output.counted_strays > 0 { warn_of_strays(output.counted_strays) }
  io.save_or_print(options.out?.path(), add => add(output.text))
}

fn warn_of_strays(count: Int) {
  strays = count.with_noun("stray sherd still counts", "stray sherds still count")
  io.print_error("clay-biplot: {strays}; see --strays and --set-aside")
}

fn report_error(exit_code: u8, message: Str) -> u8 {
  io.report(exit_code, "clay-biplot: {system.unquoted_line(message)}")
}

fn main() -> u8 {
  options = cli.read<Options>("clay-biplot") catch error { return cli.report(error) }
  run(options) catch failure {
    return match failure {
      :bad_readings(message) => report_error(1, message)
      :read_failed(message) => report_error(2, message)
      :out_is_readings => report_error(2, "--out would overwrite the readings")
      :write_failed(message) => report_error(3, message)
    }
  }

  0
}
