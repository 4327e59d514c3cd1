// stability LAB TUBES [--at TIME]
//
// Reads the two files, and prints the library's plan for each tube.
import cli
import io
import stability { Schedule }
import system
import time

// Says how much of each tube's life is used, which run can take it, and when to chill it.
data Options {
  lab: cli.File,        // the lab's limits, bench hours and runs, as JSON
  tubes: cli.File,      // the tubes' events, as JSON
  at: time.Timestamp?,  // report as of this time instead of now, as in 2027-01-08T12:00:00+01:00
}

Options is cli.Cli { lab as "LAB", tubes as "TUBES", at as "--at TIME" }

// The ways that a run can fail. Each one holds the message for the user.
type Failure = invalid(Text) | read_failed(Text) | write_failed(Text)

fn read_file(file: cli.File) -> List<u8> {
  io.read(file.path()) catch e { fail Failure.read_failed("{e}") }
}

fn run(options: Options) {
  now = options.at?.moment() else Clock.now().round_up(1s)
  lab_source = read_file(options.lab)
  tube_source = read_file(options.tubes)
  lab = stability.parse_lab(lab_source) catch e {
    fail Failure.invalid("in the lab file, {stability.describe(e)}")
  }

  rack = stability.parse_tubes(tube_source, lab, now) catch e {
    fail Failure.invalid("in the tubes file, {stability.describe(e)}")
  }

  text = stability.write_report(rack, Schedule(lab, now)) catch _ {
    panic("no event is later than now")
  }

  io.with_stdout(printer => printer(text)) catch e {
    fail Failure.write_failed("the output is incomplete: {e.text()}")
  }
}

// Prints the message on standard error, with any control characters escaped, and returns the code.
fn report_error(exit_code: u8, message: Str) -> u8 {
  io.report(exit_code, "stability: {system.unquoted_line(message)}")
}

fn main() -> u8 {
  options = cli.read<Options>("stability") catch e { return cli.report(e) }
  run(options) catch failure {
    return match failure {
      :invalid(message) => report_error(1, message)
      :read_failed(message) => report_error(2, message)
      :write_failed(message) => report_error(3, message)
    }
  }

  0
}
