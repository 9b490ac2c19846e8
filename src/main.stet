// wall-estimate [JOB]
//
// Reads a job from the named file, or from standard input if there's none, and prints its quote.
import cli
import io
import system
import wall_estimate { Job }

// Prices the brick walls that a JSON file describes.
data Options { file: cli.File? }

Options is cli.Cli { file as "JOB" }

// The ways that a run can fail. Each one holds the message for the user.
type Failure = refused(Text) | read_failed(Text) | write_failed(Text)

fn run(options: Options) {
  source = io.reader_or_stdin(options.file?.path()).read_all() catch e {
    fail Failure.read_failed("{e}")
  }

  quote = wall_estimate.quote(Job.from_json(source)) catch e { fail Failure.refused("{e}") }
  print(wall_estimate.text(quote))
}

fn print(output: Str) {
  io.with_stdout(printer => printer(output)) catch e {
    fail Failure.write_failed("the output is incomplete: {e}")
  }
}

// Prints the message on standard error, with any control characters escaped, and returns the code.
fn report_error(exit_code: u8, message: Str) -> u8 {
  io.report(exit_code, "wall-estimate: {system.unquoted_line(message)}")
}

fn report(failure: Failure) -> u8 {
  match failure {
    :refused(message) => report_error(1, message)
    :read_failed(message) => report_error(2, message)
    :write_failed(message) => report_error(3, message)
  }
}

fn main() -> u8 {
  // The help is printed here, since cli would end with 101 if it couldn't be written.
  options = cli.read<Options>("wall-estimate", prints_help: false) catch e {
    if e.reason is not :help { return cli.report(e) }
    print(e.help.map(line => "{line}\n").join("")) catch failure { return report(failure) }
    return 0
  }

  run(options) catch failure { return report(failure) }
  0
}
