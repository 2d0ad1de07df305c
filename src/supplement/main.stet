// supplement [--json] [FILE]
//
// Reads a job from the named file, or from standard input, and prints its supplements. Exits with
// 1 if the job is refused, 2 if it can't be read, and 3 if the output is lost.
import cli
import io
import system
import ./job
import ./report

// Prints the supplements for a repair, given its approved estimate and its changes as JSON.
data Options {
  file: cli.File?,
  json: Bool,  // print the results as JSON
}

Options is cli.Cli { file as "FILE" }

fn read_input(file: cli.File?) -> List<u8> {
  reader = io.reader_or_stdin(file?.path())
  reader.read_all()
}

fn report_error(exit_code: u8, message: Str) -> u8 {
  io.report(exit_code, "supplement: {system.unquoted_line(message)}")
}

fn main() -> u8 {
  options = cli.read<Options>("supplement") catch e { return cli.report(e) }
  source = read_input(options.file) catch e { return report_error(2, "{e}") }
  repair = job.run(source) catch refusal { return report_error(1, refusal.message) }
  output = if options.json { job.results_as_json(repair) } else { report.text(repair) }
  io.with_stdout(add => add(output)) catch e {
    return report_error(3, "the output is incomplete: {e}")
  }

  0
}
