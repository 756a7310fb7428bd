// The command that drives the library. It exits with 1 for a case file that's invalid, with 2 for
// a wrong option or a file that can't be read, and with 3 if output was lost.
import cli
import inforce { CaseFile }
import io
import json
import system

// Says whether each policy in a JSON case file was in force at the moment of each loss.
data Options {
  file: cli.File?,  // the case file, or standard input if it's left out
}

Options is cli.Cli { file as "FILE" }

fn report_error(exit_code: u8, message: Str) -> u8 {
  io.report(exit_code, "inforce: {system.unquoted_line(message)}")
}

fn main() -> u8 {
  // Once it has accepted its options, it only exits with 0 if none of its output was lost.
  claim if result == 0 { cli.report called or io.with_stdout returned _ }

  options = cli.read<Options>("inforce") catch e { return cli.report(e) }
  source = (io.reader_or_stdin(options.file?.path()).read_all()) catch e {
    return report_error(2, "{e}")
  }

  assessments = (CaseFile.parse(source).assess()) catch e { return report_error(1, "{e}") }
  io.with_stdout(add => {
    for assessment in assessments { add("{json.encode(assessment)}\n") }
  }) catch e {
    return report_error(3, "the output is incomplete: {e}")
  }

  0
}
