// send-times [FILE]
//
// Reads a request as JSON, passes it to the library, and prints a line for each message.
import cli
import io
import json
import system
import ./report
import ./request { Request }
import ./schedule

// Chooses when each reminder in a JSON request may go out. With no FILE, it reads standard input.
data Options { file: cli.File? }

Options is cli.Cli { file as "FILE" }

// Prints the message on standard error, with any control characters escaped, and returns the code.
fn report_error(exit_code: u8, message: Str) -> u8 {
  io.report(exit_code, "send-times: {system.unquoted_line(message)}")
}

fn main() -> u8 {
  options = cli.read<Options>("send-times") catch e { return cli.report(e) }
  input = io.reader_or_stdin(options.file?.path()).read_all() catch e {
    return report_error(2, "{e}")
  }

  // Unknown fields are refused, since a misspelled "caps" or "holidays" would switch that rule off.
  request = json.decode_strict<Request>(input) catch e { return report_error(1, "{e}") }
  plans = schedule.schedule(request) catch e { return report_error(1, "{e}") }

  io.with_stdout(add => {
    for plan in plans {
      for decision in plan.decisions { add(report.line(plan.customer, decision)) }
    }
  }) catch e {
    return report_error(3, "the output is incomplete: {e}")
  }

  0
}
