// The command line. Only this module reads or prints.
import cli
import io
import printf
import ./listing { listing }
import ./parser

// Finds faults in a film's editing timeline that are too brief to notice while watching.
type Command =
  | show(timeline: cli.FileOrDash)  // list what's visible on every frame

Command is cli.Cli

const exit_bad_input: u8 = 2
const exit_lost_output: u8 = 3

fn run(file: cli.FileOrDash) -> u8 {
  input = io.reader_or_stdin(file.path()).read_all() catch e {
    return io.report(exit_bad_input, "cutcheck: {e}")
  }

  timeline = parser.parse(input) catch e {
    io.print_error(printf.replace_control_chars("cutcheck: line {e.line}: {e.message}"))
    return exit_bad_input
  }

  io.with_stdout(add => add(listing(timeline))) catch e {
    return io.report(exit_lost_output, "cutcheck: the output is incomplete: {e}")
  }

  0
}

fn main() -> u8 {
  command = cli.read<Command>("cutcheck") catch e { return cli.report(e) }
  match command {
    :show(file) => run(file)
  }
}
