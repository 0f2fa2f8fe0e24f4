// The command line. Only this module reads or prints.
import cli
import io
import printf
import system
import ./invalid { Invalid }
import ./listing { listing }
import ./parser
import ./report
import ./timeline { Timeline }

// Finds faults in a film's editing timeline that are too brief to notice while watching.
type Command =
  | check(timeline: cli.FileOrDash, CheckOptions)  // list the faults by timecode
  | show(timeline: cli.FileOrDash)  // list what's visible, and how each sound lines up

data CheckOptions {
  brief: Size?,  // the longest gap or shot that's a fault, if not a quarter of a second
}

Command is cli.Cli
CheckOptions is cli.Cli { brief as "--brief FRAMES" }

const exit_faults_found: u8 = 1
const exit_bad_input: u8 = 2
const exit_lost_output: u8 = 3

// A timeline may name an EDL anywhere, as in ../lists/v1.edl.
fn edl_path(timeline: cli.FileOrDash, name: Str) -> Path {
  path = if timeline.file() is some(file) and not name.starts_with("/") {
    "{file.setting().parent_folder()}/{name}"
  } else {
    copy name
  }

  system.any_path(path)
}

fn read_timeline(file: cli.FileOrDash) -> Timeline {
  parser.parse(io.reader_or_stdin(file.path()).read_all(), name => io.read(edl_path(file, name)))
}

// Returns what to print, and the exit code.
fn run(command: Command) -> (Text, u8) {
  match command {
    :check(file, options) => {
      timeline = read_timeline(file)
      faults = report.find_faults(timeline, options.brief else report.default_brief(timeline))
      (report.report(timeline, faults), if faults.is_empty() { 0 } else { exit_faults_found })
    }
    :show(file) => (listing(read_timeline(file)), 0)
  }
}

fn main() -> u8 {
  command = cli.read<Command>("cutcheck") catch e { return cli.report(e) }
  (output, exit_code) = run(command) catch e {
    message = match e {
      io.Error(error) => "{error}"
      Invalid(invalid) => "{invalid.place.name()}: {invalid.message}"
    }

    io.print_error("cutcheck: {printf.replace_control_chars(message)}")
    return exit_bad_input
  }

  io.with_stdout(add => add(output)) catch e {
    return io.report(exit_lost_output, "cutcheck: the output is incomplete: {e}")
  }

  exit_code
}
