// roughcut [--edl] [-a N] [FILE]
//
// Reads a project, and prints the cheapest edit of it, or the lines that make an edit impossible.
import cli
import io
import ./alternatives { for_each_shot }
import ./conflict { clashing_rules }
import ./reader { read_project }
import ./report
import ./search { cheapest_edit }

// Assembles a first edit of a music video from synchronized takes.
data Options {
  file: cli.File?,         // the project (standard input if there's none)
  alternatives: Size = 3,  // offer up to N other takes for each shot
  edl: Bool,               // write a CMX 3600 edit decision list in place of the table
}

Options is cli.Cli { file as "FILE", alternatives as "-a --alternatives" }

// The ways that a run can fail. Each one holds the message for the user.
type Failure = conflict(Text) | bad_input(Text) | write_failed(Text)

fn read_input(file: cli.File?) -> Text {
  bytes = io.reader_or_stdin(file?.path()).read_all() catch e { fail Failure.bad_input("{e}") }
  bytes.into_text() else fail Failure.bad_input("the project isn't UTF-8 text")
}

fn run(options: Options) {
  contents = read_input(options.file)
  file = read_project(contents) catch e {
    fail Failure.bad_input(if e.line is some(n) { "line {n}: {e.message}" } else { e.message })
  }

  found = cheapest_edit(file.project)
    else fail Failure.conflict(report.conflict(file, clashing_rules(file.project)))
  offered = for_each_shot(file.project, found.shots, options.alternatives)
  listing = if options.edl {
    report.edit_decision_list(file, found, offered)
  } else {
    report.edit_table(file, found, offered)
  }

  io.with_stdout(printer => printer(listing)) catch e {
    fail Failure.write_failed("the edit list is incomplete: {e.text()}")
  }
}

fn main() -> u8 {
  options = cli.read<Options>("roughcut") catch e { return cli.report(e) }
  run(options) catch failure {
    (exit_code, message) = match failure {
      :conflict(message) => (u8(1), message)
      :bad_input(message) => (u8(2), message)
      :write_failed(message) => (u8(3), message)
    }

    io.print_error("roughcut: {message}")
    return exit_code
  }

  0
}
