// roughcut [--edl [--lead N]] [-a N] [FILE]
//
// Reads a project, and prints the cheapest edit of it, or the lines that make an edit impossible.
import cli
import io
import ./alternatives { for_each_shot }
import ./conflict { clashing_rules }
import ./lead { Lead, ahead_of_beats }
import ./reader { ProjectFile, ReadError, Reader }
import ./report
import ./search { cheapest_edit }

// Assembles a first edit of a music video from synchronized takes.
data Options {
  file: cli.File?,         // the project (standard input if there's none)
  alternatives: Size = 3,  // offer up to N other takes for each shot
  edl: Bool,               // write a CMX 3600 edit decision list in place of the table
  lead: Lead?,             // with --edl, cut N frames ahead of the beat, as your rules allow
} where edl or lead is none, "--lead needs --edl"

Options is cli.Cli { file as "FILE", alternatives as "-a --alternatives" }

// The ways that a run can fail. Each one holds the message for the user.
type Failure = conflict(Text) | bad_input(Text) | write_failed(Text)

fn read_project(file: cli.File?) -> ProjectFile {
  var input = io.reader_or_stdin(file?.path()), reader = Reader(), wanted = 1
  while input.fill(wanted) >= wanted {
    buffered = input.buffered()
    whole = (buffered.find_last('\n') else -1) + 1
    reader.add_lines(buffered[..whole])

    // Doubling keeps a very long line from being searched again for each piece of it.
    wanted = 2 * (buffered.size - whole) + 1
    input.skip(whole)
  }

  reader.add_lines(input.buffered())
  reader.finish()
}

fn run(options: Options) {
  file = read_project(options.file) catch e {
    fail Failure.bad_input(match e {
      io.Error(error) => "{error}"
      ReadError { line: some(line), message } => "line {line}: {message}"
      ReadError { line: none, message } => message
    })
  }

  found = cheapest_edit(file.project)
    else fail Failure.conflict(report.conflict(file, clashing_rules(file.project)))
  offered = for_each_shot(file.project, found.shots, options.alternatives)
  proof alternatives.none_is_cheaper(file.project, found.shots, options.alternatives, offered)
  (listing, warnings) = if options.edl {
    wanted = options.lead else 0
    moved = ahead_of_beats(file.project, found.shots, offered, wanted)
    (
      report.edit_decision_list(file, found, offered, moved),
      report.decision_list_warnings(found, moved, wanted),
    )
  } else {
    (report.edit_table(file, found, offered), List<Text>())
  }

  io.with_stdout(printer => printer(listing)) catch e {
    fail Failure.write_failed("the edit list is incomplete: {e.text()}")
  }

  if not warnings.is_empty() {
    io.print_error(warnings.map(warning => "roughcut: warning: {warning}").join("\n"))
  }
}

fn main() -> u8 {
  options = cli.read<Options>("roughcut") catch e { return cli.report(e) }
  run(options) catch failure {
    (exit_code, message) = match failure {
      :conflict(message) => (u8(1), message)
      :bad_input(message) => (u8(2), message)
      :write_failed(message) => (u8(3), message)
    }

    io.print_error("roughcut: {message}")
    return exit_code
  }

  0
}
