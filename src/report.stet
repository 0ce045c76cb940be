// Writes out an edit or a conflict for the director to read.
import unicode
import ./alternatives { Alternative }
import ./pricing { entry_cost, footage_cost }
import ./project { Project, Rule, Shot }
import ./reader { ProjectFile }
import ./search { Edit }

// `options` has the alternatives for each shot.
pub fn edit_table(file: ProjectFile, found: Edit, options: [List<Alternative>]) -> Text {
  project = file.project
  var rows: List<List<Text>> = [
    ["shot", "time", "in", "out", "take", "cut", "footage", "alternatives"],
  ]
  for index, shot in found.shots {
    footage = project.takes[shot.source]
    rows.push([
      "{index + 1}",
      file.rate.clock(shot.span.start),
      "{shot.span.start}",
      "{shot.span.end}",
      footage.name,
      "{entry_cost(project, found.shots, index)}",
      "{footage_cost(footage, shot.span)}",
      if is_pinned(project, shot) { "(pinned)" } else { list_options(project, options[index]) },
    ])
  }

  listing = unicode.format_table(rows, [:right, :right, :right, :right, :left, :right, :right])
  shots = found.shots.size.with_noun("shot", "shots")
  "{listing}{shots}, {project.length().with_noun("frame", "frames")}, cost {found.cost}\n"
}

fn is_pinned(project: Project, shot: Shot) -> Bool {
  project.rules.any(rule => rule is :pin(_, span) and span.overlaps(shot.span))
}

fn list_options(project: Project, options: [Alternative]) -> Text {
  if options.is_empty() { return "-" }
  options.map(option => "{project.takes[option.source].name} +{option.extra_cost}").join(", ")
}

// `clashing` has positions in the project's rules.
pub fn conflict(file: ProjectFile, clashing: [Size]) -> Text {
  subject = if clashing.size == 1 { "this line" } else { "all of these lines" }
  var report = "no edit that cuts on the beats can keep {subject}:"
  for at in clashing {
    line = file.rule_lines[at]
    report.add("\n  line {line.number}: {line.text} ({in_frames(file.project.rules[at])})")
  }

  report
}

// A conflict may come down to how a time was rounded, so the report shows that.
fn in_frames(rule: Rule) -> Text {
  match rule {
    :unusable(_, span) | :pin(_, span) => "{span.start}f to {span.end}f"
    :minimum(_, length) => "{length}f"
  }
}
