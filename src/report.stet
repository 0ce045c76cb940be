// Writes out an edit or a conflict for the director to read.
import unicode
import ./alternatives { Alternative, is_swap, swap_price }
import ./availability { do_clash }
import ./lead { Lead, held_cuts, is_led, max_lead }
import ./plain_search { is_unbeaten }
import ./prices { edit_price }
import ./pricing { entry_cost, footage_cost }
import ./project { Edit, Pace, Project, Rule, Shot, Span }
import ./reader { ProjectFile }
import ./validity { keeps_promises }

// Only such an edit may be printed. No alternative is cheaper than it, so `+` is the right sign.
spec fn is_answer(project: Project, found: Edit, options: [List<Alternative>]) -> Bool {
  keeps_promises(project, found.shots)
    and found.cost == edit_price(project, found.shots)
    and is_unbeaten(project, found.cost)
    and options.size == found.shots.size
    and every index, offered in options {
      every option in offered {
        is_swap(project, found.shots, index, option.source)
          and option.extra_cost == swap_price(project, found.shots, index, option.source)
          and option.extra_cost >= 0
      }
    }
}

// `options` has the alternatives for each shot.
pub fn edit_table(file: ProjectFile, found: Edit, options: [List<Alternative>]) -> Text {
  proved require is_answer(file.project, found, options)

  (project, pins) = (file.project, pinned_spans(file.project))
  var rows: List<List<Text>> = [
    ["shot", "time", "in", "out", "take", "cut", "footage", "alternatives"],
  ]
  for index, shot in found.shots {
    footage = project.takes[shot.source]
    rows.push([
      "{index + 1}",
      file.rate.clock(shot.span.start),
      "{shot.span.start}",
      "{shot.span.end}",
      footage.name,
      "{entry_cost(project, found.shots, index)}",
      "{footage_cost(footage, shot.span)}",
      list_options(project, pins, shot, options[index]),
    ])
  }

  listing = unicode.format_table(rows, [:right, :right, :right, :right, :left, :right, :right])
  shots = found.shots.size.with_noun("shot", "shots")
  "{listing}{shots}, {project.length().with_noun("frame", "frames")}, cost {found.cost.with_commas()}\n"
}

// The same edit in the CMX 3600 format, which video editors import. Takes are synchronized, so a
// shot's source and record times are the same. They come from `moved`, which has the shots with
// their lead, while the comments are about the shots on the beats.
pub fn edit_decision_list(
  file: ProjectFile,
  found: Edit,
  options: [List<Alternative>],
  moved: [Shot],
) -> Text {
  proved require is_answer(file.project, found, options)
  proved require is_led(file.project, found.shots, options, max_lead, moved)

  pins = pinned_spans(file.project)
  var listing = "TITLE: ROUGH CUT\nFCM: NON-DROP FRAME\n"
  for index, shot in found.shots {
    span = moved[index].span
    times = "{file.rate.timecode(span.start)} {file.rate.timecode(span.end)}"
    listing.add("\n{(index + 1).zero_pad(3)}  AX       V     C        {times} {times}\n")
    listing.add("* FROM CLIP NAME: {file.project.takes[shot.source].name}\n")
    listing.add("* ALTERNATIVES: {list_options(file.project, pins, shot, options[index])}\n")
  }

  listing
}

// CMX 3600 has three digits for an event's number.
const max_events = 999

// `moved` has the shots with as much of the lead as they got.
pub fn decision_list_warnings(found: Edit, moved: [Shot], lead: Lead) -> List<Text> {
  proved require moved.size == found.shots.size

  var warnings = List<Text>()
  if found.shots.size > max_events {
    count = found.shots.size.with_commas()
    warnings.push(
      "the list has {count} shots, and CMX 3600 allows {max_events}, so a video editor may refuse it"
    )
  }

  for cut in held_cuts(found.shots, moved, lead) {
    warnings.push("the cut into shot {cut.index + 1} got {cut.lead}f of its {lead}f lead")
  }

  warnings
}

fn pinned_spans(project: Project) -> List<Span> {
  project.rules.filter_map(rule => if rule is :pin(_, span) { span } else { none })
}

fn list_options(project: Project, pins: [Span], shot: Shot, options: [Alternative]) -> Text {
  if pins.any(pin => pin.overlaps(shot.span)) { return "(pinned)" }
  if options.is_empty() { return "-" }
  options.map(option => "{project.takes[option.source].name} +{option.extra_cost}").join(", ")
}

// `clashing` has positions in the project's rules.
pub fn conflict(file: ProjectFile, clashing: [Size]) -> Text {
  proved require do_clash(file.project, clashing)
  proved require every spared in clashing {
    not do_clash(file.project, clashing.filter(at => at != spared))
  }

  subject = if clashing.size == 1 { "this line" } else { "all of these lines" }
  var report = "no edit that cuts on the beats can keep {subject}:"
  for at in clashing {
    line = file.rule_lines.get(at)
    report.add("\n  line {line.number}: {line.text} ({in_frames(file.project.rules[at])})")
  }

  report
}

// A conflict may come down to how a time was rounded, so the report shows that.
fn in_frames(rule: Rule) -> Text {
  match rule {
    :unusable(_, span) | :pin(_, span) => "{span.start}f to {span.end}f"
    :minimum(_, length) | :maximum(_, length) => "{length}f"
    :pace(Pace { span, shortest, longest }) =>
      "{span.start}f to {span.end}f, shots of {shortest}f to {longest}f"
  }
}
