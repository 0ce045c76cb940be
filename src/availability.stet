// A set of rules, turned into tables that say where each take may be shown, and for how long at
// least.
import ./project { Frame, Project, Rule, Shot, Span }

pub type Availability {
  take_count: Size,
  barred: List<Bool>,                  // a row of takes for each interval
  pub readonly minimums: List<Frame>,  // the shortest shot of each take
}

// Shots change only at boundaries, so a rule that touches an interval applies to all of it.
pub fn Availability.new(project: Project, rules: [Rule]) -> Availability {
  take_count = project.takes.size
  var barred = List.filled(project.interval_count() * take_count, false)
  var minimums = List.filled(take_count, Frame(1))
  for rule in rules {
    match rule {
      :unusable(source, span) => {
        (first, end) = intervals_touching(project, span)
        for interval in first..end { barred[interval * take_count + source] = true }
      }
      :pin(source, span) => {
        (first, end) = intervals_touching(project, span)
        for interval in first..end {
          edit row = barred[interval * take_count..][..take_count]
          row[..source].fill(true)
          row[source + 1..].fill(true)
        }
      }
      :minimum(some(source), length) => minimums[source] = max(minimums[source], length)
      :minimum(none, length) => for edit minimum in minimums { minimum = max(minimum, length) }
    }
  }

  Availability { take_count, barred, minimums }
}

// Says, for each take, whether it has to stay off screen in this interval.
pub fn Availability.barred_in(self, interval: Size) -> [Bool] {
  @barred[interval * @take_count..][..@take_count]
}

pub fn Availability.has_room_for(self, project: Project, shot: Shot) -> Bool {
  (first, end) = intervals_touching(project, shot.span)
  for interval in first..end {
    if @barred_in(interval)[shot.source] { return false }
  }

  shot.span.length() >= @minimums[shot.source]
}

// Returns the first interval that shares a frame with the span, and the one after the last.
fn intervals_touching(project: Project, span: Span) -> (Size, Size) {
  (starts, ends) = (project.boundaries[..project.interval_count()], project.boundaries[1..])
  (
    ends.partition_point(end => end <= span.start),
    starts.partition_point(start => start < span.end),
  )
}
