// Slow and obvious versions of the search. They work a frame at a time, and call none of its code.
import ./project { Mark, Project, Rule, Shot, Span }

fn mark_at(project: Project, source: Size, frame: Int) -> Mark {
  project.takes[source].marks.last_where(mark => mark.start <= frame)
    else panic("a take has a mark at frame 0")
}

fn cut_price(project: Project, frame: Int, outgoing: Size, incoming: Size) -> Int {
  before = mark_at(project, outgoing, frame - 1).look
  after = mark_at(project, incoming, frame).look
  moved = (after.x - before.x).abs() + (after.y - before.y).abs()
  penalties = project.penalties
  for_framing = match (Int(after.framing) - Int(before.framing)).abs() {
    0 if moved <= 20 => penalties.jump
    3 => penalties.leap
    4 => 2 * penalties.leap
    else => 0
  }

  penalties.cut + for_framing + moved * penalties.shift
}

fn may_show(rules: [Rule], source: Size, frame: Int) -> Bool {
  not rules.any(rule => match rule {
    :unusable(spoiled, span) => spoiled == source and span.start <= frame < span.end
    :pin(pinned, span) => pinned != source and span.start <= frame < span.end
    :minimum(_, _) => false
  })
}

// Returns none if the shot breaks a rule.
fn shot_price(project: Project, source: Size, start: Int, end: Int) -> Int? {
  for rule in project.rules {
    if rule is :minimum(only, length) and (only else source) == source and end - start < length {
      return none
    }
  }

  var price = 0
  for frame in start..end {
    if not may_show(project.rules, source, frame) { return none }
    price += 10 - mark_at(project, source, frame).rating
  }

  price
}

// Returns none if a shot breaks a rule.
pub fn price(project: Project, shots: [Shot]) -> Int? {
  var total = 0
  for i, shot in shots {
    total += try shot_price(project, shot.source, shot.span.start, shot.span.end)
    if i > 0 {
      total += cut_price(project, shot.span.start, shots[i - 1].source, shot.source)
    }
  }

  total
}

fn lower(a: Int?, b: Int) -> Int { min(a else b, b) }

// The plain search by dynamic programming. best[end][source] is the cheapest edit up to that
// boundary whose last shot is of that take, over every start of that shot and every take before it.
pub fn lowest_cost(project: Project) -> Int? {
  frames = project.boundaries
  var best = List.filled(frames.size, List<Int?>.filled(project.takes.size, none))
  for end in 1..frames.size {
    for source in 0..project.takes.size {
      for start in 0..end {
        footage = shot_price(project, source, frames[start], frames[end]) else continue
        if start == 0 { best[end][source] = lower(best[end][source], footage) }
        for previous in 0..project.takes.size {
          if previous == source { continue }
          before = best[start][previous] else continue
          cost = before + cut_price(project, frames[start], previous, source) + footage
          best[end][source] = lower(best[end][source], cost)
        }
      }
    }
  }

  best[frames.size - 1].filter_map(cost => cost).min()
}

// Tries every way to give each interval a take.
pub fn lowest_cost_of_all_edits(project: Project) -> Int? {
  frames = project.boundaries
  var lowest: Int? = none
  for choice in 0..project.takes.size.pow(frames.size - 1) {
    var shots = List<Shot>(), digits = choice
    for end in 1..frames.size {
      source = digits % project.takes.size
      digits /= project.takes.size
      if edit shots.last() is some(last) and last.source == source {
        last.span.end = frames[end]
      } else {
        shots.push(Shot { source, span: Span { start: frames[end - 1], end: frames[end] } })
      }
    }

    if price(project, shots) is some(cost) { lowest = lower(lowest, cost) }
  }

  lowest
}
