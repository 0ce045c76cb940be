// Slow and obvious versions of the search. They work a frame at a time, and call none of its code.
import ./project { Mark, Project, Rule, Shot, Span }

fn mark_at(project: Project, source: Size, frame: Int) -> Mark {
  project.takes[source].marks.list().last_where(mark => mark.start <= frame)
    else panic("a take has a mark at frame 0")
}

fn cut_price(project: Project, frame: Int, outgoing: Size, incoming: Size) -> Int {
  before = mark_at(project, outgoing, frame - 1).look
  after = mark_at(project, incoming, frame).look
  moved = (after.x - before.x).abs() + (after.y - before.y).abs()
  penalties = project.penalties
  for_framing = match (Int(after.framing) - Int(before.framing)).abs() {
    0 if moved <= 20 => penalties.jump
    3 => penalties.leap
    4 => 2 * penalties.leap
    else => 0
  }

  penalties.cut + for_framing + moved * penalties.shift
}

fn may_show(rules: [Rule], source: Size, frame: Int) -> Bool {
  not rules.any(rule => match rule {
    :unusable(spoiled, span) => spoiled == source and span.start <= frame < span.end
    :pin(pinned, span) => pinned != source and span.start <= frame < span.end
    :minimum(_, _) | :maximum(_, _) | :pace(_) => false
  })
}

fn is_wrong_length(rule: Rule, source: Size, start: Int, end: Int) -> Bool {
  match rule {
    :unusable(_, _) | :pin(_, _) => false
    :minimum(only, length) => (only else source) == source and end - start < length
    :maximum(only, length) => (only else source) == source and end - start > length
    :pace(pace) => {
      var shown = 0
      for frame in start..end { shown += Int(pace.span.start <= frame < pace.span.end) }
      (shown > 0 and end - start > pace.longest) or (shown == end - start and shown < pace.shortest)
    }
  }
}

pub fn keeps(rules: [Rule], source: Size, start: Int, end: Int) -> Bool {
  if rules.any(rule => is_wrong_length(rule, source, start, end)) { return false }
  for frame in start..end {
    if not may_show(rules, source, frame) { return false }
  }

  true
}

// Returns none if the shot breaks a rule.
fn shot_price(project: Project, source: Size, start: Int, end: Int) -> Int? {
  if not keeps(project.rules, source, start, end) { return none }
  var price = 0
  for frame in start..end { price += 10 - mark_at(project, source, frame).rating }
  price
}

// Returns none if a shot breaks a rule.
pub fn price(project: Project, shots: [Shot]) -> Int? {
  var total = 0
  for i, shot in shots {
    total += try shot_price(project, shot.source, shot.span.start, shot.span.end)
    if i > 0 {
      total += cut_price(project, shot.span.start, shots[i - 1].source, shot.source)
    }
  }

  total
}

// A take that plays on through a beat is one shot.
pub fn joined(pieces: [Shot]) -> List<Shot> {
  var shots = List<Shot>()
  for piece in pieces {
    if edit shots.last() is some(last) and last.source == piece.source {
      last.span.end = piece.span.end
    } else {
      shots.push(piece)
    }
  }

  shots
}

fn lower(a: Int?, b: Int) -> Int { min(a else b, b) }

// The cheapest edit up to some boundary whose last shot is of some take. That shot begins at
// boundary `start`, and follows a shot of the take `previous`.
data Best { cost: Int, start: Size, previous: Size }

fn offer(edit best: Best?, other: Best) {
  if best is not some(known) or other.cost < known.cost { best = other }
}

// The plain search by dynamic programming. best[end][source] is the cheapest edit up to that
// boundary whose last shot is of that take, over every start of that shot and every take before it.
fn search(project: Project) -> List<List<Best?>> {
  frames = project.boundaries
  var best = List.filled(frames.size, List<Best?>.filled(project.takes.size, none))
  for end in 1..frames.size {
    for source in 0..project.takes.size {
      for start in 0..end {
        footage = shot_price(project, source, frames[start], frames[end]) else continue
        if start == 0 {
          offer(edit best[end][source], Best { cost: footage, start, previous: 0 })
        }

        for previous in 0..project.takes.size {
          if previous == source { continue }
          before = best[start][previous] else continue
          cost = before.cost + cut_price(project, frames[start], previous, source) + footage
          offer(edit best[end][source], Best { cost, start, previous })
        }
      }
    }
  }

  best
}

pub fn lowest_cost(project: Project) -> Int? {
  search(project)[project.interval_count()].filter_map(best => best?.cost).min()
}

// Of the cheapest edits, this is the one that NOTES.md promises.
pub fn chosen_shots(project: Project) -> List<Shot>? {
  best = search(project)
  var end: Size = project.interval_count(), shots = List<Shot>()
  var source = try best[end].find_min_by(last => last?.cost else Int.max_value())
  while end > 0 {
    last = try best[end][source]
    span = Span { start: project.boundaries[last.start], end: project.boundaries[end] }
    shots.insert(0, Shot { source, span })
    (end, source) = (last.start, last.previous)
  }

  shots
}

// Says whether some edit keeps the rules at these positions.
pub fn can_keep(project: Project, chosen: [Size]) -> Bool {
  rules = chosen.map(at => project.rules[at])
  frames = project.boundaries

  // Each frame that a shot may end at, with that shot's take. No take comes before the first shot.
  var cuts: List<(Int, Int)> = [(0, -1)]
  for end in frames[1..] {
    for source in 0..project.takes.size {
      if cuts.reversed().any(((start, previous)) => {
        start < end and previous != source and keeps(rules, source, start, end)
      }) {
        cuts.push((end, source))
      }
    }
  }

  cuts.any(((end, _)) => end == project.length())
}

// Goes from the last rule to the first, and drops each one that the conflict can do without.
pub fn clashing_rules(project: Project) -> List<Size> {
  var clashing = List<Size>.filled_by(project.rules.size, at => at)
  for spared in reverse 0..project.rules.size {
    others = clashing.filter(at => at != spared)
    if not can_keep(project, others) { clashing = others }
  }

  clashing
}

// Tries every way to give each interval a take.
pub fn lowest_cost_of_all_edits(project: Project) -> Int? {
  frames = project.boundaries
  var lowest: Int? = none
  for choice in 0..project.takes.size.pow(frames.size - 1) {
    var pieces = List<Shot>(), digits = choice
    for end in 1..frames.size {
      span = Span { start: frames[end - 1], end: frames[end] }
      pieces.push(Shot { source: digits % project.takes.size, span })
      digits /= project.takes.size
    }

    if price(project, joined(pieces)) is some(cost) { lowest = lower(lowest, cost) }
  }

  lowest
}
