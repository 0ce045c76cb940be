// Moves the cuts of an edit ahead of their beats, as far as the director's rules let them go.
part proofs/lead

import ./alternatives { Alternative }
import ./project { Frame, Project, Rule, Shot, Span }
import ./validity { covers_every_frame_once, keeps_rules, lets, runs_in_order }

pub const max_lead = 12

// How many frames before its beat a cut should fall.
pub type Lead = Int where 0 <= it <= max_lead

// `moved` has the same takes as `shots`, no cut is after its beat or more than `lead` frames before
// it, and each shot keeps every rule with its own take or with any of its alternatives.
pub spec fn is_led(
  project: Project,
  shots: [Shot],
  options: [List<Alternative>],
  lead: Int,
  moved: [Shot],
) -> Bool {
  moved.size == shots.size
    and options.size == shots.size
    and runs_in_order(project, moved)
    and every index, shot in moved {
      shot.source == shots[index].source
        and shots[index].span.start - lead <= shot.span.start <= shots[index].span.start
        and keeps_rules(project, shot)
        and every option in options[index] {
          keeps_rules(project, Shot { source: option.source, span: shot.span })
        }
    }
}

// The harm that a lead could do: a frame that goes black or is shown twice, a spoiled frame that
// comes on screen, or a pinned take that leaves it.
pub proof fn no_frame_is_harmed(
  project: Project,
  shots: [Shot],
  options: [List<Alternative>],
  lead: Int,
  moved: [Shot],
  frame: Frame,
) {
  require is_led(project, shots, options, lead, moved), frame < project.length()
  claim covers_every_frame_once(project, moved)
  claim any shot in moved {
    shot.span.start <= frame < shot.span.end and every rule in project.rules {
      match rule {
        :unusable(source, span) if span.start <= frame < span.end => shot.source != source
        :pin(source, span) if span.start <= frame < span.end => shot.source == source
        else => true
      }
    }
  }

  validity.covers_if_in_order(project, moved)
}

// Returns the same shots with each cut up to `lead` frames sooner. `options` has the alternatives
// for each shot, which have to fit its new frames too.
//
// Every cut starts with the whole lead, and is put off only as far as a rule forces. The edit keeps
// the rules on the beats, so no cut is ever forced past its beat.
pub fn ahead_of_beats(
  project: Project,
  shots: [Shot],
  options: [List<Alternative>],
  lead: Lead,
) -> List<Shot> {
  proved require is_led(project, shots, options, 0, shots)
  claim is_led(project, shots, options, lead, result)

  // A cut is only held back if it has to be, wherever the other cuts go.
  claim every other: List<Shot> {
    if is_led(project, shots, options, lead, other) {
      every index, shot in result { shot.span.start <= other[index].span.start }
    }
  }

  if lead == 0 { return copy shots }

  // Shot n runs from edge n to edge n + 1. No cut can come before the song does.
  var edges: List<Frame> = shots.map(shot => max(shot.span.start - lead, 0))
  edges.push(project.length())

  var at = 0
  while at < shots.size {
    invariant 0 <= at <= shots.size, edges.size == shots.size + 1
    invariant edges[0] == 0, edges[shots.size] == project.length()
    invariant every i in 0..shots.size {
      shots[i].span.start - lead <= edges[i] <= shots[i].span.start
    }

    invariant every i in 0..at {
      fits(project.rules, shots[i], options[i], edges[i], edges[i + 1])
    }

    invariant every other: List<Shot> {
      if is_led(project, shots, options, lead, other) { are_no_later(edges, other) }
    }

    takes = takes_for(shots[at], options[at])
    (start, end) = earliest_edges(project.rules, takes, edges[at], edges[at + 1])
    prove every other: List<Shot> {
      if is_led(project, shots, options, lead, other) {
        start <= other[at].span.start and end <= other[at].span.end
      }
    } by {
      all_fit_if_led(project, shots, options, lead, other, at, takes)
    }

    if start > edges[at] {
      // That makes the shot before this one longer, so it's looked at again.
      edges[at] = start
      at -= 1
    } else if end > edges[at + 1] {
      edges[at + 1] = end
    } else {
      at += 1
    }
  }

  List.filled_by(shots.size, index => {
    Shot { source: shots[index].source, span: Span { start: edges[index], end: edges[index + 1] } }
  })
}

// The cut into the shot at `index` is only this many frames before its beat.
pub data HeldCut { index: Size, lead: Int }

// Returns the cuts that got less than the whole lead, in order.
pub fn held_cuts(shots: [Shot], moved: [Shot], lead: Lead) -> List<HeldCut> {
  proved require moved.size == shots.size
  claim every index in 1..shots.size {
    moved[index].span.start <= shots[index].span.start - lead
      or any cut in result { cut.index == index }
  }

  claim every cut in result {
    1 <= cut.index < shots.size
      and cut.lead < lead
      and moved[cut.index].span.start + cut.lead == shots[cut.index].span.start
  }

  claim every at in 1..result.size { result[at - 1].index < result[at].index }

  var held = List<HeldCut>()
  for index in 1..shots.size {
    got = shots[index].span.start - moved[index].span.start
    if got < lead { held.push(HeldCut { index, lead: got }) }
  }

  held
}

// The takes that the list names for a shot.
fn takes_for(shot: Shot, options: [Alternative]) -> Set<Size> {
  claim are_takes_for(shot, options, result)

  var takes = Set.of(options.map(option => option.source))
  takes.add(shot.source)
  takes
}

// Returns `start` and `end` if each of the takes may run between them. Otherwise at least one comes
// back later, but no later than it has to be.
fn earliest_edges(rules: [Rule], takes: Set<Size>, start: Frame, end: Frame) -> (Int, Int) {
  proved require not takes.is_empty()
  claim result.0 >= start, result.1 >= end
  claim if result == (start, end) { all_fit(rules, takes, start, end) }
  claim every later: Span {
    if later.start >= start and later.end >= end and all_fit(rules, takes, later.start, later.end) {
      result.0 <= later.start and result.1 <= later.end
    }
  }

  if end <= start { return (start, start + 1) }

  span = Span { start, end }
  var new_start: Int = start, new_end: Int = end
  for rule in rules {
    new_start = max(new_start, earliest_start(rule, takes, span))
    new_end = max(new_end, earliest_end(rule, takes, span))
  }

  (new_start, new_end)
}

// A shot that shows frames that it mustn't, or that's too long, can only be mended by starting
// later.
fn earliest_start(rule: Rule, takes: Set<Size>, shot: Span) -> Int {
  match rule {
    :unusable(source, span) if shot.overlaps(span) and takes.has(source) => span.end
    :pin(pinned, span) if shot.overlaps(span) and takes.any(source => source != pinned) => span.end
    :maximum(only, length) if shot.length() > length and applies(only, takes) => shot.end - length
    :pace(pace) if shot.length() > pace.longest and shot.overlaps(pace.span) =>
      min(shot.end - pace.longest, pace.span.end)
    :unusable(_, _) | :pin(_, _) | :minimum(_, _) | :maximum(_, _) | :pace(_) => shot.start
  }
}

// One that's too short can only be mended by ending later.
fn earliest_end(rule: Rule, takes: Set<Size>, shot: Span) -> Int {
  match rule {
    :minimum(only, length) if shot.length() < length and applies(only, takes) => shot.start + length
    :pace(pace) if shot.length() < pace.shortest and pace.span.contains(shot) =>
      min(shot.start + pace.shortest, pace.span.end + 1)
    :unusable(_, _) | :pin(_, _) | :minimum(_, _) | :maximum(_, _) | :pace(_) => shot.end
  }
}

// A minimum or a maximum that names no take applies to them all.
fn applies(only: Size?, takes: Set<Size>) -> Bool {
  if only is some(source) { takes.has(source) } else { true }
}
