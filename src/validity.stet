// Decides whether a list of shots is an edit that the director may be given. Following the trail
// back isn't proved, so every answer goes through this check, which is proved against her rules.
import ./project { Frame, Pace, Project, Rule, Shot, Span }

// The promises below are stated a frame at a time, and use none of the check's code.
pub spec fn keeps_promises(project: Project, shots: [Shot]) -> Bool {
  is_an_edit(project, shots) and every shot in shots { keeps_rules(project, shot) }
}

// This is all that's promised apart from her rules.
pub spec fn is_an_edit(project: Project, shots: [Shot]) -> Bool {
  covers_every_frame_once(project, shots)
    and runs_in_order(project, shots)
    and cuts_on_beats(project, shots)
}

pub spec fn runs_in_order(project: Project, shots: [Shot]) -> Bool {
  shots.size > 0
    and shots[0].span.start == 0
    and shots[shots.size - 1].span.end == project.boundaries[project.boundaries.size - 1]
    and every i in 1..shots.size { shots[i - 1].span.end == shots[i].span.start }
}

spec fn has_frame(span: Span, frame: Int) -> Bool { span.start <= frame < span.end }

pub spec fn covers_every_frame_once(project: Project, shots: [Shot]) -> Bool {
  length = project.boundaries[project.boundaries.size - 1]
  every frame: Int {
    shots.count(shot => has_frame(shot.span, frame)) == if 0 <= frame < length { 1 } else { 0 }
  }
}

spec fn cuts_on_beats(project: Project, shots: [Shot]) -> Bool {
  (every shot in shots {
    shot.source < project.takes.size and project.boundaries.has(shot.span.end)
  }) and every i in 1..shots.size { shots[i - 1].source != shots[i].source }
}

pub spec fn keeps_rules(project: Project, shot: Shot) -> Bool {
  every rule in project.rules { is_honored_by(rule, shot) }
}

pub spec fn is_honored_by(rule: Rule, shot: Shot) -> Bool {
  match rule {
    :unusable(source, span) => every frame in span.start..span.end {
      if has_frame(shot.span, frame) { shot.source != source }
    }
    :pin(source, span) => every frame in span.start..span.end {
      if has_frame(shot.span, frame) { shot.source == source }
    }
    :minimum(source, length) => {
      if source is none or source == shot.source {
        shot.span.end - shot.span.start >= length
      } else {
        true
      }
    }
    :maximum(source, length) => {
      if source is none or source == shot.source {
        shot.span.end - shot.span.start <= length
      } else {
        true
      }
    }
    :pace(pace) => {
      length = shot.span.end - shot.span.start
      shows_some = any frame in shot.span.start..shot.span.end { has_frame(pace.span, frame) }
      is_inside = every frame in shot.span.start..shot.span.end { has_frame(pace.span, frame) }
      (not shows_some or length <= pace.longest) and (not is_inside or length >= pace.shortest)
    }
  }
}

// The harm that a maximum is there to prevent: wherever she starts watching, the take changes
// within that many frames, unless the song ends first.
pub proof fn no_take_outstays(project: Project, shots: [Shot], longest: Frame, frame: Frame) {
  require keeps_promises(project, shots), project.rules.has(:maximum(none, longest))
  require frame + longest < project.length()
  claim any i in 1..shots.size {
    frame < shots[i].span.start <= frame + longest and shots[i].source != shots[i - 1].source
  }
}

// The same for a take that runs from `start` to `end`, which suits proofs better than frames do.
pub spec fn lets(rule: Rule, source: Int, start: Int, end: Int) -> Bool {
  match rule {
    :unusable(spoiled, span) => source != spoiled or end <= span.start or span.end <= start
    :pin(pinned, span) => source == pinned or end <= span.start or span.end <= start
    :minimum(only, length) => (only is some(other) and other != source) or end - start >= length
    :maximum(only, length) => (only is some(other) and other != source) or end - start <= length
    :pace(pace) => keeps_pace(pace, start, end)
  }
}

pub spec fn keeps_pace(pace: Pace, start: Int, end: Int) -> Bool {
  (end <= pace.span.start or pace.span.end <= start or end - start <= pace.longest)
    and (start < pace.span.start or pace.span.end < end or end - start >= pace.shortest)
}

pub proof fn honored_if_let(rule: Rule, shot: Shot) {
  about is_honored_by(rule, shot)
  claim is_honored_by(rule, shot) == lets(rule, shot.source, shot.span.start, shot.span.end)

  // Two spans that overlap both have the later of their first frames.
  if rule is :unusable(_, span) | :pin(_, span) {
    spec first = max(span.start, shot.span.start)
    prove shot.span.overlaps(span) == (has_frame(span, first) and has_frame(shot.span, first))
  }

  // A shot is inside a span if its first frame and its last are.
  if rule is :pace(Pace { span, .. }) {
    spec first = max(span.start, shot.span.start)
    prove shot.span.overlaps(span) == (has_frame(span, first) and has_frame(shot.span, first))
    prove span.contains(shot.span)
      == (has_frame(span, shot.span.start) and has_frame(span, shot.span.end - 1))
  }
}

fn allows(rule: Rule, shot: Shot) -> Bool {
  claim result == is_honored_by(rule, shot)

  match rule {
    :unusable(source, span) => shot.source != source or not shot.span.overlaps(span)
    :pin(source, span) => shot.source == source or not shot.span.overlaps(span)
    :minimum(source, length) =>
      (source is some(only) and only != shot.source) or shot.span.length() >= length
    :maximum(source, length) =>
      (source is some(only) and only != shot.source) or shot.span.length() <= length
    :pace(pace) => (shot.span.length() <= pace.longest or not shot.span.overlaps(pace.span))
      and (shot.span.length() >= pace.shortest or not pace.span.contains(shot.span))
  }
}

// Most rules are about one take, so they're only tried on that take's shots.
fn are_allowed(project: Project, shots: [Shot]) -> Bool {
  claim result == every shot in shots {
    shot.source < project.takes.size and keeps_rules(project, shot)
  }

  var by_take = List.filled(project.takes.size, List<Shot>())
  for shot in shots {
    if shot.source >= by_take.size { return false }
    by_take[shot.source].push(shot)
  }

  project.rules.all(rule => all_obey(rule, shots, by_take))
}

fn all_obey(rule: Rule, shots: [Shot], by_take: [List<Shot>]) -> Bool {
  proved require every shot in shots {
    shot.source < by_take.size and by_take[shot.source].has(shot)
  }

  proved require every source in 0..by_take.size {
    every listed in by_take[source] { shots.has(listed) }
  }

  claim result == every shot in shots { is_honored_by(rule, shot) }

  match rule {
    :unusable(source, _) | :minimum(some(source), _) | :maximum(some(source), _) =>
      source >= by_take.size or by_take[source].all(shot => allows(rule, shot))
    :pin(_, _) | :minimum(none, _) | :maximum(none, _) | :pace(_) =>
      shots.all(shot => allows(rule, shot))
  }
}

// Says whether each shot starts where the one before it ends, from frame 0 to the end of the song.
fn is_continuous(project: Project, shots: [Shot]) -> Bool {
  claim result == runs_in_order(project, shots)

  var covered = 0
  for at, shot in shots {
    invariant covered == if at == 0 { 0 } else { shots[at - 1].span.end }
    invariant at == 0 or shots[0].span.start == 0

    if shot.span.start != covered { return false }
    covered = shot.span.end
  }

  covered == project.length()
}

pub proof fn covers_if_in_order(project: Project, shots: [Shot]) {
  claim if runs_in_order(project, shots) { covers_every_frame_once(project, shots) }

  if runs_in_order(project, shots) { first_shots_cover(project, shots, shots.size) }
}

proof fn first_shots_cover(project: Project, shots: [Shot], count: Int) {
  require runs_in_order(project, shots), 0 <= count <= shots.size

  spec covered = if count == 0 { 0 } else { shots[count - 1].span.end }
  claim every frame: Int {
    shots[..count].count(each => has_frame(each.span, frame))
      == if 0 <= frame < covered { 1 } else { 0 }
  }

  if count > 0 { first_shots_cover(project, shots, count - 1) }
}

fn is_boundary(project: Project, frame: Frame) -> Bool {
  claim result == project.boundaries.has(frame)

  project.boundaries.get(project.boundaries.partition_point(boundary => boundary < frame)) == frame
}

fn has_real_cuts(project: Project, shots: [Shot]) -> Bool {
  claim result == cuts_on_beats(project, shots)

  for at, shot in shots {
    if shot.source >= project.takes.size or not is_boundary(project, shot.span.end) { return false }

    if at > 0 and shots[at - 1].source == shot.source { return false }
  }

  true
}

pub fn is_valid(project: Project, shots: [Shot]) -> Bool {
  claim result == keeps_promises(project, shots)

  proof covers_if_in_order(project, shots)
  is_continuous(project, shots) and has_real_cuts(project, shots) and are_allowed(project, shots)
}
