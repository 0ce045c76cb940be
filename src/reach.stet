// Where runs of shots can get to under some of a project's rules. This is only for proofs, which
// use it to show that an edit exists.
import ./availability { all_let, do_clash }
import ./project { Frame, Project, Rule, Shot, Span }
import ./validity { covers_if_in_order }

// Only the rules at the positions in `order` count.
pub spec data Terms {
  boundaries: List<Frame>,
  take_count: Int,
  rules: List<Rule>,
  order: List<Size>,
}

pub spec fn terms_of(project: Project, order: [Size]) -> Terms {
  Terms {
    boundaries: project.boundaries,
    take_count: project.takes.size,
    rules: project.rules,
    order,
  }
}

pub spec fn has_shot(terms: Terms, start: Int, end: Int) -> Bool {
  opaque

  claim if result { 0 <= start < end }

  0 <= start < end
    and (any frame in terms.boundaries { frame == end })
    and any source in 0..terms.take_count { all_let(terms.rules, terms.order, source, start, end) }
}

// Some run of shots goes from frame 0 to this frame.
pub spec fn can_reach(terms: Terms, frame: Int) -> Bool {
  opaque

  decreases frame

  frame == 0 or any start in 0..frame { has_shot(terms, start, frame) and can_reach(terms, start) }
}

// Some run of shots goes from this frame to frame `length`.
pub spec fn can_finish(terms: Terms, frame: Int, length: Int) -> Bool {
  opaque

  decreases length - frame

  frame == length or any end in frame + 1..length + 1 {
    has_shot(terms, frame, end) and can_finish(terms, end, length)
  }
}

pub spec fn is_keepable(project: Project, order: [Size]) -> Bool {
  can_reach(terms_of(project, order), project.boundaries[project.boundaries.size - 1])
}

pub proof fn shot_reaches(terms: Terms, source: Int, start: Int, end: Frame) {
  require can_reach(terms, start),
    0 <= start < end,
    terms.boundaries.has(end),
    0 <= source < terms.take_count
  require all_let(terms.rules, terms.order, source, start, end)
  claim can_reach(terms, end)
}

pub proof fn fewer_rules_reach(project: Project, more: [Size], fewer: [Size], frame: Int) {
  require can_reach(terms_of(project, more), frame), every at in fewer { more.has(at) }
  claim can_reach(terms_of(project, fewer), frame)
  decreases frame

  prove every start in 0..frame {
    if has_shot(terms_of(project, more), start, frame)
        and can_reach(terms_of(project, more), start) {
      has_shot(terms_of(project, fewer), start, frame)
        and can_reach(terms_of(project, fewer), start)
    }
  } by {
    fewer_rules_reach(project, more, fewer, start)
  }
}

pub proof fn runs_join(project: Project, more: [Size], fewer: [Size], frame: Int, length: Int) {
  require can_reach(terms_of(project, fewer), frame),
    can_finish(terms_of(project, more), frame, length)
  require every at in fewer { more.has(at) }
  claim can_reach(terms_of(project, fewer), length)
  decreases length - frame

  prove every end in frame + 1..length + 1 {
    if has_shot(terms_of(project, more), frame, end)
        and can_finish(terms_of(project, more), end, length) {
      can_reach(terms_of(project, fewer), length)
    }
  } by {
    runs_join(project, more, fewer, end, length)
  }
}

// From runs to edits

// The shots are an edit of the song as far as `frame`, and keep the rules in `order`.
spec fn is_edit_until(project: Project, order: [Size], shots: [Shot], frame: Int) -> Bool {
  shots.size <= frame and frame == (shots.last()?.span.end else 0) and every at, shot in shots {
    shot.source < project.takes.size
      and project.boundaries.has(shot.span.end)
      and all_let(project.rules, order, shot.source, shot.span.start, shot.span.end)
      and if at == 0 {
        shot.span.start == 0
      } else {
        shot.span.start == shots[at - 1].span.end and shot.source != shots[at - 1].source
      }
  }
}

spec fn has_edit_until(project: Project, order: [Size], frame: Int) -> Bool {
  any shots: List<Shot> { is_edit_until(project, order, shots, frame) }
}

proof fn edit_exists(project: Project, order: [Size], shots: [Shot], frame: Frame) {
  require is_edit_until(project, order, shots, frame)
  claim has_edit_until(project, order, frame)
}

// Two shots in a row of the same take become one.
proof fn edit_grows(project: Project, order: [Size], shots: [Shot], shot: Shot) {
  require is_edit_until(project, order, shots, shot.span.start)
  require shot.source < project.takes.size, project.boundaries.has(shot.span.end)
  require all_let(project.rules, order, shot.source, shot.span.start, shot.span.end)
  claim has_edit_until(project, order, shot.span.end)

  if shots.last() is some(last) and last.source == shot.source {
    joined = Shot { source: shot.source, span: Span { start: last.span.start, end: shot.span.end } }
    edit_exists(project, order, shots.with_item_at(shots.size - 1, joined), shot.span.end)
  } else {
    edit_exists(project, order, shots + [shot], shot.span.end)
  }
}

proof fn run_makes_edit(project: Project, order: [Size], frame: Frame) {
  require can_reach(terms_of(project, order), frame)
  claim has_edit_until(project, order, frame)
  decreases frame

  if frame == 0 { edit_exists(project, order, [], 0) }
  prove every start in 0..frame {
    if has_shot(terms_of(project, order), start, frame)
        and can_reach(terms_of(project, order), start) {
      has_edit_until(project, order, frame)
    }
  } by {
    run_makes_edit(project, order, start)
    source = range_list(0, project.takes.size)
        .first_where(each => all_let(project.rules, order, each, start, frame))
      else 0
    prove every shots: List<Shot> {
      if is_edit_until(project, order, shots, start) { has_edit_until(project, order, frame) }
    } by {
      edit_grows(project, order, shots, Shot { source, span: Span { start, end: frame } })
    }
  }
}

pub proof fn no_clash_if_keepable(project: Project, order: [Size]) {
  require is_keepable(project, order)
  claim not do_clash(project, order)

  length = project.boundaries[project.boundaries.size - 1]
  run_makes_edit(project, order, length)
  prove every shots: List<Shot> {
    if is_edit_until(project, order, shots, length) { not do_clash(project, order) }
  } by {
    covers_if_in_order(project, shots)
  }
}
