// Where runs of shots can get to under some of a project's rules. This is only for proofs, which
// use it to show that an edit exists.
import ./arrivals { Arrival }
import ./availability { all_let, any_caps_length, do_clash }
import ./project { Frame, Project, Rule, Shot, Span, max_frame }
import ./validity { covers_if_in_order }

// Only the rules at the positions in `order` count.
pub spec data Terms {
  boundaries: List<Frame>,
  take_count: Int,
  rules: List<Rule>,
  order: List<Size>,
  may_repeat: Bool,  // whether a run may have two shots in a row of the same take
}

pub spec fn terms_of(project: Project, order: [Size]) -> Terms {
  Terms {
    boundaries: project.boundaries,
    take_count: project.takes.size,
    rules: project.rules,
    order,
    may_repeat: not any_caps_length(project.rules, order),
  }
}

// What comes before the first shot and after the last.
pub const no_take = -1

pub spec fn has_shot(terms: Terms, source: Int, start: Int, end: Int) -> Bool {
  opaque

  claim if result { 0 <= start < end and 0 <= source < terms.take_count }

  0 <= start < end
    and 0 <= source < terms.take_count
    and (any frame in terms.boundaries { frame == end })
    and all_let(terms.rules, terms.order, source, start, end)
}

// Some run of shots goes from frame 0 to this frame, and may be followed by the take `next`.
pub spec fn can_reach(terms: Terms, frame: Int, next: Int) -> Bool {
  opaque

  decreases frame

  frame == 0 or any source in 0..terms.take_count {
    any start in 0..frame {
      has_shot(terms, source, start, frame)
        and (terms.may_repeat or source != next)
        and can_reach(terms, start, source)
    }
  }
}

// Some run of shots may follow the take `previous` at this frame, and goes to frame `length`.
pub spec fn can_finish(terms: Terms, frame: Int, length: Int, previous: Int) -> Bool {
  opaque

  decreases length - frame

  frame == length or any source in 0..terms.take_count {
    any end in frame + 1..length + 1 {
      has_shot(terms, source, frame, end)
        and (terms.may_repeat or source != previous)
        and can_finish(terms, end, length, source)
    }
  }
}

pub spec fn is_reached(terms: Terms, arrival: Arrival) -> Bool {
  every next in no_take..terms.take_count {
    (arrival.only is some(only) and only == next) or can_reach(terms, arrival.frame, next)
  }
}

pub spec fn is_keepable(project: Project, order: [Size]) -> Bool {
  can_reach(terms_of(project, order), project.boundaries[project.boundaries.size - 1], no_take)
}

pub proof fn fewer_rules_reach(
  project: Project,
  more: [Size],
  fewer: [Size],
  frame: Int,
  next: Int,
) {
  require can_reach(terms_of(project, more), frame, next), every at in fewer { more.has(at) }
  claim can_reach(terms_of(project, fewer), frame, next)
  decreases frame

  prove every source in 0..project.takes.size {
    every start in 0..frame {
      if has_shot(terms_of(project, more), source, start, frame)
          and can_reach(terms_of(project, more), start, source) {
        has_shot(terms_of(project, fewer), source, start, frame)
          and can_reach(terms_of(project, fewer), start, source)
      }
    }
  } by {
    fewer_rules_reach(project, more, fewer, start, source)
  }
}

// A shot joins a run from the start of the song to one that goes on to its end.
pub proof fn runs_join(project: Project, more: [Size], fewer: [Size], source: Int, span: Span) {
  spec length = project.boundaries[project.boundaries.size - 1]

  require can_reach(terms_of(project, fewer), span.start, source)
  require has_shot(terms_of(project, fewer), source, span.start, span.end)
  require can_finish(terms_of(project, more), span.end, length, source)
  require every at in fewer { more.has(at) }

  claim is_keepable(project, fewer)

  decreases max_frame - span.end

  terms = terms_of(project, more)
  prove every next in 0..project.takes.size {
    every end in span.end + 1..length + 1 {
      if has_shot(terms, next, span.end, end)
          and (terms.may_repeat or next != source)
          and can_finish(terms, end, length, next) {
        is_keepable(project, fewer)
      }
    }
  } by {
    runs_join(project, more, fewer, next, Span { start: span.end, end })
  }
}

// From runs to edits

// The shots are an edit of the song as far as `frame`, and keep the rules in `order`.
spec fn is_edit_until(project: Project, order: [Size], shots: [Shot], frame: Int) -> Bool {
  shots.size <= frame and frame == (shots.last()?.span.end else 0) and every at, shot in shots {
    shot.source < project.takes.size
      and project.boundaries.has(shot.span.end)
      and all_let(project.rules, order, shot.source, shot.span.start, shot.span.end)
      and if at == 0 {
        shot.span.start == 0
      } else {
        shot.span.start == shots[at - 1].span.end and shot.source != shots[at - 1].source
      }
  }
}

spec fn may_follow(project: Project, order: [Size], shots: [Shot], next: Int) -> Bool {
  not any_caps_length(project.rules, order)
    or shots.size == 0
    or shots[shots.size - 1].source != next
}

spec fn has_edit_until(project: Project, order: [Size], frame: Int, next: Int) -> Bool {
  any shots: List<Shot> {
    is_edit_until(project, order, shots, frame) and may_follow(project, order, shots, next)
  }
}

proof fn edit_exists(project: Project, order: [Size], shots: [Shot], frame: Frame, next: Int) {
  require is_edit_until(project, order, shots, frame), may_follow(project, order, shots, next)
  claim has_edit_until(project, order, frame, next)
}

// Two shots in a row of the same take become one, which no rule forbids unless it caps lengths.
proof fn edit_grows(project: Project, order: [Size], shots: [Shot], shot: Shot, next: Int) {
  require is_edit_until(project, order, shots, shot.span.start)
  require may_follow(project, order, shots, shot.source)
  require shot.source < project.takes.size, project.boundaries.has(shot.span.end)
  require all_let(project.rules, order, shot.source, shot.span.start, shot.span.end)
  require not any_caps_length(project.rules, order) or shot.source != next
  claim has_edit_until(project, order, shot.span.end, next)

  if shots.last() is some(last) and last.source == shot.source {
    joined = Shot { source: shot.source, span: Span { start: last.span.start, end: shot.span.end } }
    edit_exists(project, order, shots.with_item_at(shots.size - 1, joined), shot.span.end, next)
  } else {
    edit_exists(project, order, shots + [shot], shot.span.end, next)
  }
}

proof fn run_makes_edit(project: Project, order: [Size], frame: Frame, next: Int) {
  require can_reach(terms_of(project, order), frame, next)
  claim has_edit_until(project, order, frame, next)
  decreases frame

  if frame == 0 { edit_exists(project, order, [], 0, next) }
  terms = terms_of(project, order)
  prove every source in 0..project.takes.size {
    every start in 0..frame {
      if has_shot(terms, source, start, frame)
          and (terms.may_repeat or source != next)
          and can_reach(terms, start, source) {
        has_edit_until(project, order, frame, next)
      }
    }
  } by {
    run_makes_edit(project, order, start, source)
    prove every shots: List<Shot> {
      if is_edit_until(project, order, shots, start) and may_follow(project, order, shots, source) {
        has_edit_until(project, order, frame, next)
      }
    } by {
      edit_grows(project, order, shots, Shot { source, span: Span { start, end: frame } }, next)
    }
  }
}

pub proof fn no_clash_if_keepable(project: Project, order: [Size]) {
  require is_keepable(project, order)
  claim not do_clash(project, order)

  length = project.boundaries[project.boundaries.size - 1]
  run_makes_edit(project, order, length, no_take)
  prove every shots: List<Shot> {
    if is_edit_until(project, order, shots, length) { not do_clash(project, order) }
  } by {
    covers_if_in_order(project, shots)
  }
}
