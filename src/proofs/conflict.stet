// Why no line of a conflict is spare. When a rule is found to be needed, the other suspects can be
// kept without it, and from then on there are only fewer of those.
part of conflict

spec fn can_be_kept(project: Project, is_needed: [Bool], count: Int, spared: Int) -> Bool {
  is_keepable(project, suspects(is_needed, count, spared))
}

spec fn Inquiry.is_justified(self) -> Bool {
  every at, is_needed in @is_needed {
    not is_needed or (at >= @unjudged and can_be_kept(@project, @is_needed, @unjudged, at))
  }
}

proof fn fewer_can_be_kept(project: Project, more: [Size], fewer: [Size]) {
  require is_keepable(project, more), every at in fewer { more.has(at) }
  claim is_keepable(project, fewer)

  fewer_rules_reach(project, more, fewer, project.boundaries[project.boundaries.size - 1], no_take)
}

// Some rules have been judged, and the first of them may have been found to be needed.
proof fn verdict_is_justified(earlier: Inquiry, later: Inquiry) {
  spec (project, first) = (earlier.project, later.unjudged)

  require earlier.is_justified(), identical(later.project, project), first < earlier.unjudged
  require every at, is_needed in later.is_needed {
    at == first or is_needed == earlier.is_needed[at]
  }

  require not later.is_needed[first] or can_be_kept(project, earlier.is_needed, first, -1)

  claim later.is_justified()

  prove every at, is_needed in later.is_needed {
    if is_needed { can_be_kept(project, later.is_needed, first, at) }
  } by {
    more = if at == first {
      suspects(earlier.is_needed, first, -1)
    } else {
      suspects(earlier.is_needed, earlier.unjudged, at)
    }

    fewer_can_be_kept(project, more, suspects(later.is_needed, first, at))
  }
}

proof fn others_can_be_kept(inquiry: Inquiry, spared: Size, others: [Size]) {
  require inquiry.is_justified(), is_suspect(inquiry.is_needed, 0, spared)
  require every at in others { at != spared and is_suspect(inquiry.is_needed, 0, at) }
  claim not do_clash(inquiry.project, others)

  fewer_can_be_kept(inquiry.project, suspects(inquiry.is_needed, inquiry.unjudged, spared), others)
  no_clash_if_keepable(inquiry.project, others)
}

// Routes

spec fn finishes_from(project: Project, order: [Size], frame: Int, previous: Int) -> Bool {
  length = project.boundaries[project.boundaries.size - 1]
  can_finish(terms_of(project, order), frame, length, previous)
}

spec fn is_finishing(project: Project, order: [Size], arrival: Arrival) -> Bool {
  project.boundaries.has(arrival.frame) and every previous in 0..project.takes.size {
    (arrival.only is some(only) and only == previous)
      or finishes_from(project, order, arrival.frame, previous)
  }
}

spec fn keeps_paces(end: Ending, paces: [Pace]) -> Bool {
  every start in end.paced.first..end.paced.last + 1 {
    every pace in paces { validity.keeps_pace(pace, start, end.arrival.frame) }
  }
}

// The same for the paces among the rules in `order`.
spec fn is_paced_by(end: Ending, rules: [Rule], order: [Size]) -> Bool {
  every start in end.paced.first..end.paced.last + 1 {
    every at in order {
      rules.get(at) is not some(:pace(pace)) or validity.keeps_pace(pace, start, end.arrival.frame)
    }
  }
}

spec fn Routes.is_within(self, project: Project, order: [Size]) -> Bool {
  are_in_order(@from_start)
    and are_endings_in_order(@to_end)
    and (every arrival in @from_start { is_reached(terms_of(project, order), arrival) })
    and every end in @to_end {
      is_finishing(project, order, end.arrival) and is_paced_by(end, project.rules, order)
    }
}

spec fn are_endings_in_order(ends: [Ending]) -> Bool {
  every j in 0..ends.size {
    every i in 0..j { ends[i].arrival.frame < ends[j].arrival.frame }
  }
}

// A shot of this take may lie between these two, and keeps the lengths and the paces.
spec fn fits(source: Size, lengths: Lengths, start: Arrival, end: Ending) -> Bool {
  start.only != source
    and end.arrival.only != source
    and start.frame < end.arrival.frame
    and lengths.minimum <= end.arrival.frame - start.frame <= lengths.maximum
    and end.paced.has(start.frame)
}

spec fn misses_all(exclusions: [Span], start: Int, end: Int) -> Bool {
  every exclusion in exclusions { exclusion.end <= start or end <= exclusion.start }
}

// Some such shot misses every exclusion, and joins the start of the song to its end.
spec fn Routes.has_gap(self, source: Size, exclusions: [Span], lengths: Lengths) -> Bool {
  any start in @from_start {
    any end in @to_end {
      fits(source, lengths, start, end) and misses_all(exclusions, start.frame, end.arrival.frame)
    }
  }
}

proof fn gap_makes_edit(
  project: Project,
  order: [Size],
  fewer: [Size],
  routes: Routes,
  source: Size,
  exclusions: [Span],
  lengths: Lengths,
) {
  require source < project.takes.size, are_within(lengths, project.rules, fewer, source)
  require routes.is_within(project, order), routes.has_gap(source, exclusions, lengths)
  require has_exclusions(exclusions, project.rules, fewer, source),
    every at in fewer { order.has(at) }
  claim is_keepable(project, fewer)

  prove every start in routes.from_start {
    every end in routes.to_end {
      if fits(source, lengths, start, end)
          and misses_all(exclusions, start.frame, end.arrival.frame) {
        is_keepable(project, fewer)
      }
    }
  } by {
    fewer_rules_reach(project, order, fewer, start.frame, source)
    runs_join(project, order, fewer, source, Span { start: start.frame, end: end.arrival.frame })
  }
}

// The song played backward

spec fn is_mirror(project: Project, order: [Size], terms: Terms) -> Bool {
  length = project.boundaries[project.boundaries.size - 1]
  terms.take_count == project.takes.size
    and terms.may_repeat == terms_of(project, order).may_repeat
    and is_complete(terms.rules, terms.order)
    and (every frame in terms.boundaries {
      any boundary in project.boundaries { frame == length - boundary }
    })
    and every at in order {
      at < project.rules.size
        and (mirror_rule(project.rules[at], length) is not some(rule) or terms.rules.has(rule))
    }
}

proof fn mirror_lets(
  project: Project,
  order: [Size],
  terms: Terms,
  source: Int,
  start: Int,
  end: Int,
) {
  spec length = project.boundaries[project.boundaries.size - 1]

  require is_mirror(project, order, terms),
    0 <= start < end <= length,
    all_let(terms.rules, terms.order, source, start, end)

  claim all_let(project.rules, order, source, length - end, length - start)
}

proof fn mirror_finishes(project: Project, order: [Size], terms: Terms, frame: Int, next: Int) {
  spec length = project.boundaries[project.boundaries.size - 1]

  require is_mirror(project, order, terms), can_reach(terms, frame, next)

  claim finishes_from(project, order, length - frame, next)
  claim any boundary in project.boundaries { boundary == length - frame }

  decreases frame

  prove every source in 0..terms.take_count {
    every start in 0..frame {
      if has_shot(terms, source, start, frame)
          and (terms.may_repeat or source != next)
          and can_reach(terms, start, source) {
        finishes_from(project, order, length - frame, next)
      }
    }
  } by {
    mirror_finishes(project, order, terms, start, source)
    mirror_lets(project, order, terms, source, start, frame)
  }
}

proof fn mirrored_arrivals_finish(
  project: Project,
  order: [Size],
  terms: Terms,
  from_end: [Arrival],
  to_end: [Arrival],
) {
  spec length = project.boundaries[project.boundaries.size - 1]

  require is_mirror(project, order, terms), to_end.size == from_end.size
  require every arrival in from_end { is_reached(terms, arrival) }
  require every at, arrival in to_end {
    given = from_end[from_end.size - 1 - at]
    arrival.frame == length - given.frame and arrival.only == given.only
  }

  claim every at, arrival in to_end { is_finishing(project, order, arrival) } by {
    given = from_end[from_end.size - 1 - at]
    prove every previous in 0..project.takes.size {
      if can_reach(terms, given.frame, previous) {
        finishes_from(project, order, arrival.frame, previous)
      }
    } by {
      mirror_finishes(project, order, terms, given.frame, previous)
    }
  }
}
