// Why a rule that's judged to be needed really is: without it, one shot joins a run from the start
// of the song to a run that gets to its end.
part of routes

spec fn keeps_paces(goal: Goal, paces: [Pace]) -> Bool {
  every start in goal.paced.first..goal.paced.last + 1 {
    every pace in paces { validity.keeps_pace(pace, start, goal.frame) }
  }
}

// The same for the paces among the rules in `order`.
spec fn is_paced_by(goal: Goal, rules: [Rule], order: [Size]) -> Bool {
  every start in goal.paced.first..goal.paced.last + 1 {
    every at in order {
      rules.get(at) is not some(:pace(pace)) or validity.keeps_pace(pace, start, goal.frame)
    }
  }
}

pub spec fn Routes.is_within(self, project: Project, order: [Size]) -> Bool {
  are_in_order(@from_start)
    and are_in_order(@to_end)
    and (every arrival in @from_start { is_reached(terms_of(project, order), arrival) })
    and every goal in @to_end {
      is_finishing(project, order, goal.frame, goal.except)
        and is_paced_by(goal, project.rules, order)
    }
}

// A shot of this take may lie between these two, and keeps the lengths and the paces.
spec fn fits(source: Size, lengths: Lengths, start: Arrival, goal: Goal) -> Bool {
  start.only != source
    and goal.except != source
    and start.frame < goal.frame
    and lengths.minimum <= goal.frame - start.frame <= lengths.maximum
    and goal.paced.has(start.frame)
}

spec fn misses_all(exclusions: [Span], start: Int, end: Int) -> Bool {
  every exclusion in exclusions { exclusion.end <= start or end <= exclusion.start }
}

// Some such shot misses every exclusion, and joins the start of the song to its end.
pub spec fn Routes.has_gap(self, source: Size, exclusions: [Span], lengths: Lengths) -> Bool {
  any start in @from_start {
    any goal in @to_end {
      fits(source, lengths, start, goal) and misses_all(exclusions, start.frame, goal.frame)
    }
  }
}

pub proof fn gap_makes_edit(
  project: Project,
  order: [Size],
  fewer: [Size],
  routes: Routes,
  source: Size,
  exclusions: [Span],
  lengths: Lengths,
) {
  require source < project.takes.size, are_within(lengths, project.rules, fewer, source)
  require routes.is_within(project, order), routes.has_gap(source, exclusions, lengths)
  require has_exclusions(exclusions, project.rules, fewer, source),
    every at in fewer { order.has(at) }
  claim is_keepable(project, fewer)

  prove every start in routes.from_start {
    every goal in routes.to_end {
      if fits(source, lengths, start, goal) and misses_all(exclusions, start.frame, goal.frame) {
        is_keepable(project, fewer)
      }
    }
  } by {
    fewer_rules_reach(project, order, fewer, start.frame, source)
    runs_join(project, order, fewer, source, Span { start: start.frame, end: goal.frame })
  }
}
