// The terms for the proof that each cut is as early as the rules allow.
part of lead

spec fn all_fit(rules: [Rule], takes: Set<Size>, start: Int, end: Int) -> Bool {
  start < end and every rule in rules {
    every source in takes { lets(rule, source, start, end) }
  }
}

spec fn fits(rules: [Rule], shot: Shot, options: [Alternative], start: Int, end: Int) -> Bool {
  start < end and every rule in rules {
    lets(rule, shot.source, start, end)
      and every option in options { lets(rule, option.source, start, end) }
  }
}

spec fn are_no_later(edges: [Frame], shots: [Shot]) -> Bool {
  edges.size == shots.size + 1 and every i, shot in shots { edges[i] <= shot.span.start }
}

spec fn are_takes_for(shot: Shot, options: [Alternative], takes: Set<Size>) -> Bool {
  every source: Size {
    takes.has(source)
      == (source == shot.source or any option in options { option.source == source })
  }
}

proof fn all_fit_if_led(
  project: Project,
  shots: [Shot],
  options: [List<Alternative>],
  lead: Int,
  moved: [Shot],
  at: Int,
  takes: Set<Size>,
) {
  require is_led(project, shots, options, lead, moved), 0 <= at < shots.size
  require are_takes_for(shots[at], options[at], takes)
  claim all_fit(project.rules, takes, moved[at].span.start, moved[at].span.end)
}
