part of availability

// The longest minimum that a take has among the first `count` rules in `order`, or else one frame.
spec fn longest_minimum(rules: [Rule], order: [Size], count: Int, source: Int) -> Int {
  claim result >= 1

  if count <= 0 { return 1 }
  max(longest_minimum(rules, order, count - 1, source), minimum_of(rules, order, count - 1, source))
}

spec fn minimum_of(rules: [Rule], order: [Size], index: Int, source: Int) -> Int {
  at = order.get(index) else return 0
  some(:minimum(only, length)) = rules.get(at) else return 0
  if only is some(other) and other != source { 0 } else { length }
}

// The shortest maximum that a take has among the first `count` rules in `order`.
spec fn shortest_maximum(rules: [Rule], order: [Size], count: Int, source: Int) -> Int {
  if count <= 0 { return max_frame }
  min(
    shortest_maximum(rules, order, count - 1, source),
    maximum_of(rules, order, count - 1, source),
  )
}

spec fn maximum_of(rules: [Rule], order: [Size], index: Int, source: Int) -> Int {
  at = order.get(index) else return max_frame
  some(:maximum(only, length)) = rules.get(at) else return max_frame
  if only is some(other) and other != source { max_frame } else { length }
}

spec fn are_maximums(rules: [Rule], order: [Size], maximums: [Frame]) -> Bool {
  opaque

  every source, maximum in maximums {
    maximum == shortest_maximum(rules, order, order.size, source)
  }
}

proof fn maximum_is_shortest(rules: [Rule], order: [Size], count: Int, source: Int) {
  require count >= 0

  spec shortest = shortest_maximum(rules, order, count, source)
  claim every i in 0..count { shortest <= maximum_of(rules, order, i, source) }
  claim shortest == max_frame
    or any i in 0..count { shortest == maximum_of(rules, order, i, source) }
  claim shortest <= max_frame

  if count > 0 { maximum_is_shortest(rules, order, count - 1, source) }
}

// They're the paces among the first `count` rules in `order`.
spec fn are_paces(rules: [Rule], order: [Size], count: Int, paces: [Pace]) -> Bool {
  opaque

  0 <= count <= order.size
    and (every i in 0..count {
      rules.get(order[i]) is not some(:pace(pace)) or paces.has(pace)
    })
    and every pace in paces {
      any i in 0..count {
        rules.get(order[i]) is some(:pace(listed)) and listed == pace
      }
    }
}

// What's true of the first `count` rules is true of them all, if the others are stretches and pins.
proof fn limits_come_first(
  rules: [Rule],
  order: [Size],
  count: Int,
  maximums: [Frame],
  paces: [Pace],
  is_capped: Bool,
) {
  require 0 <= count <= order.size, every at in order { at < rules.size }
  require every i in count..order.size { reached_at(rules[order[i]]) >= 0 }
  require every source, maximum in maximums {
    maximum == shortest_maximum(rules, order, count, source)
  }

  require are_paces(rules, order, count, paces)
  require is_capped == any i in 0..count { caps_length(rules[order[i]]) }
  claim are_maximums(rules, order, maximums), are_paces(rules, order, order.size, paces)
  claim is_capped == any_caps_length(rules, order)
  decreases order.size - count

  if count < order.size {
    limits_come_first(rules, order, count + 1, maximums, paces, is_capped)
  }
}

// Where the last of the first `count` rules in `order` stops keeping a take off screen.
spec fn latest_exclusion(rules: [Rule], order: [Size], count: Int, source: Int) -> Int {
  claim result >= 0

  if count <= 0 { return 0 }
  max(
    latest_exclusion(rules, order, count - 1, source),
    exclusion_of(rules, order, count - 1, source),
  )
}

spec fn exclusion_of(rules: [Rule], order: [Size], index: Int, source: Int) -> Int {
  at = order.get(index) else return 0
  match rules.get(at) {
    some(:unusable(spoiled, span)) if spoiled == source => span.end
    some(:pin(pinned, span)) if pinned != source => span.end
    else => 0
  }
}

// The rules before `upcoming` are reached before `now`, and the two lists sum them up.
spec fn has_applied(
  rules: [Rule],
  order: [Size],
  upcoming: [Size],
  now: Int,
  minimums: [Frame],
  usable_from: [Frame],
) -> Bool {
  done = order.size - upcoming.size
  done >= 0
    and upcoming == order[done..]
    and is_in_song_order(rules, order)
    and (every i in 0..done { reached_at(rules[order[i]]) < now })
    and (every i in done..order.size { reached_at(rules[order[i]]) >= 0 })
    and (every source, minimum in minimums {
      minimum == longest_minimum(rules, order, done, source)
    })
    and every source, first in usable_from { first == latest_exclusion(rules, order, done, source) }
}

// And no others are.
spec fn has_followed(
  rules: [Rule],
  order: [Size],
  upcoming: [Size],
  now: Int,
  minimums: [Frame],
  usable_from: [Frame],
) -> Bool {
  opaque

  has_applied(rules, order, upcoming, now, minimums, usable_from)
    and every i in order.size - upcoming.size..order.size { reached_at(rules[order[i]]) >= now }
}

proof fn limits_exclude_nothing(rules: [Rule], order: [Size], count: Int, source: Int) {
  about latest_exclusion(rules, order, count, source)

  require count <= order.size
  require every i in 0..count { order[i] < rules.size and reached_at(rules[order[i]]) < 0 }

  claim latest_exclusion(rules, order, count, source) == 0
}

proof fn says_if_let(availability: Availability, source: Int, start: Int, end: Int) {
  require 0 <= source < availability.minimums.size,
    0 <= start < end,
    availability.now <= end <= max_frame

  spec is_let = all_let(availability.rules, availability.order, source, start, end)
  claim if is_let { availability.first_start(source) <= start }
  claim if end == availability.now {
    is_let == (availability.first_start(source) <= start <= availability.last_start(source))
  }

  (rules, order, paces) = (availability.rules, availability.order, availability.pacer.paces)
  maximum_is_shortest(rules, order, order.size, source)
  bounds_keep_paces(paces, paces.size, start, end)
  bounds_move_on(paces, paces.size, availability.now, end)
  is_in_time =
    availability.usable_from[source] <= start and availability.minimums[source] <= end - start
  is_short = end - start <= availability.maximums[source]
  is_in_pace = every pace in paces { validity.keeps_pace(pace, start, end) }
  prove if is_let { is_in_time }
  prove if is_in_time and is_short and is_in_pace and end == availability.now { is_let }
}

// The two bounds say just which shots may end now.
pub proof fn says_what_is_let(availability: Availability) {
  claim every source in 0..availability.minimums.size {
    every start in 0..availability.now {
      all_let(availability.rules, availability.order, source, start, availability.now)
        == (availability.first_start(source) <= start <= availability.last_start(source))
    }
  } by {
    says_if_let(availability, source, start, availability.now)
  }
}

pub proof fn uncapped_bounds(availability: Availability, source: Int) {
  require not availability.is_capped, 0 <= source < availability.minimums.size
  claim availability.first_start(source) == availability.usable_from[source]
  claim availability.last_start(source) == availability.now - availability.minimums[source]
}

spec fn Availability.has_room_by(self, source: Int, latest: Int) -> Bool {
  @first_start(source) <= min(@last_start(source), latest)
}

// A shot of this take may run from one of the arrivals until now.
spec fn Availability.can_end(self, source: Int, arrivals: [Arrival]) -> Bool {
  any arrival in arrivals {
    @first_start(source) <= arrival.frame <= @last_start(source) and arrival.only != source
  }
}

proof fn ripe_are_enough(availability: Availability, reached: [Arrival], ripe: Int) {
  require are_in_order(reached), 0 <= ripe <= reached.size
  require ripe == reached.size or every source in 0..availability.minimums.size {
    reached[ripe].frame > availability.last_start(source)
  }

  claim are_in_order(reached[..ripe])
  claim every source in 0..availability.minimums.size {
    availability.can_end(source, reached[..ripe]) == availability.can_end(source, reached)
  }
}

// This take may be the last of a run that gets to this frame.
spec fn is_counted(reached: [Arrival], frame: Int, source: Int) -> Bool {
  any arrival in reached {
    arrival.frame == frame and (arrival.only is not some(only) or only == source)
  }
}

// Each shot that runs from an arrival to one of the first `count` boundaries is counted there.
spec fn is_closed(
  terms: Availability,
  boundaries: [Frame],
  count: Int,
  reached: [Arrival],
) -> Bool {
  every at in 0..min(count, boundaries.size) {
    every source in 0..terms.minimums.size {
      is_counted(reached, boundaries[at], source) or every start in reached {
        start.frame >= boundaries[at]
          or start.only == source
          or not all_let(terms.rules, terms.order, source, start.frame, boundaries[at])
      }
    }
  }
}

// `later` has an arrival at boundary `at`, if any shot gets there.
proof fn stays_closed(
  initial: Availability,
  availability: Availability,
  boundaries: [Frame],
  at: Int,
  reached: [Arrival],
  later: [Arrival],
) {
  require are_rising(boundaries), 0 <= at < boundaries.size, availability.now == boundaries[at]
  require availability.rules == initial.rules, availability.order == initial.order
  require availability.minimums.size == initial.minimums.size
  require is_closed(initial, boundaries, at, reached),
    every arrival in reached { later.has(arrival) }
  require every arrival in later { reached.has(arrival) or arrival.frame == boundaries[at] }
  require every source in 0..initial.minimums.size {
    not availability.can_end(source, reached) or is_counted(later, boundaries[at], source)
  }

  claim is_closed(initial, boundaries, at + 1, later)

  says_what_is_let(availability)
}

proof fn closed_if_passed(
  initial: Availability,
  availability: Availability,
  boundaries: [Frame],
  at: Int,
  reached: [Arrival],
) {
  require are_rising(boundaries), 0 <= at < boundaries.size, availability.now == boundaries[at]
  require availability.rules == initial.rules, availability.order == initial.order
  require availability.minimums.size == initial.minimums.size
  require is_closed(initial, boundaries, at, reached)
  require every source in 0..initial.minimums.size {
    every arrival in reached { arrival.frame < availability.first_start(source) }
  }

  claim is_closed(initial, boundaries, boundaries.size, reached)

  prove every later in at..boundaries.size {
    every source in 0..initial.minimums.size {
      every start in reached {
        if start.frame < boundaries[later] {
          not all_let(initial.rules, initial.order, source, start.frame, boundaries[later])
        }
      }
    }
  } by {
    says_if_let(availability, source, start.frame, boundaries[later])
  }
}

// Each shot of an edit that keeps the rules ends on a boundary that's reached.
proof fn shots_are_reached(
  project: Project,
  terms: Availability,
  reached: [Arrival],
  shots: [Shot],
  index: Int,
) {
  require terms.rules == project.rules, terms.minimums.size == project.takes.size
  require is_closed(terms, project.boundaries, project.boundaries.size, reached)
  require reached.has(Arrival { frame: 0 })
  require is_an_edit(project, shots), 0 <= index < shots.size
  require every at in terms.order {
    at < project.rules.size and every shot in shots { is_honored_by(project.rules[at], shot) }
  }

  claim is_counted(reached, shots[index].span.end, shots[index].source)

  if index > 0 { shots_are_reached(project, terms, reached, shots, index - 1) }
  shot = shots[index]
  prove all_let(terms.rules, terms.order, shot.source, shot.span.start, shot.span.end)
}

proof fn clash_if_unreached(project: Project, terms: Availability, reached: [Arrival]) {
  require terms.rules == project.rules, terms.minimums.size == project.takes.size
  require is_closed(terms, project.boundaries, project.boundaries.size, reached)
  require reached.has(Arrival { frame: 0 })
  require every arrival in reached {
    arrival.frame != project.boundaries[project.boundaries.size - 1]
  }

  claim do_clash(project, terms.order)

  prove every shots: List<Shot> {
    if is_an_edit(project, shots) {
      not every at in terms.order {
        every shot in shots { is_honored_by(project.rules[at], shot) }
      }
    }
  } by {
    if every at in terms.order {
      every shot in shots { is_honored_by(project.rules[at], shot) }
    } {
      shots_are_reached(project, terms, reached, shots, shots.size - 1)
    }
  }
}

pub proof fn more_rules_clash(project: Project, fewer: [Size], more: [Size]) {
  require do_clash(project, fewer), every at in fewer { more.has(at) }
  claim do_clash(project, more)
}

pub spec fn is_complete(rules: [Rule], order: [Size]) -> Bool {
  (every at in order { at < rules.size }) and every at in 0..rules.size { order.has(at) }
}

pub proof fn lets_if_kept(project: Project, order: [Size], shot: Shot) {
  require is_complete(project.rules, order)
  claim validity.keeps_rules(project, shot)
    == all_let(project.rules, order, shot.source, shot.span.start, shot.span.end)
}

pub spec fn terms_on(availability: Availability, boundaries: [Frame], may_repeat: Bool) -> Terms {
  Terms {
    boundaries,
    take_count: availability.minimums.size,
    rules: availability.rules,
    order: availability.order,
    may_repeat,
  }
}

proof fn take_reaches(
  availability: Availability,
  boundaries: [Frame],
  may_repeat: Bool,
  starts: [Arrival],
  source: Size,
) {
  spec (terms, end) = (terms_on(availability, boundaries, may_repeat), availability.now)

  require source < availability.minimums.size, boundaries.has(end)
  require availability.can_end(source, starts), every start in starts { is_reached(terms, start) }

  claim every next in no_take..terms.take_count {
    (next == source and not may_repeat) or can_reach(terms, end, next)
  }

  (first, last) = (availability.first_start(source), availability.last_start(source))
  if starts.first_where(each => first <= each.frame <= last and each.only != source)
      is some(start) {
    says_if_let(availability, source, start.frame, end)
  }
}
