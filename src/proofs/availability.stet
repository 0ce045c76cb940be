part of availability

// The longest minimum that a take has among the first `count` rules in `order`, or else one frame.
spec fn longest_minimum(rules: [Rule], order: [Size], count: Int, source: Int) -> Int {
  claim result >= 1

  if count <= 0 { return 1 }
  max(longest_minimum(rules, order, count - 1, source), minimum_of(rules, order, count - 1, source))
}

spec fn minimum_of(rules: [Rule], order: [Size], index: Int, source: Int) -> Int {
  at = order.get(index) else return 0
  some(:minimum(only, length)) = rules.get(at) else return 0
  if only is some(other) and other != source { 0 } else { length }
}

// Where the last of the first `count` rules in `order` stops keeping a take off screen.
spec fn latest_bar(rules: [Rule], order: [Size], count: Int, source: Int) -> Int {
  claim result >= 0

  if count <= 0 { return 0 }
  max(latest_bar(rules, order, count - 1, source), bar_of(rules, order, count - 1, source))
}

spec fn bar_of(rules: [Rule], order: [Size], index: Int, source: Int) -> Int {
  at = order.get(index) else return 0
  match rules.get(at) {
    some(:unusable(spoiled, span)) if spoiled == source => span.end
    some(:pin(pinned, span)) if pinned != source => span.end
    else => 0
  }
}

// The rules before `upcoming` are reached before `now`, and the two lists sum them up.
spec fn has_applied(
  rules: [Rule],
  order: [Size],
  upcoming: [Size],
  now: Int,
  minimums: [Frame],
  usable_from: [Frame],
) -> Bool {
  done = order.size - upcoming.size
  done >= 0
    and upcoming == order[done..]
    and is_in_song_order(rules, order)
    and (every i in 0..done { reached_at(rules[order[i]]) < now })
    and (every i in done..order.size { reached_at(rules[order[i]]) >= 0 })
    and (every source, minimum in minimums {
      minimum == longest_minimum(rules, order, done, source)
    })
    and every source, first in usable_from { first == latest_bar(rules, order, done, source) }
}

// And no others are.
spec fn has_followed(
  rules: [Rule],
  order: [Size],
  upcoming: [Size],
  now: Int,
  minimums: [Frame],
  usable_from: [Frame],
) -> Bool {
  opaque

  has_applied(rules, order, upcoming, now, minimums, usable_from)
    and every i in order.size - upcoming.size..order.size { reached_at(rules[order[i]]) >= now }
}

proof fn minimums_bar_nothing(rules: [Rule], order: [Size], count: Int, source: Int) {
  about latest_bar(rules, order, count, source)

  require count <= order.size
  require every i in 0..count { order[i] < rules.size and reached_at(rules[order[i]]) < 0 }

  claim latest_bar(rules, order, count, source) == 0
}

proof fn says_if_let(availability: Availability, source: Int, start: Int, end: Int) {
  require 0 <= source < availability.minimums.size, 0 <= start < end, availability.now <= end

  spec has_room =
    availability.usable_from[source] <= start and availability.minimums[source] <= end - start
  claim if all_let(availability.rules, availability.order, source, start, end) { has_room }
  claim if has_room and end == availability.now {
    all_let(availability.rules, availability.order, source, start, end)
  }
}

// The two lists say just which shots may end now, and rule some out that end later.
pub proof fn says_what_is_let(availability: Availability) {
  claim every source in 0..availability.minimums.size {
    every start in 0..availability.now {
      all_let(availability.rules, availability.order, source, start, availability.now)
        == (availability.usable_from[source] <= start
          and availability.minimums[source] <= availability.now - start)
    }
  }

  prove every source in 0..availability.minimums.size {
    every start in 0..availability.now {
      all_let(availability.rules, availability.order, source, start, availability.now)
        == (availability.usable_from[source] <= start
          and availability.minimums[source] <= availability.now - start)
    }
  } by {
    says_if_let(availability, source, start, availability.now)
  }
}

proof fn bars_are_lasting(availability: Availability) {
  claim every source in 0..availability.minimums.size {
    every start in 0..availability.usable_from[source] {
      every end: Frame {
        if start < end and availability.now <= end {
          not all_let(availability.rules, availability.order, source, start, end)
        }
      }
    }
  }
}

// This take may be the last of a run that gets to this frame.
spec fn is_counted(reached: [Arrival], frame: Int, source: Int) -> Bool {
  any arrival in reached {
    arrival.frame == frame and (arrival.only is not some(only) or only == source)
  }
}

// Each shot that runs from an arrival to one of the first `count` boundaries is counted there.
spec fn is_closed(
  terms: Availability,
  boundaries: [Frame],
  count: Int,
  reached: [Arrival],
) -> Bool {
  every at in 0..min(count, boundaries.size) {
    every source in 0..terms.minimums.size {
      is_counted(reached, boundaries[at], source) or every start in reached {
        start.frame >= boundaries[at]
          or start.only == source
          or not all_let(terms.rules, terms.order, source, start.frame, boundaries[at])
      }
    }
  }
}

// Each shot of an edit that keeps the rules ends on a boundary that's reached.
proof fn shots_are_reached(
  project: Project,
  terms: Availability,
  reached: [Arrival],
  shots: [Shot],
  index: Int,
) {
  require terms.rules == project.rules, terms.minimums.size == project.takes.size
  require is_closed(terms, project.boundaries, project.boundaries.size, reached)
  require reached.has(Arrival { frame: 0 })
  require is_an_edit(project, shots), 0 <= index < shots.size
  require every at in terms.order {
    at < project.rules.size and every shot in shots { is_honored_by(project.rules[at], shot) }
  }

  claim is_counted(reached, shots[index].span.end, shots[index].source)

  if index > 0 { shots_are_reached(project, terms, reached, shots, index - 1) }
  shot = shots[index]
  prove all_let(terms.rules, terms.order, shot.source, shot.span.start, shot.span.end)
}

proof fn clash_if_unreached(project: Project, terms: Availability, reached: [Arrival]) {
  require terms.rules == project.rules, terms.minimums.size == project.takes.size
  require is_closed(terms, project.boundaries, project.boundaries.size, reached)
  require reached.has(Arrival { frame: 0 })
  require every arrival in reached {
    arrival.frame != project.boundaries[project.boundaries.size - 1]
  }

  claim do_clash(project, terms.order)

  prove every shots: List<Shot> {
    if is_an_edit(project, shots) {
      not every at in terms.order {
        every shot in shots { is_honored_by(project.rules[at], shot) }
      }
    }
  } by {
    if every at in terms.order {
      every shot in shots { is_honored_by(project.rules[at], shot) }
    } {
      shots_are_reached(project, terms, reached, shots, shots.size - 1)
    }
  }
}

pub proof fn more_rules_clash(project: Project, fewer: [Size], more: [Size]) {
  require do_clash(project, fewer), every at in fewer { more.has(at) }
  claim do_clash(project, more)
}

pub spec fn is_complete(rules: [Rule], order: [Size]) -> Bool {
  (every at in order { at < rules.size }) and every at in 0..rules.size { order.has(at) }
}

pub proof fn lets_if_kept(project: Project, order: [Size], shot: Shot) {
  require is_complete(project.rules, order)
  claim validity.keeps_rules(project, shot)
    == all_let(project.rules, order, shot.source, shot.span.start, shot.span.end)
}

pub spec fn terms_on(availability: Availability, boundaries: [Frame], may_repeat: Bool) -> Terms {
  Terms {
    boundaries,
    take_count: availability.minimums.size,
    rules: availability.rules,
    order: availability.order,
    may_repeat,
  }
}
