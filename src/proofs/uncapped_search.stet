// Why the uncapped search finds the plain search's cost.
//
// A take's base is always the lowest of its shots that have left their line and are still usable.
// A shot leaves its line just when it's long enough, so those are the shots that the plain search
// tries.
part of uncapped_search

// Where shots may start

spec fn open_before(project: Project, end: Int) -> [Int] {
  opaque

  claim every start in result { 0 <= start < end and is_open(project, start) }
  claim every j in 0..result.size {
    every i in 0..j { result[i] < result[j] }
  }

  claim result.size <= max(end, 0)

  if end <= 0 { return [] }
  open_before(project, end - 1) + if is_open(project, end - 1) { [end - 1] } else { [] }
}

spec fn starts(project: Project) -> [Int] { open_before(project, project.boundaries.size) }

proof fn open_is_listed(project: Project, end: Int, boundary: Int) {
  require 0 <= boundary < end, is_open(project, boundary)
  claim open_before(project, end).has(boundary)

  if boundary < end - 1 { open_is_listed(project, end - 1, boundary) }
}

// The first `opened` starts are those before this boundary.
spec fn has_opened(project: Project, opened: Int, boundary: Int) -> Bool {
  0 <= opened <= starts(project).size
    and every at, start in starts(project) { (at < opened) == (start < boundary) }
}

proof fn opens_next(project: Project, opened: Int, boundary: Int) {
  require has_opened(project, opened, boundary),
    0 <= boundary < project.boundaries.size,
    is_open(project, boundary)
  claim opened < starts(project).size,
    starts(project)[opened] == boundary,
    has_opened(project, opened + 1, boundary + 1)
}

// Bases

spec fn lowered(base: Int, offered: Int, start: Int, usable_from: Int) -> Int {
  if start < usable_from { base } else { min(base, offered) }
}

// A take's lowest base, among its usable shots from the first `count` starts.
spec fn lowest_base(project: Project, count: Int, source: Int, usable_from: Int) -> Int {
  opaque

  claim result <= no_shot

  start = starts(project).get(count - 1) else return no_shot
  earlier = lowest_base(project, count - 1, source, usable_from)
  lowered(earlier, base_from(project, start, source), frame_of(project, start), usable_from)
}

proof fn lowest_base_is_lowest(project: Project, count: Int, source: Int, usable_from: Int) {
  require 0 <= count <= starts(project).size

  spec lowest = lowest_base(project, count, source, usable_from)
  claim every at in 0..count {
    start = starts(project)[at]
    frame_of(project, start) < usable_from or lowest <= base_from(project, start, source)
  }

  claim lowest == no_shot or any at in 0..count {
    start = starts(project)[at]
    frame_of(project, start) >= usable_from and lowest == base_from(project, start, source)
  }

  if count > 0 {
    lowest_base_is_lowest(project, count - 1, source, usable_from)
  }
}

// The first `count` starts have left this take's line, and are at least its minimum ago. If it was
// excluded after frame `previous`, its base is about to be dropped, and may be anything.
spec fn has_admitted(
  project: Project,
  availability: Availability,
  source: Int,
  count: Int,
  previous: Int,
  base: Int,
) -> Bool {
  usable_from = availability.usable_from.get(source) else return false
  0 <= count <= starts(project).size
    and (count == 0
      or availability.now - frame_of(project, starts(project)[count - 1])
        >= availability.minimums[source])
    and (usable_from > previous or base == lowest_base(project, count, source, usable_from))
}

// The start after the first `count` is too recent for a shot of this length, or is yet to come.
spec fn is_too_recent(project: Project, now: Int, count: Int, opened: Int, minimum: Int) -> Bool {
  start = starts(project).get(count) else return true
  count == opened or now - frame_of(project, start) < minimum
}

// The lines

spec fn is_opening(
  project: Project,
  minimums: [Frame],
  shortest: Int,
  start: Int,
  opening: Opening,
) -> Bool {
  opaque

  claim if result { opening.boundary == start }

  opening.boundary == start
    and opening.bases.size == minimums.size
    and every source, base in opening.bases {
      is_in_line = source < project.takes.size and minimums[source] <= shortest
      base == if is_in_line { base_from(project, start, source) } else { no_shot }
    }
}

// The common line has the latest of the openings, and those before them have been admitted.
spec fn is_line(
  project: Project,
  availability: Availability,
  shortest: Int,
  opened: Int,
  previous: Int,
  line: [Opening],
  bases: [Base],
) -> Bool {
  opaque

  count = opened - line.size
  0 <= count
    and opened <= starts(project).size
    and bases.size == availability.minimums.size
    and (every at, opening in line {
      is_opening(project, availability.minimums, shortest, starts(project)[count + at], opening)
    })
    and every source, base in bases {
      if source >= project.takes.size {
        base == no_shot
      } else {
        availability.minimums[source] > shortest
          or has_admitted(project, availability, source, count, previous, base)
      }
    }
}

spec fn is_own_line(
  project: Project,
  availability: Availability,
  opened: Int,
  previous: Int,
  straggler: Straggler,
  base: Int,
) -> Bool {
  opaque

  line = straggler.waiting.items()
  count = opened - line.size
  opened <= starts(project).size
    and has_admitted(project, availability, straggler.source, count, previous, base)
    and every at, item in line {
      item.0 == starts(project)[count + at]
        and item.1 == base_from(project, item.0, straggler.source)
    }
}

spec fn are_own_lines(
  project: Project,
  availability: Availability,
  opened: Int,
  previous: Int,
  stragglers: [Straggler],
  bases: [Base],
) -> Bool {
  every straggler in stragglers {
    straggler.source < bases.size
      and is_own_line(project, availability, opened, previous, straggler, bases[straggler.source])
  }
}

spec fn are_in_order(stragglers: [Straggler]) -> Bool {
  every j in 0..stragglers.size {
    every i in 0..j { stragglers[i].source < stragglers[j].source }
  }
}

// They're those of the first `count` takes whose minimums are longer than the shortest.
spec fn are_stragglers(
  stragglers: [Straggler],
  count: Int,
  minimums: [Frame],
  shortest: Int,
) -> Bool {
  count <= minimums.size
    and are_in_order(stragglers)
    and (every straggler in stragglers {
      straggler.source < count and minimums[straggler.source] > shortest
    })
    and every source in 0..count {
      minimums[source] == shortest or any straggler in stragglers { straggler.source == source }
    }
}

spec fn is_own_line_short(
  project: Project,
  availability: Availability,
  opened: Int,
  straggler: Straggler,
) -> Bool {
  minimum = availability.minimums.get(straggler.source) else return false
  is_too_recent(project, availability.now, opened - straggler.waiting.items().size, opened, minimum)
}

spec fn Search.is_line_short(self) -> Bool {
  count = @opened - @waiting.items().size
  is_too_recent(@sweep.project, @sweep.availability.now, count, @opened, @shortest)
}

spec fn Search.are_own_lines_short(self) -> Bool {
  every straggler in @stragglers {
    is_own_line_short(@sweep.project, @sweep.availability, @opened, straggler)
  }
}

spec fn Search.is_in_order(self, previous: Int) -> Bool {
  (project, availability) = (@sweep.project, @sweep.availability)
  not is_capped(project)
    and @bases.size == @sweep.size()
    and @bases.size == @good_starts.size
    and are_stragglers(@stragglers, project.takes.size, availability.minimums, @shortest)
    and is_line(project, availability, @shortest, @opened, previous, @waiting.items(), @bases)
    and are_own_lines(project, availability, @opened, previous, @stragglers, @bases)
}

// No base is waiting to be dropped.
spec fn Search.is_settled(self) -> Bool { @is_in_order(max_frame) }

// Each shot that may start before this boundary is in a line, or has been through one.
spec fn Search.is_ready(self, boundary: Int) -> Bool {
  @is_settled() and has_opened(@sweep.project, @opened, boundary)
}

// The steps. Each lemma takes the search as it was before its step.

proof fn opening_is_admitted(
  search: Search,
  previous: Int,
  opening: Opening,
  rest: [Opening],
  bases: [Base],
) {
  spec (project, availability, line) =
    (search.sweep.project, search.sweep.availability, search.waiting.items())
  spec start = frame_of(project, opening.boundary)

  require search.is_in_order(previous), line == [opening] + rest
  require availability.now - start >= search.shortest,
    bases.size == search.bases.size,
    opening.bases.size >= bases.size
  require every source, base in bases {
    base == lowered(
      search.bases[source],
      opening.bases[source],
      start,
      availability.usable_from[source],
    )
  }

  claim is_line(project, availability, search.shortest, search.opened, previous, rest, bases)
  claim are_own_lines(project, availability, search.opened, previous, search.stragglers, bases)
}

proof fn straggler_is_admitted(
  search: Search,
  previous: Int,
  at: Int,
  later: [Straggler],
  bases: [Base],
) {
  spec (project, availability, earlier) =
    (search.sweep.project, search.sweep.availability, search.stragglers)

  require search.is_in_order(previous)
  require 0 <= at < earlier.size, later.size == earlier.size, bases.size == search.bases.size

  spec source = earlier[at].source

  require later[at].source == source,
    every each, straggler in later { each == at or identical(straggler, earlier[each]) }
  require every each, base in bases { each == source or base == search.bases[each] }
  require is_own_line(project, availability, search.opened, previous, later[at], bases[source])

  claim is_line(
    project,
    availability,
    search.shortest,
    search.opened,
    previous,
    search.waiting.items(),
    bases,
  )
  claim are_own_lines(project, availability, search.opened, previous, later, bases)
  claim are_stragglers(later, project.takes.size, availability.minimums, search.shortest)
}

proof fn dropped_base_is_lowest(
  project: Project,
  opened: Int,
  boundary: Int,
  count: Int,
  source: Int,
  usable_from: Int,
) {
  require has_opened(project, opened, boundary),
    0 <= count <= opened,
    0 < boundary < project.boundaries.size
  claim usable_from <= frame_of(project, boundary - 1)
    or lowest_base(project, count, source, usable_from) == no_shot
}

proof fn dropping_settles(search: Search, boundary: Int, bases: [Base]) {
  spec (project, availability, opened) =
    (search.sweep.project, search.sweep.availability, search.opened)
  spec previous = frame_of(project, boundary - 1)

  require 0 < boundary < project.boundaries.size,
    search.is_in_order(previous),
    has_opened(project, opened, boundary)
  require bases.size == search.bases.size,
    every source, base in bases {
      base
        == if availability.usable_from[source] > previous { no_shot } else { search.bases[source] }
    }

  claim is_line(
    project,
    availability,
    search.shortest,
    opened,
    max_frame,
    search.waiting.items(),
    bases,
  )
  claim are_own_lines(project, availability, opened, max_frame, search.stragglers, bases)

  count = opened - search.waiting.items().size
  prove every source, first in availability.usable_from {
    first <= previous or lowest_base(project, count, source, first) == no_shot
  } by {
    dropped_base_is_lowest(project, opened, boundary, count, source, first)
  }

  prove every straggler in search.stragglers {
    is_own_line(project, availability, opened, max_frame, straggler, bases[straggler.source])
  } by {
    source = straggler.source
    dropped_base_is_lowest(
      project,
      opened,
      boundary,
      opened - straggler.waiting.items().size,
      source,
      availability.usable_from[source],
    )
  }
}

proof fn shot_joins_own_line(search: Search, at: Int, later: Straggler) {
  spec (project, availability, opened) =
    (search.sweep.project, search.sweep.availability, search.opened)

  require search.is_settled(),
    0 <= at < search.stragglers.size,
    later.source == search.stragglers[at].source
  require 0 <= opened < starts(project).size

  spec (line, longer, start) =
    (search.stragglers[at].waiting.items(), later.waiting.items(), starts(project)[opened])

  require longer.size == line.size + 1, longer[..line.size] == line
  require longer[line.size].0 == start,
    longer[line.size].1 == base_from(project, start, later.source)

  claim is_own_line(project, availability, opened + 1, max_frame, later, search.bases[later.source])
}

// From bases to costs

proof fn begins_if_open(project: Project, start: Int, source: Int) {
  require 0 <= start < project.boundaries.size, not is_capped(project)

  spec cost = cost_to_begin(project, start, source)
  claim if is_open(project, start) { 0 <= cost < far_off } else { cost == impossible }

  if start > 0 {
    begins_cheapest(project, start, source)
    prove every previous in 0..project.takes.size {
      cost_to_end(project, start, previous) == impossible
        or cost_after(project, start, previous, source) < far_off
    } by {
      end_is_in_range(project, start, previous)
    }
  }
}

// The search has got to boundary `end`, and this take has admitted just the starts that it should.
spec fn is_caught_up(search: Search, end: Int, count: Int, source: Int) -> Bool {
  (project, availability) = (search.sweep.project, search.sweep.availability)
  0 < end < project.boundaries.size
    and not is_capped(project)
    and not availability.is_capped
    and availability.now == frame_of(project, end)
    and availability.rules == project.rules
    and is_complete(project.rules, availability.order)
    and has_opened(project, search.opened, end)
    and count <= search.opened
    and 0 <= source < search.bases.size
    and has_admitted(project, availability, source, count, max_frame, search.bases[source])
    and is_too_recent(
      project,
      availability.now,
      count,
      search.opened,
      availability.minimums[source],
    )
}

// The shots that may run up to `end` are the usable ones that have been admitted.
proof fn runs_if_admitted(search: Search, end: Int, count: Int, source: Int, at: Int) {
  require is_caught_up(search, end, count, source), 0 <= at < search.opened

  spec (project, availability) = (search.sweep.project, search.sweep.availability)
  spec start = frame_of(project, starts(project)[at])
  claim may_run(project, source, starts(project)[at], end)
    == (at < count and availability.usable_from[source] <= start)

  boundaries_rise(project)
  says_what_is_let(availability)
  uncapped_bounds(availability, source)
  prove (at < count) == (availability.now - start >= availability.minimums[source])
}

proof fn lowest_base_gives_cost(search: Search, end: Int, count: Int, source: Int) {
  require is_caught_up(search, end, count, source)

  spec (project, availability, base) =
    (search.sweep.project, search.sweep.availability, search.bases[source])
  spec played = price_until(project.footage(source), availability.now)
  claim gives_cost(base, played, cost_to_end(project, end, source))

  usable_from = availability.usable_from[source]
  cost = if base == no_shot { impossible } else { base + played }
  boundaries_rise(project)
  lowest_base_is_lowest(project, count, source, usable_from)
  ends_cheapest(project, end, source)
  prove every at in 0..search.opened {
    start = starts(project)[at]
    may_run(project, source, start, end) == (at < count and usable_from <= frame_of(project, start))
      and base_from(project, start, source) < far_off
      and cost_from(project, start, end, source) == base_from(project, start, source) + played
  } by {
    runs_if_admitted(search, end, count, source, at)
    begins_if_open(project, starts(project)[at], source)
  }

  prove every start in 0..end {
    not may_run(project, source, start, end) or cost <= cost_from(project, start, end, source)
  } by {
    if is_open(project, start) { open_is_listed(project, project.boundaries.size, start) }
  }
}

proof fn base_gives_cost(search: Search, end: Int, source: Int) {
  spec project = search.sweep.project

  require 0 < end < project.boundaries.size, search.sweep.player.frame == frame_of(project, end)
  require search.is_settled(), search.is_line_short(), search.are_own_lines_short()
  require has_opened(project, search.opened, end), 0 <= source < project.takes.size

  claim gives_cost(
    search.bases[source],
    search.sweep.player.played[source],
    cost_to_end(project, end, source),
  )

  size = if search.stragglers.first_where(each => each.source == source) is some(straggler) {
    straggler.waiting.items().size
  } else {
    search.waiting.items().size
  }

  lowest_base_gives_cost(search, end, search.opened - size, source)
}
