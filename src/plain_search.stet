// The plain search by dynamic programming that SPEC.md asks the cost to equal, and a proof that no
// edit is cheaper. It's never run. Its `start` and `end` are positions in the list of boundaries.
import ./prices { cut_price, edit_price, footage_price, price_of_first }
import ./project { Project, Shot, boundaries_rise, caps_length }
import ./validity { keeps_promises, lets }

// The cost where there's no edit. It's far more than the longest song can cost.
pub const impossible = 1 << 62

pub spec fn frame_of(project: Project, boundary: Int) -> Int {
  project.boundaries.get(boundary) else 0
}

pub spec fn may_run(project: Project, source: Int, start: Int, end: Int) -> Bool {
  opaque

  every rule in project.rules {
    lets(rule, source, frame_of(project, start), frame_of(project, end))
  }
}

pub spec fn is_capped(project: Project) -> Bool {
  opaque

  any rule in project.rules { caps_length(rule) }
}

// With no maximum or pace, a cut from a take to itself is tried too. It's then never cheaper than
// playing on.
pub spec fn may_cut(project: Project, previous: Int, source: Int) -> Bool {
  previous != source or not is_capped(project)
}

// The cheapest way to begin a shot of this take: an edit up to `start`, and a cut.
pub spec fn cost_to_begin(project: Project, start: Int, source: Int) -> Int {
  opaque

  decreases (start, 3, 0)

  if start <= 0 { 0 } else { cheapest_cut(project, start, source, project.takes.size) }
}

// The same, among cuts from the first `count` takes.
spec fn cheapest_cut(project: Project, start: Int, source: Int, count: Int) -> Int {
  decreases (start, 2, count)

  if count <= 0 or start <= 0 { return impossible }
  earlier = cheapest_cut(project, start, source, count - 1)
  if not may_cut(project, count - 1, source) { return earlier }
  cut = cut_price(project, frame_of(project, start), count - 1, source)
  min(earlier, cost_to_end(project, start, count - 1) + cut)
}

// The cheapest edit up to `end` whose last shot is of this take.
pub spec fn cost_to_end(project: Project, end: Int, source: Int) -> Int {
  opaque

  decreases (end, 1, 0)

  if end <= 0 { impossible } else { cheapest_start(project, end, source, end) }
}

// The same, among shots from the first `count` boundaries.
spec fn cheapest_start(project: Project, end: Int, source: Int, count: Int) -> Int {
  decreases (end, 0, count)

  if count <= 0 or count > end { return impossible }
  (start, earlier) = (count - 1, cheapest_start(project, end, source, count - 1))
  if not may_run(project, source, start, end) { return earlier }
  footage = footage_price(project, source, frame_of(project, start), frame_of(project, end))
  min(earlier, cost_to_begin(project, start, source) + footage)
}

// Says whether this is the cost of the cheapest edit up to `end`, whatever its last take.
pub spec fn is_cost_until(project: Project, end: Int, cost: Int) -> Bool {
  (every source in 0..project.takes.size { cost <= cost_to_end(project, end, source) })
    and any source in 0..project.takes.size { cost == cost_to_end(project, end, source) }
}

pub spec fn is_plain_cost(project: Project, cost: Int) -> Bool {
  is_cost_until(project, project.boundaries.size - 1, cost)
}

pub spec fn cost_after(project: Project, start: Int, previous: Int, source: Int) -> Int {
  if not may_cut(project, previous, source) { return impossible }
  cost_to_end(project, start, previous)
    + cut_price(project, frame_of(project, start), previous, source)
}

pub spec fn cost_from(project: Project, start: Int, end: Int, source: Int) -> Int {
  cost_to_begin(project, start, source)
    + footage_price(project, source, frame_of(project, start), frame_of(project, end))
}

proof fn cut_is_cheapest(project: Project, start: Int, source: Int, count: Int) {
  require start > 0

  spec cost = cheapest_cut(project, start, source, count)
  claim cost <= impossible,
    every previous in 0..count { cost <= cost_after(project, start, previous, source) }
  claim cost == impossible
    or any previous in 0..count { cost == cost_after(project, start, previous, source) }

  decreases count

  if count > 0 { cut_is_cheapest(project, start, source, count - 1) }
}

pub proof fn begins_cheapest(project: Project, start: Int, source: Int) {
  require start > 0

  spec cost = cost_to_begin(project, start, source)
  claim cost <= impossible,
    every previous in 0..project.takes.size { cost <= cost_after(project, start, previous, source) }
  claim cost == impossible or any previous in 0..project.takes.size {
    cost == cost_after(project, start, previous, source)
  }

  cut_is_cheapest(project, start, source, project.takes.size)
}

proof fn start_is_cheapest(project: Project, end: Int, source: Int, count: Int) {
  require 0 <= count <= end

  spec cost = cheapest_start(project, end, source, count)
  claim cost <= impossible,
    every start in 0..count {
      not may_run(project, source, start, end) or cost <= cost_from(project, start, end, source)
    }

  claim cost == impossible or any start in 0..count {
    may_run(project, source, start, end) and cost == cost_from(project, start, end, source)
  }

  decreases count

  if count > 0 { start_is_cheapest(project, end, source, count - 1) }
}

pub proof fn ends_cheapest(project: Project, end: Int, source: Int) {
  require end > 0

  spec cost = cost_to_end(project, end, source)
  claim cost <= impossible,
    every start in 0..end {
      not may_run(project, source, start, end) or cost <= cost_from(project, start, end, source)
    }

  claim cost == impossible or any start in 0..end {
    may_run(project, source, start, end) and cost == cost_from(project, start, end, source)
  }

  start_is_cheapest(project, end, source, end)
}

// A frame costs 10 at most, and there's at most one cut for each frame.
pub proof fn begin_is_in_range(project: Project, start: Int, source: Int) {
  require 0 <= start < project.boundaries.size

  spec cost = cost_to_begin(project, start, source)
  claim cost == impossible or 0 <= cost <= 25_010 * frame_of(project, start)

  decreases (start, 1)

  if start > 0 {
    begins_cheapest(project, start, source)
    prove every previous in 0..project.takes.size {
      before = cost_to_end(project, start, previous)
      before == impossible or 0 <= before <= 25_010 * frame_of(project, start) - 25_000
    } by {
      end_is_in_range(project, start, previous)
    }
  }
}

pub proof fn end_is_in_range(project: Project, end: Int, source: Int) {
  require 0 < end < project.boundaries.size

  spec cost = cost_to_end(project, end, source)
  claim cost == impossible or 0 <= cost <= 25_010 * frame_of(project, end) - 25_000

  decreases (end, 0)

  boundaries_rise(project)
  ends_cheapest(project, end, source)
  prove every start in 0..end {
    total = cost_from(project, start, end, source)
    total >= impossible or 0 <= total <= 25_010 * frame_of(project, end) - 25_000
  } by {
    begin_is_in_range(project, start, source)
    prices.footage_is_in_range(
      project.footage(source),
      frame_of(project, start),
      frame_of(project, end),
    )
  }
}

proof fn first_shots_cost_no_less(project: Project, shots: [Shot], index: Int, end: Int) {
  require keeps_promises(project, shots), 0 <= index < shots.size
  require 0 <= end < project.boundaries.size, project.boundaries[end] == shots[index].span.end
  claim cost_to_end(project, end, shots[index].source) <= price_of_first(project, shots, index + 1)
  decreases index

  boundaries_rise(project)
  shot = shots[index]
  prove index == 0 or project.boundaries.has(shots[index - 1].span.end)
  start = project.boundaries.find_where(frame => frame == shot.span.start) else 0
  prove may_run(project, shot.source, start, end)
  ends_cheapest(project, end, shot.source)
  if index > 0 {
    first_shots_cost_no_less(project, shots, index - 1, start)
    begins_cheapest(project, start, shot.source)
  }
}

pub spec fn is_unbeaten(project: Project, cost: Int) -> Bool {
  every shots: List<Shot> {
    if keeps_promises(project, shots) { cost <= edit_price(project, shots) }
  }
}

pub proof fn no_edit_is_cheaper(project: Project, cost: Int) {
  require is_plain_cost(project, cost)
  claim is_unbeaten(project, cost)

  prove every shots: List<Shot> {
    if keeps_promises(project, shots) { cost <= edit_price(project, shots) }
  } by {
    first_shots_cost_no_less(project, shots, shots.size - 1, project.boundaries.size - 1)
  }
}
