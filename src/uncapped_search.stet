// The search for a project with no maximum and no pace. sweep.stet has the outline.
//
// A shot can't be too long, so of all the places where a take's shot may have started, only the
// cheapest has to be kept. That leaves a constant amount of work for each take at each beat,
// besides pricing the cuts. A new shot waits in a line until it's long enough to be compared.
part proofs/uncapped_search

import masks
import cpu/simd512
import ./availability { Availability, is_complete, says_what_is_let, uncapped_bounds }
import ./good_starts { GoodStarts }
import ./plain_search {
  begins_cheapest, cost_after, cost_from, cost_to_begin, cost_to_end, end_is_in_range,
  ends_cheapest, frame_of, impossible, is_capped, is_plain_cost, may_run,
}
import ./player { Played }
import ./prices { price_until }
import ./project { Edit, Frame, Project, boundaries_rise, max_frame }
import ./sweep {
  Base, Sweep, are_handicaps, base_from, entry_is_cheapest, far_off, give_costs, gives_cost,
  is_open, no_shot,
}

// Returns the cheapest edit. There has to be one.
pub fn run(take sweep: Sweep) -> Edit {
  spec project = old sweep.project
  proved require sweep.is_at_start(), not is_capped(project)
  claim is_plain_cost(project, result.cost)

  last = sweep.project.interval_count()
  var search = Search.new(sweep)
  search.start_shots(0, 0)
  for boundary in 1..last {
    // Each take's base is up to date, and each earlier boundary that an edit gets to was opened.
    invariant search.is_ready(boundary)

    leader = search.move_to(boundary) else continue

    // A cut from a take to itself is never cheaper than playing on, and ties go to the earlier
    // start, so no edit has one.
    search.sweep.price_cuts()
    prove every source in 0..project.takes.size {
      leader + search.sweep.entries[source] == cost_to_begin(project, boundary, source)
    } by {
      entry_is_cheapest(search.sweep, boundary, leader, source)
    }

    search.start_shots(boundary, leader)
    search.sweep.leave_trail(boundary, leader)
  }

  cost = search.move_to(last) else panic("the search missed an edit")
  shots = search.sweep.trail.trace_back(
    search.sweep.leading_take(),
    cost,
    (source, end) => search.start_of_shot(source, end),
  )
  Edit { shots, cost }
}

// The shots that may start at one boundary. They wait until they would be long enough.
data Opening { boundary: Size, bases: List<Base> }

// A take whose minimum is longer than the shortest, so that its shots wait in a line of their own.
data Straggler { source: Size, waiting: Deque<(Size, Base)> = Deque() }

type Search {
  sweep: Sweep,
  bases: List<Base>,  // of each take's cheapest shot that's long enough
  shortest: Frame,    // of the takes' minimums
  waiting: Deque<Opening> = Deque(),
  spare: List<List<Base>> = [],  // the lists of past openings, to be used again
  stragglers: List<Straggler>,
  good_starts: GoodStarts,
  opened: ProofOnly<Int> = proof_only(0),  // how many boundaries have had an opening
}

fn Search.new(take sweep: Sweep) -> Search {
  proved require sweep.is_at_start(), not is_capped(sweep.project)
  claim identical(result.sweep, old sweep), result.is_ready(0)

  minimums = sweep.availability.minimums[..sweep.project.takes.size]
  shortest = minimums.min() else panic("there is a take")
  var stragglers = List<Straggler>()
  for source, minimum in minimums {
    invariant are_stragglers(stragglers, source, sweep.availability.minimums, shortest)
    invariant every straggler in stragglers { straggler.waiting.items().size == 0 }

    if minimum > shortest { stragglers.push(Straggler { source }) }
  }

  Search {
    bases: List.filled(sweep.size(), Base(no_shot)),
    shortest,
    stragglers,
    good_starts: GoodStarts(sweep.project.boundaries.size, sweep.size()),
    sweep,
  }
}

// Moves on to a boundary, and ends the shots that may end there. Returns the leader, if any do.
fn Search.move_to(edit self, boundary: Size) -> Int? {
  spec project = old @sweep.project
  proved require @is_ready(boundary), @sweep.is_at(boundary - 1), boundary < project.boundaries.size
  claim identical(@sweep.project, project), @is_ready(boundary), @sweep.is_at(boundary)
  claim give_costs(project, boundary, @bases, @sweep.player.played)
  claim (result is not none) == is_open(project, boundary)
  claim if result is some(leader) { are_handicaps(project, boundary, leader, @sweep.handicaps) }

  (previous, frame) = (@sweep.player.frame, @sweep.project.boundaries[boundary])
  @sweep.advance(frame)
  @admit_openings(frame, proof_only(previous))
  @admit_stragglers(frame, proof_only(previous))

  spec admitted = self
  leader = @sweep.end_shots(boundary, edit @bases)
  proof dropping_settles(admitted, boundary, @bases)
  prove every source in 0..project.takes.size {
    gives_cost(@bases[source], @sweep.player.played[source], cost_to_end(project, boundary, source))
  } by {
    base_gives_cost(self, boundary, source)
  }

  leader
}

// Takes in the shots that have become long enough.
fn Search.admit_openings(edit self, frame: Frame, previous: ProofOnly<Int>) {
  proved require @is_in_order(previous), frame == @sweep.player.frame
  claim @is_in_order(previous), @is_line_short()

  while @waiting.first() is some(first)
      and frame - @sweep.project.boundaries[first.boundary] >= @shortest {
    spec earlier = self
    Opening { boundary: start, bases } = @waiting.pop_front() else panic("there is an opening")
    (start_frame, usable_from) =
      (@sweep.project.boundaries[start], @sweep.availability.usable_from[..])
    admit(bases, start_frame, usable_from, edit @bases, edit @good_starts.row(start))
    proof opening_is_admitted(
      earlier,
      previous,
      Opening { boundary: start, bases },
      @waiting.items(),
      @bases,
    )
    @spare.push(bases)
  }
}

// Keeps the shots from `start` that are usable, and cheaper than their takes' earlier ones.
simd fn admit(
  opening: [Base],
  start: Frame,
  usable_from: [Frame],
  edit bases: [Base],
  edit good_starts: [u16],
) {
  proved require bases.size == 16 * good_starts.size
  claim opening.size >= bases.size,
    every source, base in bases {
      base == lowered((old bases)[source], opening[source], start, usable_from[source])
    }

  simd512.enable()
  size = 16 * good_starts.size
  (offered, firsts) = (opening[..size], usable_from[..size])
  edit kept = bases[..size]
  for at, edit good in good_starts {
    invariant every source in 0..size {
      kept[source]
        == if source < 16 * at {
          lowered((old bases)[source], offered[source], start, firsts[source])
        } else {
          (old bases)[source]
        }
    }

    var usable = [Base(0); 16]
    for k in 0..16 {
      usable[k] = if start < firsts[16 * at + k] { no_shot } else { offered[16 * at + k] }
    }

    good |= masks.bitmask_x16(k => usable[k] < kept[16 * at + k])
    for k in 0..16 { kept[16 * at + k] = min(usable[k], kept[16 * at + k]) }
  }
}

// Does the same for the shots in the stragglers' own lines.
fn Search.admit_stragglers(edit self, frame: Frame, previous: ProofOnly<Int>) {
  proved require @is_in_order(previous), frame == @sweep.player.frame
  claim @is_in_order(previous), @are_own_lines_short()

  for at in 0..@stragglers.size {
    // Every line stays in order, and those that are done hold no shot that's long enough.
    invariant @is_in_order(previous)
    invariant every done in 0..at {
      is_own_line_short(@sweep.project, @sweep.availability, @opened, @stragglers[done])
    }

    spec earlier = self
    source = @stragglers[at].source
    admit_straggler(
      @sweep.project,
      @sweep.availability,
      frame,
      edit @stragglers[at],
      edit @bases[source],
      edit @good_starts,
      @opened,
      previous,
    )
    proof straggler_is_admitted(earlier, previous, at, @stragglers, @bases)
  }
}

inline fn admit_straggler(
  project: Project,
  availability: Availability,
  frame: Frame,
  edit straggler: Straggler,
  edit kept: Base,
  edit good_starts: GoodStarts,
  opened: ProofOnly<Int>,
  previous: ProofOnly<Int>,
) {
  proved require frame == availability.now,
    is_own_line(project, availability, opened, previous, straggler, kept)
  claim is_own_line(project, availability, opened, previous, straggler, kept)
  claim is_own_line_short(project, availability, opened, straggler)
  claim straggler.source == old straggler.source, good_starts.size == old good_starts.size

  source = straggler.source
  while straggler.waiting.first() is some((boundary, base)) {
    start = project.boundaries[boundary]
    if frame - start < availability.minimums[source] { break }
    if availability.usable_from[source] <= start and base < kept {
      kept = base
      good_starts.add(source, boundary)
    }

    straggler.waiting.pop_front()
  }
}

// Starts a shot of each take, after its cheapest cut.
fn Search.start_shots(edit self, boundary: Size, leader: Int) {
  spec project = old @sweep.project
  spec availability = old @sweep.availability
  proved require @is_ready(boundary), @sweep.is_at(boundary), is_open(project, boundary)
  proved require every source in 0..project.takes.size {
    leader + @sweep.entries[source] == cost_to_begin(project, boundary, source)
  }

  claim @is_ready(boundary + 1)

  proof opens_next(project, @opened, boundary)
  var bases = @spare.pop() else List.filled(@bases.size, Base(no_shot))
  price_starts(leader, @sweep.entries, @sweep.player.played, edit bases)
  bases[@sweep.project.takes.size..].fill(no_shot)
  prove every source in 0..project.takes.size {
    bases[source] == base_from(project, boundary, source)
  }

  set_aside(boundary, edit bases, edit @stragglers)
  @waiting.push_back(Opening { boundary, bases })
  @opened = proof_only(@opened + 1)
  prove every at, straggler in @stragglers {
    is_own_line(project, availability, @opened, max_frame, straggler, @bases[straggler.source])
  } by {
    shot_joins_own_line(old self, at, straggler)
  }
}

// Moves each straggler's shot from an opening to its own line.
inline fn set_aside(boundary: Size, edit bases: [Base], edit stragglers: [Straggler]) {
  proved require are_in_order(stragglers)
  claim every at, straggler in stragglers {
    given = (old stragglers)[at]
    straggler.source == given.source
      and given.source < bases.size
      and straggler.waiting.items()
        == given.waiting.items() + [(boundary, (old bases)[given.source])]
  }

  claim every source, base in bases {
    base
      == if any straggler in old stragglers { straggler.source == source } {
        no_shot
      } else {
        (old bases)[source]
      }
  }

  for at in 0..stragglers.size {
    invariant every source, base in bases {
      base
        == if any done in 0..at { (old stragglers)[done].source == source } {
          no_shot
        } else {
          (old bases)[source]
        }
    }

    edit straggler = stragglers[at]
    straggler.waiting.push_back((boundary, replace(edit bases[straggler.source], no_shot)))
  }
}

simd fn price_starts(leader: Int, entries: [u16], played: [Played], edit bases: [Base]) {
  require 0 <= leader <= no_shot / 2, entries.size == bases.size, played.size == bases.size
  claim every source, base in bases { base == leader + entries[source] - played[source] }

  simd512.enable()
  for source in 0..bases.size { bases[source] = leader + entries[source] - played[source] }
}

// Returns the boundary where a take's cheapest shot starts, among those that end at boundary `end`.
fn Search.start_of_shot(self, source: Size, end: Size) -> Size {
  boundaries = @sweep.project.boundaries
  latest = boundaries[end] - @sweep.availability.minimums[source]
  @good_starts.best(source, boundaries.partition_point(frame => frame <= latest) - 1)
}
