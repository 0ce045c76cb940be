// Finds the cheapest edit by dynamic programming, in one pass over the beats.
//
// A shot's footage costs the difference of two running totals, so of all the places where a take's
// shot may have started, only the cheapest has to be kept. That leaves a constant amount of work
// for each take at each beat, besides pricing the cuts.
//
// A maximum or a pace changes two things. The cheapest start can get too old, so each take's starts
// go through a window. And a take can't always play on, so a cut to itself has to be ruled out.
part proofs/search, proofs/capped_search

import masks
import cpu/simd512
import ./availability {
  Availability, all_let, has_edit, in_song_order, is_complete, is_in_song_order, says_what_is_let,
  uncapped_bounds,
}
import ./cuts { Handicap, absent, cheapest_cuts, is_lowest, total_of }
import ./good_starts { GoodStarts }
import ./marks { Cue }
import ./plain_search {
  begins_cheapest, cost_after, cost_from, cost_to_begin, cost_to_end, end_is_in_range,
  ends_cheapest, frame_of, impossible, is_cost_until, is_capped, is_plain_cost, is_unbeaten,
  may_run, no_edit_is_cheaper,
}
import ./player { Played, Player, block }
import ./pacing { Starts }
import ./prices { edit_price, price_until }
import ./pricing { cue_cut_cost, cut_cost, max_cut_cost }
import ./project { Frame, Penalties, Project, Shot, Span, boundaries_rise, max_frame }
import ./sweep {
  Base, Sweep, are_handicaps, base_from, entry_is_cheapest, far_off, give_costs, gives_cost,
  is_open, no_shot,
}
import ./trail { DistantCuts }
import ./validity
import ./window { Offer, Window, is_cheapest }
import ./window_starts { WindowStarts }

pub data Edit { shots: List<Shot>, cost: Int }

// Returns none if no edit keeps the project's rules. The cost is proved. The shots are found by
// following the trail back, which isn't, so they're checked.
pub fn cheapest_edit(project: Project) -> Edit? {
  claim if result is some(found) { validity.keeps_promises(project, found.shots) }
  claim if result is some(found) { found.cost == edit_price(project, found.shots) }
  claim if result is some(found) { is_plain_cost(project, found.cost) }
  claim if result is some(found) { is_unbeaten(project, found.cost) }
  claim result is not none
    or every shots: List<Shot> { not validity.keeps_promises(project, shots) }

  order = in_song_order(project.rules)
  if not has_edit(project, order) { return none }
  var search = Search.new(Sweep(project, order))
  found = search.run()
  proof no_edit_is_cheaper(project, found.cost)
  if not validity.is_valid(project, found.shots) { panic("the search broke a rule") }
  if found.cost != pricing.total_cost(project, found.shots) {
    panic("the search mispriced its edit")
  }

  found
}

// The shots that may start at one boundary. They wait until they would be long enough.
data Opening { boundary: Size, bases: List<Base> }

// A take whose minimum is longer than the shortest, so that its shots wait in a line of their own.
data Straggler { source: Size, waiting: Deque<(Size, Base)> = Deque() }

type Search {
  sweep: Sweep,
  shortest: Frame,
  waiting: Deque<Opening> = Deque(),
  spare: List<List<Base>> = [],
  stragglers: List<Straggler>,
  good_starts: GoodStarts,
  windows: List<Window>,  // in a capped project, each take has one in place of those lines
  window_starts: WindowStarts,
  distant_cuts: DistantCuts = Map(),

  bases: List<Base>,  // of each take's cheapest shot that's long enough

  opened: ProofOnly<Int> = proof_only(0),  // how many boundaries have had an opening
}

fn Search.new(take sweep: Sweep) -> Search {
  proved require sweep.is_at_start()
  claim identical(result.sweep, old sweep), result.is_ready(0)

  (project, availability, size) = (sweep.project, sweep.availability, sweep.size())
  minimums = availability.minimums[..project.takes.size]
  shortest = minimums.min() else panic("there is a take")
  var stragglers = List<Straggler>()
  for source, minimum in minimums {
    invariant are_stragglers(stragglers, source, availability.minimums, shortest)
    invariant every straggler in stragglers { straggler.waiting.items().size == 0 }

    if minimum > shortest { stragglers.push(Straggler { source }) }
  }

  window_count = if availability.is_capped { project.takes.size } else { 0 }
  Search {
    shortest,
    stragglers,
    good_starts: GoodStarts(project.boundaries.size, size),
    windows: List.filled_by(window_count, _ => Window()),
    window_starts: WindowStarts(project.boundaries.size, window_count),
    bases: List.filled(size, Base(no_shot)),
    sweep,
  }
}

fn Search.run(edit self) -> Edit {
  proved require @is_ready(0), @sweep.is_at_start()
  claim is_plain_cost(old @sweep.project, result.cost)

  spec project = @sweep.project
  if @sweep.availability.is_capped { @open_windows(0, 0) } else { @open(0, 0) }
  last = @sweep.project.interval_count()
  for boundary in 1..last {
    // Each take's base is up to date, and each earlier boundary that an edit gets to was opened.
    invariant @is_ready(boundary)

    leader = @move_to(boundary) else {
      proof skips_closed(self, boundary)
      continue
    }

    // This also prices a cut from a take to itself. Unless the project is capped, that's never
    // cheaper than playing on, and ties go to the earlier start, so no edit has one.
    @sweep.price_cuts()
    if @sweep.availability.is_capped {
      @open_windows(boundary, leader)
    } else {
      prove every source in 0..project.takes.size {
        leader + @sweep.entries[source] == cost_to_begin(project, boundary, source)
      } by {
        entry_is_cheapest(@sweep, boundary, leader, source)
      }

      @open(boundary, leader)
    }

    @sweep.leave_trail(boundary, leader)
  }

  cost = @move_to(last) else panic("the search missed an edit")
  last_source = @sweep.leading_take()
  shots = @sweep.trail.trace_back(
    last_source,
    cost,
    (source, end) => @start_of_shot(source, end),
    @distant_cuts,
  )
  Edit { shots, cost }
}

// Moves on to a boundary, and sets the handicaps of the shots that may end there. Returns the cost
// of the cheapest edit that does, if there is one.
fn Search.move_to(edit self, boundary: Size) -> Int? {
  proved require @is_ready(boundary), 0 < boundary < @sweep.project.boundaries.size
  proved require @sweep.player.frame == frame_of(@sweep.project, boundary - 1)
  claim identical(@sweep.project, old @sweep.project), @is_ready(boundary)
  claim @sweep.player.frame == frame_of(@sweep.project, boundary)
  claim give_costs(@sweep.project, boundary, @bases, @sweep.player.played)
  claim (result is not none) == is_open(@sweep.project, boundary)
  claim if result is some(leader) {
    are_handicaps(@sweep.project, boundary, leader, @sweep.handicaps)
  }

  (previous, frame) = (@sweep.player.frame, @sweep.project.boundaries[boundary])
  @sweep.advance(frame)
  if @sweep.availability.is_capped {
    @slide_windows(boundary, frame)
  } else {
    @admit_openings(frame, proof_only(previous))
    @admit_stragglers(frame, proof_only(previous))
  }

  spec admitted = self
  leader = @sweep.end_shots(boundary, edit @bases)
  prove if not @sweep.availability.is_capped { @is_settled() } by {
    dropping_settles(admitted, boundary, @bases)
  }

  prove if not @sweep.availability.is_capped {
    give_costs(@sweep.project, boundary, @bases, @sweep.player.played)
  } by {
    prove every source in 0..@sweep.project.takes.size {
      gives_cost(
        @bases[source],
        @sweep.player.played[source],
        cost_to_end(@sweep.project, boundary, source),
      )
    } by {
      base_gives_cost(self, boundary, source)
    }
  }

  leader
}

// Takes in the shots that have become long enough.
fn Search.admit_openings(edit self, frame: Frame, previous: ProofOnly<Int>) {
  proved require @is_in_order(previous), frame == @sweep.player.frame
  claim @is_in_order(previous), @is_line_short()

  while @waiting.first() is some(first)
      and frame - @sweep.project.boundaries[first.boundary] >= @shortest {
    spec earlier = self
    Opening { boundary: start, bases } = @waiting.pop_front() else panic("there is an opening")
    usable_from = @sweep.availability.usable_from
    admit(
      bases,
      @sweep.project.boundaries[start],
      usable_from,
      edit @bases,
      edit @good_starts.row(start),
    )
    proof opening_is_admitted(
      earlier,
      previous,
      Opening { boundary: start, bases },
      @waiting.items(),
      @bases,
    )
    @spare.push(bases)
  }
}

// Keeps the shots from `start` that are usable, and cheaper than their takes' earlier ones.
simd fn admit(
  opening: [Base],
  start: Frame,
  usable_from: [Frame],
  edit bases: [Base],
  edit good_starts: [u16],
) {
  proved require bases.size == 16 * good_starts.size
  claim opening.size >= bases.size,
    every source, base in bases {
      base == lowered((old bases)[source], opening[source], start, usable_from[source])
    }

  simd512.enable()
  size = 16 * good_starts.size
  (offered, firsts) = (opening[..size], usable_from[..size])
  edit kept = bases[..size]
  for at, edit good in good_starts {
    invariant every source in 0..size {
      kept[source]
        == if source < 16 * at {
          lowered((old bases)[source], offered[source], start, firsts[source])
        } else {
          (old bases)[source]
        }
    }

    var usable = [Base(0); 16]
    for k in 0..16 {
      usable[k] = if start < firsts[16 * at + k] { no_shot } else { offered[16 * at + k] }
    }

    good |= masks.bitmask_x16(k => usable[k] < kept[16 * at + k])
    for k in 0..16 { kept[16 * at + k] = min(usable[k], kept[16 * at + k]) }
  }
}

fn Search.admit_stragglers(edit self, frame: Frame, previous: ProofOnly<Int>) {
  proved require @is_in_order(previous), frame == @sweep.player.frame
  claim @is_in_order(previous), @are_own_lines_short()

  for at in 0..@stragglers.size {
    invariant @is_in_order(previous)
    invariant every done in 0..at {
      is_own_line_short(@sweep.project, @sweep.availability, @opened, @stragglers[done])
    }

    spec earlier = self
    source = @stragglers[at].source
    admit_straggler(
      @sweep.project,
      @sweep.availability,
      frame,
      edit @stragglers[at],
      edit @bases[source],
      edit @good_starts,
      @opened,
      previous,
    )
    proof straggler_is_admitted(earlier, previous, at, @stragglers, @bases)
  }
}

inline fn admit_straggler(
  project: Project,
  availability: Availability,
  frame: Frame,
  edit straggler: Straggler,
  edit kept: Base,
  edit good_starts: GoodStarts,
  opened: ProofOnly<Int>,
  previous: ProofOnly<Int>,
) {
  proved require frame == availability.now,
    is_own_line(project, availability, opened, previous, straggler, kept)
  claim is_own_line(project, availability, opened, previous, straggler, kept)
  claim is_own_line_short(project, availability, opened, straggler)
  claim straggler.source == old straggler.source, good_starts.size == old good_starts.size

  source = straggler.source
  while straggler.waiting.first() is some((boundary, base)) {
    start = project.boundaries[boundary]
    if frame - start < availability.minimums[source] { break }
    if availability.usable_from[source] <= start and base < kept {
      kept = base
      good_starts.add(source, boundary)
    }

    straggler.waiting.pop_front()
  }
}

// Finds each take's cheapest shot among those that may end here.
fn Search.slide_windows(edit self, boundary: Size, frame: Frame) {
  proved require @has_windows(boundary), 0 < boundary < @sweep.project.boundaries.size
  proved require frame == @sweep.player.frame, frame == frame_of(@sweep.project, boundary)
  claim @has_windows(boundary), give_costs(@sweep.project, boundary, @bases, @sweep.player.played)
  claim every source, base in @bases {
    base == no_shot
      or @sweep.availability.usable_from[source] <= frame_of(@sweep.project, boundary - 1)
  }

  for source in 0..@windows.size {
    invariant every done in 0..source {
      gives_cost(
        @bases[done],
        @sweep.player.played[done],
        cost_to_end(@sweep.project, boundary, done),
      )
        and (@bases[done] == no_shot
          or @sweep.availability.usable_from[done] <= frame_of(@sweep.project, boundary - 1))
    }

    starts = @sweep.availability.starts_for(source, frame)
    cheapest = @windows[source].slide_to(starts)
    proof cheapest_gives_cost(
      @sweep.project,
      @sweep.availability,
      boundary,
      source,
      @windows[source].given,
      starts,
      cheapest,
    )
    @bases[source] = cheapest?.base else no_shot
    if cheapest is some(offer) { @window_starts.set(source, boundary, offer.boundary) }
  }
}

// Starts a shot of each take, after its cheapest cut.
fn Search.open(edit self, boundary: Size, leader: Int) {
  proved require @is_settled(),
    boundary < @sweep.project.boundaries.size,
    is_open(@sweep.project, boundary)
  proved require @sweep.player.frame == frame_of(@sweep.project, boundary),
    has_opened(@sweep.project, @opened, boundary)
  proved require every source in 0..@sweep.project.takes.size {
    leader + @sweep.entries[source] == cost_to_begin(@sweep.project, boundary, source)
  }

  claim @is_settled(), has_opened(@sweep.project, @opened, boundary + 1)

  proof opens_next(@sweep.project, @opened, boundary)
  var bases = @spare.pop() else List.filled(@bases.size, Base(no_shot))
  price_starts(leader, @sweep.entries, @sweep.player.played, edit bases)
  bases[@sweep.project.takes.size..].fill(no_shot)
  prove every source in 0..@sweep.project.takes.size {
    bases[source] == base_from(@sweep.project, boundary, source)
  }

  set_aside(boundary, edit bases, edit @stragglers)
  @waiting.push_back(Opening { boundary, bases })
  @opened = proof_only(@opened + 1)
  prove every at, straggler in @stragglers {
    is_own_line(
      @sweep.project,
      @sweep.availability,
      @opened,
      max_frame,
      straggler,
      @bases[straggler.source],
    )
  } by {
    shot_joins_own_line(old self, at, straggler)
  }
}

// Moves each straggler's shot from an opening to its own line.
inline fn set_aside(boundary: Size, edit bases: [Base], edit stragglers: [Straggler]) {
  proved require are_in_order(stragglers)
  claim every at, straggler in stragglers {
    given = (old stragglers)[at]
    straggler.source == given.source
      and given.source < bases.size
      and straggler.waiting.items()
        == given.waiting.items() + [(boundary, (old bases)[given.source])]
  }

  claim every source, base in bases {
    base
      == if any straggler in old stragglers { straggler.source == source } {
        no_shot
      } else {
        (old bases)[source]
      }
  }

  for at in 0..stragglers.size {
    invariant every source, base in bases {
      base
        == if any done in 0..at { (old stragglers)[done].source == source } {
          no_shot
        } else {
          (old bases)[source]
        }
    }

    edit straggler = stragglers[at]
    straggler.waiting.push_back((boundary, replace(edit bases[straggler.source], no_shot)))
  }
}

simd fn price_starts(leader: Int, entries: [u16], played: [Played], edit bases: [Base]) {
  require 0 <= leader <= no_shot / 2, entries.size == bases.size, played.size == bases.size
  claim every source, base in bases { base == leader + entries[source] - played[source] }

  simd512.enable()
  for source in 0..bases.size { bases[source] = leader + entries[source] - played[source] }
}

// Starts a shot of each take, after its cheapest cut from another.
fn Search.open_windows(edit self, boundary: Size, leader: Int) {
  proved require @has_windows(boundary), boundary < @sweep.project.boundaries.size
  proved require @sweep.player.frame == frame_of(@sweep.project, boundary)
  proved require if boundary == 0 {
    leader == 0 and every entry in @sweep.entries { entry == 0 }
  } else {
    @is_priced(boundary, leader, 0)
  }

  claim @has_windows(boundary + 1)

  for source in 0..@windows.size {
    invariant if boundary == 0 {
      every entry in @sweep.entries { entry == 0 }
    } else {
      @is_priced(boundary, leader, source)
    }

    invariant every each, window in @windows {
      is_window(
        @sweep.project,
        @sweep.availability,
        if each < source { boundary + 1 } else { boundary },
        each,
        window,
      )
    }

    prove @sweep.player.shows(source)
    cost = if boundary > 0 and @may_be_repeat(source) {
      @enter_from_another(boundary, leader, source) else {
        proof offers_stay(@sweep.project, boundary, source, @windows[source].given)
        continue
      }
    } else {
      prove if boundary > 0 {
        leader + @sweep.entries[source] == cost_to_begin(@sweep.project, boundary, source)
      } by {
        entry_is_cheapest(@sweep, boundary, leader, source)
      }

      leader + @sweep.entries[source]
    }

    base = cost - @sweep.player.played[source]
    proof offer_joins(@sweep.project, source, @windows[source].given, Offer {
      boundary,
      start: @sweep.player.frame,
      base,
    })

    @windows[source].add(Offer { boundary, start: @sweep.player.frame, base })
  }
}

// Says whether a take's entry is just what a cut from itself comes to.
inline fn Search.may_be_repeat(self, source: Size) -> Bool {
  cut = cue_cut_cost(
    @sweep.player.before[source],
    @sweep.player.after[source],
    @sweep.project.penalties,
  )
  @sweep.entries[source] == Int(@sweep.handicaps[source]) + cut
}

// Works a take's entry out again without it, and returns the cost to begin its shot, if there's any
// other take to cut from. That one may be too far behind for its handicap to say how far.
fn Search.enter_from_another(edit self, boundary: Size, leader: Int, source: Size) -> Int? {
  proved require @is_set_up(), @sweep.availability.is_capped, source < @sweep.project.takes.size
  proved require 0 < boundary < @sweep.project.boundaries.size,
    @sweep.player.frame == frame_of(@sweep.project, boundary)
  proved require give_costs(@sweep.project, boundary, @bases, @sweep.player.played)
  claim (result else impossible) == cost_to_begin(@sweep.project, boundary, source),
    result != impossible
  claim @is_set_up(),
    every each, entry in @sweep.entries { each == source or entry == (old @sweep.entries)[each] }

  (played, outgoing, incoming) =
    (@sweep.player.played[..], @sweep.player.before[..], @sweep.player.after[source])
  penalties = @sweep.project.penalties
  cost = cheapest_change(@bases, played, outgoing, source, incoming, penalties)
  proof change_is_cheapest(self, boundary, source, cost)
  if cost > no_shot / 2 { return none }
  if cost - leader >= max_cut_cost {
    for other, base in @bases {
      total = base + played[other] + cue_cut_cost(outgoing[other], incoming, penalties)
      if other != source and total == cost {
        @distant_cuts[(boundary, source)] = other
        break
      }
    }
  }

  @sweep.set_entry(source, u16(min(cost - leader, max_cut_cost)))
  cost
}

// Returns the lowest cost of an edit and a cut from it into `incoming`, among the other takes.
simd fn cheapest_change(
  bases: [Base],
  played: [Played],
  outgoing: [Cue],
  source: Size,
  incoming: Cue,
  penalties: Penalties,
) -> Int {
  require played.size == bases.size, outgoing.size == bases.size
  claim is_lowest_change(result, bases, played, outgoing, source, incoming, penalties, bases.size)

  simd512.enable()
  var lowest = no_shot
  for other, base in bases {
    cost = base + played[other] + cue_cut_cost(outgoing[other], incoming, penalties)
    lowest = min(lowest, if other == source { no_shot } else { cost })
  }

  lowest
}

// Returns the boundary where a take's cheapest shot starts, among those that end at boundary `end`.
fn Search.start_of_shot(self, source: Size, end: Size) -> Size {
  if @sweep.availability.is_capped { return @window_starts.get(source, end) }
  latest = @sweep.project.boundaries[end] - @sweep.availability.minimums[source]
  @good_starts.best(source, @sweep.project.boundaries.partition_point(frame => frame <= latest) - 1)
}
