// The search for a project with a maximum or a pace. sweep.stet has the outline.
//
// A take's cheapest start can get too old, so each take's starts go through a window. And a take
// can't always play on, so a cut to itself has to be ruled out.
part proofs/capped_search

import cpu/simd512
import ./availability { Availability, all_let, is_complete, says_what_is_let }
import ./cuts { total_of }
import ./marks { Cue }
import ./pacing { Starts }
import ./plain_search {
  begins_cheapest, cost_after, cost_from, cost_to_begin, cost_to_end, ends_cheapest, frame_of,
  impossible, is_capped, is_plain_cost, may_run,
}
import ./player { Played }
import ./prices { price_until }
import ./pricing { cue_cut_cost, max_cut_cost }
import ./project { Edit, Frame, Penalties, Project, boundaries_rise }
import ./sweep {
  Base, Sweep, are_handicaps, base_from, entry_is_cheapest, far_off, give_costs, gives_cost,
  is_open, no_shot,
}
import ./trail { DistantCuts }
import ./window { Offer, Window, is_cheapest }
import ./window_starts { WindowStarts }

// Returns the cheapest edit. There has to be one.
pub fn run(take sweep: Sweep) -> Edit {
  spec project = old sweep.project
  proved require sweep.is_at_start(), is_capped(project)
  claim is_plain_cost(project, result.cost)

  last = sweep.project.interval_count()
  var search = Search.new(sweep)
  search.start_shots(0, 0)
  for boundary in 1..last {
    // Each shot that may start before this boundary has been offered to its take's window.
    invariant search.has_windows(boundary)

    leader = search.move_to(boundary) else {
      proof skips_closed(search, boundary)
      continue
    }

    search.sweep.price_cuts()
    search.start_shots(boundary, leader)
    search.sweep.leave_trail(boundary, leader)
  }

  cost = search.move_to(last) else panic("the search missed an edit")
  shots = search.sweep.trail.trace_back(
    search.sweep.leading_take(),
    cost,
    (source, end) => search.starts.get(source, end),
    search.distant_cuts,
  )
  Edit { shots, cost }
}

type Search {
  sweep: Sweep,
  bases: List<Base>,  // of each take's cheapest shot in its window
  windows: List<Window>,
  starts: WindowStarts,
  distant_cuts: DistantCuts = Map(),
}

fn Search.new(take sweep: Sweep) -> Search {
  proved require sweep.is_at_start(), is_capped(sweep.project)
  claim identical(result.sweep, old sweep), result.has_windows(0)

  take_count = sweep.project.takes.size
  Search {
    bases: List.filled(sweep.size(), Base(no_shot)),
    windows: List.filled_by(take_count, _ => Window()),
    starts: WindowStarts(sweep.project.boundaries.size, take_count),
    sweep,
  }
}

// Moves on to a boundary, and ends the shots that may end there. Returns the leader, if any do.
fn Search.move_to(edit self, boundary: Size) -> Int? {
  spec project = old @sweep.project
  proved require @has_windows(boundary),
    @sweep.is_at(boundary - 1),
    boundary < project.boundaries.size
  claim identical(@sweep.project, project), @has_windows(boundary), @sweep.is_at(boundary)
  claim give_costs(project, boundary, @bases, @sweep.player.played)
  claim (result is not none) == is_open(project, boundary)
  claim if result is some(leader) { are_handicaps(project, boundary, leader, @sweep.handicaps) }

  frame = @sweep.project.boundaries[boundary]
  @sweep.advance(frame)
  @slide_windows(boundary, frame)
  @sweep.end_shots(boundary, edit @bases)
}

// Finds each take's cheapest shot among those that may end here.
fn Search.slide_windows(edit self, boundary: Size, frame: Frame) {
  spec project = old @sweep.project
  spec availability = old @sweep.availability
  spec played = old @sweep.player.played
  spec previous = frame_of(project, boundary - 1)
  proved require @has_windows(boundary),
    boundary > 0,
    @sweep.is_at(boundary),
    frame == @sweep.player.frame
  claim @has_windows(boundary), give_costs(project, boundary, @bases, played)
  claim every source, base in @bases {
    base == no_shot or availability.usable_from[source] <= previous
  }

  for source in 0..@windows.size {
    invariant every done in 0..source {
      gives_cost(@bases[done], played[done], cost_to_end(project, boundary, done))
        and (@bases[done] == no_shot or availability.usable_from[done] <= previous)
    }

    allowed = @sweep.availability.starts_for(source, frame)
    cheapest = @windows[source].slide_to(allowed)
    spec offers = @windows[source].given
    proof cheapest_gives_cost(project, availability, boundary, source, offers, allowed, cheapest)
    @bases[source] = cheapest?.base else no_shot
    if cheapest is some(offer) { @starts.set(source, boundary, offer.boundary) }
  }
}

// Starts a shot of each take, after its cheapest cut from another.
fn Search.start_shots(edit self, boundary: Size, leader: Int) {
  spec project = old @sweep.project
  spec availability = old @sweep.availability
  proved require @has_windows(boundary), @sweep.is_at(boundary)
  proved require if boundary == 0 {
    leader == 0 and @sweep.is_at_start()
  } else {
    @is_priced(boundary, leader, 0)
  }

  claim @has_windows(boundary + 1)

  for source in 0..@windows.size {
    invariant if boundary == 0 {
      @sweep.is_at_start()
    } else {
      @is_priced(boundary, leader, source)
    }

    invariant every each, window in @windows {
      end = if each < source { boundary + 1 } else { boundary }
      is_window(project, availability, end, each, window)
    }

    prove @sweep.player.shows(source)
    cost = if boundary > 0 and may_be_repeat(@sweep, source) {
      @enter_from_another(boundary, leader, source) else {
        proof offers_stay(project, boundary, source, @windows[source].given)
        continue
      }
    } else {
      prove if boundary > 0 {
        leader + @sweep.entries[source] == cost_to_begin(project, boundary, source)
      } by {
        entry_is_cheapest(@sweep, boundary, leader, source)
      }

      leader + @sweep.entries[source]
    }

    base = cost - @sweep.player.played[source]
    offer = Offer { boundary, start: @sweep.player.frame, base }
    proof offer_joins(project, source, @windows[source].given, offer)
    @windows[source].add(offer)
  }
}

// Says whether a take's entry is just what a cut from itself comes to.
inline fn may_be_repeat(sweep: Sweep, source: Size) -> Bool {
  player = sweep.player
  cut = cue_cut_cost(player.before[source], player.after[source], sweep.project.penalties)
  sweep.entries[source] == Int(sweep.handicaps[source]) + cut
}

// Works a take's entry out again without it, and returns the cost to begin its shot, if there's any
// other take to cut from. That one may be too far behind for its handicap to say how far.
fn Search.enter_from_another(edit self, boundary: Size, leader: Int, source: Size) -> Int? {
  spec project = old @sweep.project
  proved require @is_set_up(), source < project.takes.size, boundary > 0, @sweep.is_at(boundary)
  proved require give_costs(project, boundary, @bases, @sweep.player.played)
  claim (result else impossible) == cost_to_begin(project, boundary, source), result != impossible
  claim @is_set_up()
  claim every each, entry in @sweep.entries {
    each == source or entry == (old @sweep.entries)[each]
  }

  player = @sweep.player
  (played, outgoing, incoming) = (player.played[..], player.before[..], player.after[source])
  penalties = @sweep.project.penalties
  cost = cheapest_change(@bases, played, outgoing, source, incoming, penalties)
  proof change_is_cheapest(self, boundary, source, cost)
  if cost > no_shot / 2 { return none }
  if cost - leader >= max_cut_cost {
    for other, base in @bases {
      total = base + played[other] + cue_cut_cost(outgoing[other], incoming, penalties)
      if other != source and total == cost {
        @distant_cuts[(boundary, source)] = other
        break
      }
    }
  }

  @sweep.set_entry(source, u16(min(cost - leader, max_cut_cost)))
  cost
}

// Returns the lowest cost of an edit and a cut from it into `incoming`, among the other takes.
simd fn cheapest_change(
  bases: [Base],
  played: [Played],
  outgoing: [Cue],
  source: Size,
  incoming: Cue,
  penalties: Penalties,
) -> Int {
  require played.size == bases.size, outgoing.size == bases.size
  claim is_lowest_change(result, bases, played, outgoing, source, incoming, penalties, bases.size)

  simd512.enable()
  var lowest = no_shot
  for other, base in bases {
    cost = base + played[other] + cue_cut_cost(outgoing[other], incoming, penalties)
    lowest = min(lowest, if other == source { no_shot } else { cost })
  }

  lowest
}
