// Why the capped search finds the plain search's cost.
//
// A take's window is offered just the shots that the plain search can begin, and slides to just the
// starts that the rules allow. So its cheapest offer is the plain search's cheapest shot.
part of capped_search

// Windows

spec fn is_offer(project: Project, source: Int, offer: Offer) -> Bool {
  offer.boundary < project.boundaries.size
    and offer.start == frame_of(project, offer.boundary)
    and offer.base == base_from(project, offer.boundary, source)
    and cost_to_begin(project, offer.boundary, source) != impossible
}

// They're the shots of this take that can begin before boundary `end`.
spec fn are_offers(project: Project, end: Int, source: Int, offers: [Offer]) -> Bool {
  opaque

  (every offer in offers { offer.boundary < end and is_offer(project, source, offer) })
    and every start in 0..end {
      cost_to_begin(project, start, source) == impossible
        or any offer in offers { offer.boundary == start }
    }
}

spec fn is_window(
  project: Project,
  availability: Availability,
  end: Int,
  source: Int,
  window: Window,
) -> Bool {
  are_offers(project, end, source, window.given)
    and window.starts.first <= availability.first_start(source)
    and window.starts.last <= availability.last_start(source)
}

spec fn Search.is_set_up(self) -> Bool {
  is_capped(@sweep.project) and @bases.size == @sweep.size()
}

spec fn Search.has_windows(self, end: Int) -> Bool {
  @is_set_up()
    and @windows.size == @sweep.project.takes.size
    and (every source, window in @windows {
      is_window(@sweep.project, @sweep.availability, end, source, window)
    })
    and every source in @sweep.project.takes.size..@bases.size { @bases[source] == no_shot }
}

proof fn offer_joins(project: Project, source: Int, offers: [Offer], offer: Offer) {
  require are_offers(project, offer.boundary, source, offers), is_offer(project, source, offer)
  claim are_offers(project, offer.boundary + 1, source, offers + [offer])
  claim every earlier in offers { earlier.start < offer.start }
}

proof fn offers_stay(project: Project, end: Int, source: Int, offers: [Offer]) {
  require are_offers(project, end, source, offers),
    cost_to_begin(project, end, source) == impossible
  claim are_offers(project, end + 1, source, offers)
}

// Nothing begins at a boundary that no edit gets to.
proof fn skips_closed(search: Search, boundary: Int) {
  require search.has_windows(boundary), boundary > 0, not is_open(search.sweep.project, boundary)
  claim search.has_windows(boundary + 1)

  prove every source, window in search.windows {
    are_offers(search.sweep.project, boundary + 1, source, window.given)
  } by {
    begins_cheapest(search.sweep.project, boundary, source)
  }
}

proof fn cheapest_gives_cost(
  project: Project,
  availability: Availability,
  end: Int,
  source: Int,
  offers: [Offer],
  starts: Starts,
  cheapest: Offer?,
) {
  require 0 < end < project.boundaries.size, availability.now == frame_of(project, end)
  require availability.rules == project.rules, is_complete(project.rules, availability.order)
  require 0 <= source < availability.minimums.size, are_offers(project, end, source, offers)
  require starts.first == availability.first_start(source),
    starts.last == availability.last_start(source)
  require is_cheapest(cheapest, offers, starts)

  spec base = cheapest?.base else no_shot
  spec played = price_until(project.footage(source), availability.now)
  claim gives_cost(base, played, cost_to_end(project, end, source))
  claim base == no_shot or availability.usable_from[source] <= frame_of(project, end - 1)

  boundaries_rise(project)
  says_what_is_let(availability)
  ends_cheapest(project, end, source)
  prove every start in 0..end {
    may_run(project, source, start, end) == starts.has(frame_of(project, start))
  } by {
    prove may_run(project, source, start, end) == all_let(
      availability.rules,
      availability.order,
      source,
      frame_of(project, start),
      availability.now,
    )
  }

  prove every start in 0..end {
    cost_from(project, start, end, source) == base_from(project, start, source) + played
      and if cost_to_begin(project, start, source) == impossible {
        cost_from(project, start, end, source) >= impossible
      } else {
        base_from(project, start, source) < far_off
      }
  } by {
    plain_search.begin_is_in_range(project, start, source)
  }

  cost = if cheapest is some(offer) { offer.base + played } else { impossible }
  prove cost_to_end(project, end, source) <= cost, cost <= impossible
}

// Cuts from other takes

// The vector loop has priced this boundary's cuts, and the entries from `first` on are as it left
// them.
spec fn Search.is_priced(self, boundary: Int, leader: Int, first: Int) -> Bool {
  are_handicaps(@sweep.project, boundary, leader, @sweep.handicaps)
    and give_costs(@sweep.project, boundary, @bases, @sweep.player.played)
    and @sweep.is_priced_from(first)
}

// What `cheapest_change` works out, from the first `count` takes.
spec fn is_lowest_change(
  lowest: Int,
  bases: [Base],
  played: [Played],
  outgoing: [Cue],
  source: Int,
  incoming: Cue,
  penalties: Penalties,
  count: Int,
) -> Bool {
  played.size == bases.size
    and outgoing.size == bases.size
    and count <= bases.size
    and lowest <= no_shot
    and (every other in 0..count {
      other == source
        or lowest <= total_of(bases[other] + played[other], outgoing[other], incoming, penalties)
    })
    and (lowest == no_shot or any other in 0..count {
      other != source
        and lowest == total_of(bases[other] + played[other], outgoing[other], incoming, penalties)
    })
}

proof fn change_is_cheapest(search: Search, start: Int, source: Int, cost: Int) {
  spec (project, player, bases) = (search.sweep.project, search.sweep.player, search.bases)

  require search.is_set_up(), 0 <= source < project.takes.size
  require 0 < start < project.boundaries.size, player.frame == frame_of(project, start)
  require give_costs(project, start, bases, player.played)
  require is_lowest_change(
    cost,
    bases,
    player.played,
    player.before,
    source,
    player.after[source],
    project.penalties,
    bases.size,
  )

  claim cost_to_begin(project, start, source) == if cost > no_shot / 2 { impossible } else { cost }

  boundaries_rise(project)
  begins_cheapest(project, start, source)
  prove player.shows(source)
  prove every other in 0..project.takes.size {
    total = total_of(
      bases[other] + player.played[other],
      player.before[other],
      player.after[source],
      project.penalties,
    )
    after = cost_after(project, start, other, source)
    other == source
      or if bases[other] == no_shot {
        total >= no_shot and after >= impossible
      } else {
        total == after and total <= no_shot / 2
      }
  } by {
    prove player.shows(other)
  }
}
