// What the proofs of both searches share: how bases, handicaps and entries stand for the plain
// search's costs.
part of sweep

pub spec fn Sweep.is_at(self, boundary: Int) -> Bool {
  0 <= boundary < @project.boundaries.size and @player.frame == frame_of(@project, boundary)
}

// The first shot has no cut into it.
pub spec fn Sweep.is_at_start(self) -> Bool {
  @player.frame == 0 and every entry in @entries { entry == 0 }
}

// Some edit gets to this boundary, so a shot may start there.
pub spec fn is_open(project: Project, boundary: Int) -> Bool {
  opaque

  boundary == 0
    or any source in 0..project.takes.size { cost_to_end(project, boundary, source) != impossible }
}

// From bases to costs

pub spec fn base_from(project: Project, start: Int, source: Int) -> Int {
  cost_to_begin(project, start, source)
    - price_until(project.footage(source), frame_of(project, start))
}

// No real cost comes near this.
pub const far_off = 1 << 56

pub spec fn gives_cost(base: Int, played: Int, cost: Int) -> Bool {
  if base == no_shot { cost == impossible } else { cost == base + played and base < far_off }
}

pub spec fn give_costs(project: Project, end: Int, bases: [Base], played: [Played]) -> Bool {
  project.takes.size <= bases.size and played.size == bases.size and every source, base in bases {
    if source < project.takes.size {
      gives_cost(base, played[source], cost_to_end(project, end, source))
    } else {
      base == no_shot
    }
  }
}

// From costs to handicaps and entries

// What `rank_shots` works out.
spec fn is_leader(leader: Int?, bases: [Base], played: [Played], handicaps: [Handicap]) -> Bool {
  if played.size != bases.size or handicaps.size != bases.size { return false }
  lowest = leader else return every source, base in bases { base + played[source] > no_shot / 2 }
  lowest <= no_shot / 2
    and (any source in 0..bases.size { lowest == bases[source] + played[source] })
    and every source, base in bases {
      behind = base + played[source] - lowest
      behind >= 0
        and handicaps[source] == if base == no_shot { absent } else { min(behind, 25_000) }
    }
}

pub spec fn are_handicaps(project: Project, end: Int, leader: Int, handicaps: [Handicap]) -> Bool {
  opaque

  claim if result { is_cost_until(project, end, leader) and handicaps.has(0) }

  leader < far_off
    and project.takes.size <= handicaps.size
    and is_cost_until(project, end, leader)
    and every source, handicap in handicaps {
      cost = if source < project.takes.size {
        cost_to_end(project, end, source)
      } else {
        impossible
      }

      handicap == if cost == impossible { absent } else { min(cost - leader, 25_000) }
    }
}

proof fn leader_is_cheapest(
  project: Project,
  end: Int,
  bases: [Base],
  played: [Played],
  leader: Int?,
  handicaps: [Handicap],
) {
  require 0 < end < project.boundaries.size, is_leader(leader, bases, played, handicaps)

  spec are_right = give_costs(project, end, bases, played)
  claim if are_right { (leader is not none) == is_open(project, end) }
  claim if are_right and leader is some(lowest) { are_handicaps(project, end, lowest, handicaps) }

  prove every source in 0..project.takes.size {
    cost_to_end(project, end, source) == impossible or cost_to_end(project, end, source) < far_off
  } by {
    end_is_in_range(project, end, source)
  }
}

// The entries from `first` on are as the vector loop left them.
pub spec fn Sweep.is_priced_from(self, first: Int) -> Bool {
  every source, entry in @entries {
    source < first
      or is_lowest(entry, @handicaps, @player.before, @player.after[source], @project.penalties)
  }
}

// A handicap at its limit never wins unless the leader's cut ties with it, so that changes no
// entry.
pub proof fn entry_is_cheapest(sweep: Sweep, start: Int, leader: Int, source: Size) {
  require source < sweep.project.takes.size

  spec (project, player, handicaps) = (sweep.project, sweep.player, sweep.handicaps)
  spec entry = Int(sweep.entries[source])

  require start > 0, player.frame == frame_of(project, start), player.frame > 0
  require are_handicaps(project, start, leader, handicaps)
  require is_lowest(entry, handicaps, player.before, player.after[source], project.penalties)
  require not is_capped(project)
    or entry
      != total_of(handicaps[source], player.before[source], player.after[source], project.penalties)

  claim leader + entry == cost_to_begin(project, start, source)

  begins_cheapest(project, start, source)
  prove player.shows(source)
  prove every previous in 0..project.takes.size {
    total_of(handicaps[previous], player.before[previous], player.after[source], project.penalties)
      == handicaps[previous] + prices.cut_price(project, frame_of(project, start), previous, source)
  } by {
    prove player.shows(previous)
  }

  prove entry <= 25_000
}
