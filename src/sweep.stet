// What the two searches share, as they go through the song by dynamic programming.
//
// A shot's footage costs the difference of two running totals, so the shots of one take can be
// compared by their bases, wherever they end. At each boundary, a search
// 1. moves the sweep on, with `advance`,
// 2. finds the base of each take's cheapest shot that may end there, in its own way,
// 3. has those shots ranked, with `end_shots`, and the cuts from them priced, with `price_cuts`,
// 4. starts a shot of each take, in its own way,
// 5. and calls `leave_trail`, so that the edit can be followed back from the end.
part proofs/sweep

import cpu/simd512
import ./availability { Availability, is_complete, is_in_song_order }
import ./cuts { Handicap, absent, cheapest_cuts, is_lowest, total_of }
import ./plain_search {
  begins_cheapest, cost_to_begin, cost_to_end, end_is_in_range, frame_of, impossible, is_capped,
  is_cost_until,
}
import ./player { Played, Player, block }
import ./prices { price_until }
import ./pricing { max_cut_cost }
import ./project { Frame, Project }
import ./trail { Trail }

// Wherever a shot ends, the edit up to there costs the base of that shot plus what its take has
// cost so far. These are far more than the longest song can cost.
pub type Base = Int where -(1 << 60) <= it <= no_shot
pub const no_shot = impossible

pub type Sweep {
  pub readonly project: read Project,
  pub readonly availability: Availability,
  pub readonly player: Player,
  pub readonly trail: Trail,
  scratch: cuts.Scratch,

  // These have an item for each take, and are padded as the player's columns are.
  pub readonly handicaps: List<Handicap>,
  pub readonly entries: List<u16>,  // the cheapest handicap plus cut into it
}
  claim @player.is_in_step(), identical(@player.takes, @project.takes[..])
  claim @availability.now == @player.frame, @availability.rules == @project.rules
  claim is_complete(@project.rules, @availability.order)
  claim @availability.is_capped == is_capped(@project)
  claim @entries.size == @player.after.size, @entries.size == @availability.minimums.size

pub fn Sweep.new(project: Project, order: [Size]) -> Sweep {
  proved require is_in_song_order(project.rules, order), is_complete(project.rules, order)
  claim identical(result.project, project), result.is_at_start()

  size = project.takes.size.round_up(block)
  Sweep {
    project,
    availability: Availability.new(size, project.rules, order),
    player: Player(project.takes),
    trail: Trail(project, size),
    scratch: cuts.Scratch(),
    handicaps: List.filled(size, Handicap(absent)),
    entries: List.filled(size, u16(0)),
  }
}

// The number of takes, with their padding.
pub fn Sweep.size(self) -> Size { @entries.size }

// Moves on to the next boundary, which is at this frame.
pub inline fn Sweep.advance(edit self, frame: Frame) {
  proved require frame >= @player.frame

  @player.advance(frame)
  @availability.advance(frame)
}

// Sets the handicaps of the shots that end at this boundary, given their bases. Returns the cost of
// the cheapest edit that ends here, which is the leader, if there is one.
pub fn Sweep.end_shots(edit self, boundary: Size, edit bases: [Base]) -> Int? {
  proved require 0 < boundary < @project.boundaries.size
  claim every source, base in bases {
    is_excluded = @availability.usable_from[source] > frame_of(@project, boundary - 1)
    base == if is_excluded { no_shot } else { (old bases)[source] }
  }

  // Each search proves that its bases are right, once those of excluded takes are dropped.
  claim if give_costs(@project, boundary, bases, @player.played) {
    (result is not none) == is_open(@project, boundary)
  }

  claim if give_costs(@project, boundary, bases, @player.played) and result is some(lowest) {
    are_handicaps(@project, boundary, lowest, @handicaps)
  }

  previous = @project.boundaries[boundary - 1]
  leader =
    rank_shots(previous, @availability.usable_from, @player.played, edit bases, edit @handicaps)
  proof leader_is_cheapest(@project, boundary, bases, @player.played, leader, @handicaps)
  leader
}

// Drops the shots of the takes that were excluded after frame `previous`. Returns the lowest cost
// of the others, and sets their handicaps.
simd fn rank_shots(
  previous: Frame,
  usable_from: [Frame],
  played: [Played],
  edit bases: [Base],
  edit handicaps: [Handicap],
) -> Int? {
  require usable_from.size == bases.size, played.size == bases.size, handicaps.size == bases.size
  claim every source, base in bases {
    base == if usable_from[source] > previous { no_shot } else { (old bases)[source] }
  }

  claim is_leader(result, bases, played, handicaps)

  simd512.enable()
  var leader = Int.max_value()
  for source in 0..bases.size {
    bases[source] = if usable_from[source] > previous { no_shot } else { bases[source] }
    leader = min(leader, bases[source] + played[source])
  }

  if leader > no_shot / 2 { return none }

  // Totals need 64 bits, but their differences don't. A shot that's behind the leader by the price
  // of the dearest cut can't beat it, so holding its handicap there changes no answer.
  for source, base in bases {
    behind = min(base + played[source] - leader, max_cut_cost)
    handicaps[source] = u16(if base == no_shot { absent } else { behind })
  }

  leader
}

// Sets each take's entry. This prices a cut from a take to itself along with the others.
pub fn Sweep.price_cuts(edit self) {
  proved require @handicaps.has(0)
  claim @is_priced_from(0)

  (outgoing, incoming) = (@player.before[..], @player.after[..])
  cheapest_cuts(@handicaps, outgoing, incoming, @project.penalties, edit @entries, edit @scratch)
}

// Replaces a take's entry, for a search that can't use the cut that it came from.
pub inline fn Sweep.set_entry(edit self, source: Size, entry: u16) { @entries[source] = entry }

pub fn Sweep.leave_trail(edit self, boundary: Size, leader: Int) {
  // A shot whose handicap alone makes a cut dearer than every entry isn't where any came from.
  dearest = highest(@entries[..@project.takes.size])
  @trail.keep(boundary, leader, @handicaps, dearest - u16(@project.penalties.cut))
}

simd fn highest(prices: [u16]) -> u16 {
  var high = u16(0)
  for price in prices { high = max(high, price) }
  high
}

// Returns the first take whose shot the leader ends with.
pub fn Sweep.leading_take(self) -> Size {
  @handicaps.find(0) else panic("the leader has no handicap")
}
