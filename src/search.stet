// Finds the cheapest edit by dynamic programming, in one pass over the beats.
//
// A shot's footage costs the difference of two running totals, so of all the places where a take's
// shot may have started, only the cheapest has to be kept. That leaves a constant amount of work
// for each take at each beat, besides pricing the cuts.
import masks
import cpu/simd512
import ./availability { Availability, has_edit, in_song_order, is_in_song_order }
import ./cuts { Handicap, absent, cheapest_cuts }
import ./player { Played, Player, block }
import ./prices { edit_price }
import ./pricing { cut_cost, max_cut_cost }
import ./project { Frame, Project, Shot, Span }
import ./trail { Trail }
import ./validity

pub data Edit { shots: List<Shot>, cost: Int }

// Returns none if no edit keeps the project's rules.
pub fn cheapest_edit(project: Project) -> Edit? {
  claim if result is some(found) { validity.keeps_promises(project, found.shots) }
  claim if result is some(found) { found.cost == edit_price(project, found.shots) }
  claim result is not none
    or every shots: List<Shot> { not validity.keeps_promises(project, shots) }

  order = in_song_order(project.rules)
  if not has_edit(project, order) { return none }
  var search = Search.new(project, order)
  found = search.run()
  if not validity.is_valid(project, found.shots) { panic("the search broke a rule") }
  if found.cost != pricing.total_cost(project, found.shots) {
    panic("the search mispriced its edit")
  }

  found
}

// Wherever a shot ends, the edit up to there costs the base of that shot plus what its take has
// cost so far. These are far more than the longest song can cost.
type Base = Int where -(1 << 60) <= it <= no_shot
const no_shot = 1 << 62

// The shots that may start at one boundary. They wait until they would be long enough.
data Opening { boundary: Size, bases: List<Base> }

// A take whose minimum is longer than the shortest, so that its shots wait in a line of their own.
data Straggler { source: Size, waiting: Deque<(Size, Base)> = Deque() }

type Search {
  project: read Project,
  availability: Availability,
  player: Player,
  scratch: cuts.Scratch,
  trail: Trail,
  leaders: List<Int>,  // the cost of the cheapest edit up to each boundary
  shortest: Frame,
  waiting: Deque<Opening> = Deque(),
  spare: List<List<Base>> = [],
  stragglers: List<Straggler>,

  // These have an item for each take.
  bases: List<Base>,  // of the cheapest shot that's long enough
  handicaps: List<Handicap>,
  entries: List<u16>,  // the cheapest handicap plus cut into it
}
  claim @availability.now == @player.frame, @player.is_in_step()

fn Search.new(project: Project, order: [Size]) -> Search {
  proved require is_in_song_order(project.rules, order)

  size = project.takes.size.round_up(block)
  availability = Availability.new(size, project.rules, order)
  minimums = availability.minimums[..project.takes.size]
  shortest = minimums.min() else panic("there is a take")
  var stragglers = List<Straggler>()
  for source, minimum in minimums {
    if minimum > shortest { stragglers.push(Straggler { source }) }
  }

  Search {
    project,
    availability,
    player: Player(project.takes),
    scratch: cuts.Scratch(),
    trail: Trail(project.boundaries.size, size),
    leaders: List.filled(project.boundaries.size, 0),
    shortest,
    stragglers,
    bases: List.filled(size, Base(no_shot)),
    handicaps: List.filled(size, Handicap(absent)),
    entries: List.filled(size, u16(0)),
  }
}

fn Search.run(edit self) -> Edit {
  @open(0, 0)
  last = @project.interval_count()
  for boundary in 1..last {
    leader = @reach(boundary) else continue

    // This also prices a cut from a take to itself. That's never cheaper than playing on, and ties
    // go to the earlier start, so no edit has one.
    (outgoing, incoming) = (@player.before[..], @player.after[..])
    cheapest_cuts(@handicaps, outgoing, incoming, @project.penalties, edit @entries, edit @scratch)

    // A shot whose handicap alone makes a cut dearer than all of those isn't where any came from.
    dearest = highest(@entries[..@project.takes.size])
    @trail.keep_contenders(boundary, @handicaps, dearest - u16(@project.penalties.cut))
    @leaders[boundary] = leader
    @open(boundary, leader)
  }

  cost = @reach(last) else panic("the search missed an edit")
  last_source = @handicaps.find(0) else panic("the leader has no handicap")
  Edit { shots: @trace_back(last_source, cost), cost }
}

simd fn highest(prices: [u16]) -> u16 {
  var high = u16(0)
  for price in prices { high = max(high, price) }
  high
}

// Moves on to a boundary, and sets the handicaps of the shots that may end there. Returns the cost
// of the cheapest edit that does, if there is one.
fn Search.reach(edit self, boundary: Size) -> Int? {
  claim result is none or any handicap in @handicaps { handicap != absent }

  (previous, frame) = (@player.frame, @project.boundaries[boundary])
  @player.advance(frame)
  @availability.advance(frame)
  while @waiting.first() is some(first)
      and frame - @project.boundaries[first.boundary] >= @shortest {
    Opening { boundary: start, bases } = @waiting.pop_front() else panic("there is an opening")
    usable_from = @availability.usable_from
    admit(
      bases,
      @project.boundaries[start],
      usable_from,
      edit @bases,
      edit @trail.good_starts_at(start),
    )
    @spare.push(bases)
  }

  @admit_stragglers(frame)
  end_shots(previous, @availability.usable_from, @player.played, edit @bases, edit @handicaps)
}

// Keeps the shots from `start` that are usable, and cheaper than their takes' earlier ones.
simd fn admit(
  opening: [Base],
  start: Frame,
  usable_from: [Frame],
  edit bases: [Base],
  edit good_starts: [u16],
) {
  simd512.enable()
  size = 16 * good_starts.size
  (offered, firsts) = (opening[..size], usable_from[..size])
  edit kept = bases[..size]
  for at, edit good in good_starts {
    var usable = [Base(0); 16]
    for k in 0..16 {
      usable[k] = if start < firsts[16 * at + k] { no_shot } else { offered[16 * at + k] }
    }

    good |= masks.bitmask_x16(k => usable[k] < kept[16 * at + k])
    for k in 0..16 { kept[16 * at + k] = min(usable[k], kept[16 * at + k]) }
  }
}

fn Search.admit_stragglers(edit self, frame: Frame) {
  for edit straggler in @stragglers {
    source = straggler.source
    while straggler.waiting.first() is some((boundary, base)) {
      start = @project.boundaries[boundary]
      if frame - start < @availability.minimums[source] { break }
      if @availability.usable_from[source] <= start and base < @bases[source] {
        @bases[source] = base
        @trail.good_starts_at(boundary)[source / 16] |= u16(1) << (source % 16)
      }

      straggler.waiting.pop_front()
    }
  }
}

// Drops the shots of the takes that were barred after frame `previous`. Returns the lowest cost of
// the others, and sets their handicaps.
simd fn end_shots(
  previous: Frame,
  usable_from: [Frame],
  played: [Played],
  edit bases: [Base],
  edit handicaps: [Handicap],
) -> Int? {
  require usable_from.size == bases.size, played.size == bases.size, handicaps.size == bases.size
  claim result is none or any handicap in handicaps { handicap != absent }

  simd512.enable()
  var leader = Int.max_value()
  for source in 0..bases.size {
    invariant leader == Int.max_value()
      or any done in 0..source { leader == bases[done] + played[done] }

    bases[source] = if usable_from[source] > previous { no_shot } else { bases[source] }
    leader = min(leader, bases[source] + played[source])
  }

  if leader > no_shot / 2 { return none }

  // Totals need 64 bits, but their differences don't. A shot that's behind the leader by the price
  // of the dearest cut can't beat it, so capping its handicap there changes no answer.
  for source, base in bases {
    behind = min(base + played[source] - leader, max_cut_cost)
    handicaps[source] = u16(if base == no_shot { absent } else { behind })
  }

  leader
}

// Starts a shot of each take, after its cheapest cut.
fn Search.open(edit self, boundary: Size, leader: Int) {
  var bases = @spare.pop() else List.filled(@bases.size, Base(no_shot))
  price_starts(leader, @entries, @player.played, edit bases)
  bases[@project.takes.size..].fill(no_shot)
  for edit straggler in @stragglers {
    straggler.waiting.push_back((boundary, replace(edit bases[straggler.source], no_shot)))
  }

  @waiting.push_back(Opening { boundary, bases })
}

simd fn price_starts(leader: Int, entries: [u16], played: [Played], edit bases: [Base]) {
  require 0 <= leader <= no_shot / 2, entries.size == bases.size, played.size == bases.size

  simd512.enable()
  for source in 0..bases.size { bases[source] = leader + entries[source] - played[source] }
}

// Follows the cheapest edit backward from its last take. The vector loop keeps only the lowest cost
// of a cut and not where it came from, so that's worked out again here, once for each shot.
fn Search.trace_back(self, last_source: Size, total: Int) -> List<Shot> {
  boundaries = @project.boundaries
  var shots = List<Shot>(), source = last_source, end = @project.length(), cost = total
  loop {
    latest = end - @availability.minimums[source]
    start = @trail.best_start(source, boundaries.partition_point(frame => frame <= latest) - 1)
    span = Span { start: boundaries[start], end }
    shots.push(Shot { source, span })
    if start == 0 { break }
    entry = cost - pricing.footage_cost(@project.takes[source], span) - @leaders[start]
    (previous, cut) = @cut_into(source, start, entry)
    (source, end, cost) = (previous, span.start, @leaders[start] + entry - cut)
  }

  shots.reverse()
  shots
}

// Returns the first take whose handicap and cut add up to `entry`, and the price of that cut.
fn Search.cut_into(self, incoming: Size, boundary: Size, entry: Int) -> (Size, Int) {
  (frame, penalties) = (@project.boundaries[boundary], @project.penalties)
  look = @project.takes[incoming].look_at(frame)
  outgoing = @trail.find_contender(boundary, (source, handicap) => {
    handicap + penalties.cut <= entry
      and handicap + cut_cost(@project.takes[source].look_at(frame - 1), look, penalties) == entry
  }) else panic("a shot only starts where another can end")

  (outgoing, pricing.cut_cost_at(@project, frame, outgoing, incoming))
}
