// What a search leaves behind at each boundary, and how the cheapest edit is followed back through
// that from the end. It comes to a bit for each take, and two bytes for each contender.
//
// Nothing here is proved, so the shots that it gives are checked before anyone sees them.
import masks
import cpu/filters
import cpu/simd512
import ./cuts { Handicap }
import ./pricing { cut_cost, cut_cost_at, footage_cost }
import ./project { Project, Shot, Span }

pub type Trail {
  project: read Project,
  size: Size,          // the number of takes, with their padding
  leaders: List<Int>,  // the cost of the cheapest edit up to each boundary

  // A take's bit is set if a cut from it at this boundary may be the cheapest way to some take.
  contenders: List<u32>,
  handicaps: List<u16> = [],  // the contenders', in order
  handicap_starts: List<Size>,
  packed: List<u16>,  // one boundary's
}

// By boundary and incoming take, the outgoing take of a cut that's too dear for handicaps to find.
pub type DistantCuts = Map<(Size, Size), Size>

pub fn Trail.new(project: Project, size: Size) -> Trail {
  require size % 32 == 0

  boundary_count = project.boundaries.size
  Trail {
    project,
    size,
    leaders: List.filled(boundary_count, 0),
    contenders: List.filled(boundary_count * size / 32, u32(0)),
    handicap_starts: List.filled(boundary_count, Size(0)),
    packed: List.filled(size + 32, u16(0)),
  }
}

// Keeps a boundary's leader, and as its contenders the shots whose handicaps are within `limit`.
pub simd fn Trail.keep(edit self, boundary: Size, leader: Int, handicaps: [Handicap], limit: u16) {
  simd512.enable()
  var count = 0
  edit packed = @packed[..]
  for at, edit kept in @contenders.chunk(boundary, @size / 32) {
    part = handicaps[32 * at..][..32]
    var row = [u16(0); 32]
    for k in 0..32 { row[k] = part[k] }
    kept = masks.bitmask_x32(k => row[k] <= limit)
    count = filters.append_selected_u16(row, kept, edit packed, count)
  }

  @handicap_starts[boundary] = @handicaps.size
  @handicaps.extend(@packed[..count])
  @leaders[boundary] = leader
}

// Follows the cheapest edit backward from its last take. Given a take and a boundary,
// `start_of_shot` returns the boundary where that take's cheapest shot to there starts.
pub fn Trail.trace_back(
  self,
  last_source: Size,
  total: Int,
  start_of_shot: fn(Size, Size) -> Size,
  distant_cuts: DistantCuts = Map(),
) -> List<Shot> {
  boundaries = @project.boundaries
  var shots = List<Shot>(), source = last_source, end = @project.interval_count(), cost = total
  loop {
    start = start_of_shot(source, end)
    span = Span { start: boundaries[start], end: boundaries[end] }
    shots.push(Shot { source, span })
    if start == 0 { break }
    entry = cost - footage_cost(@project.takes[source], span) - @leaders[start]
    previous = distant_cuts.get((start, source)) else @cut_into(source, start, entry)
    cut = cut_cost_at(@project, span.start, previous, source)
    (source, end, cost) = (previous, start, @leaders[start] + entry - cut)
  }

  shots.reverse()
  shots
}

// Returns the first other take whose handicap and cut add up to `entry`. The vector loop keeps only
// the lowest cost of a cut and not where it came from, so that's worked out again here.
fn Trail.cut_into(self, incoming: Size, boundary: Size, entry: Int) -> Size {
  (frame, penalties) = (@project.boundaries[boundary], @project.penalties)
  look = @project.takes[incoming].look_at(frame)
  @find_contender(boundary, (source, handicap) => {
    source != incoming
      and handicap + penalties.cut <= entry
      and handicap + cut_cost(@project.takes[source].look_at(frame - 1), look, penalties) == entry
  }) else panic("a shot only starts where another can end")
}

// Returns the first contender for which `is_wanted` is true, given its take and its handicap.
fn Trail.find_contender(self, boundary: Size, is_wanted: fn(Size, Int) -> Bool) -> Size? {
  var next = @handicap_starts[boundary]
  for at, word in @contenders.chunk(boundary, @size / 32) {
    var kept = u64(word)
    while kept != 0 {
      source = 32 * at + masks.first_set_bit(kept)
      if is_wanted(source, @handicaps[next]) { return source }
      (kept, next) = (masks.clear_first_set_bit(kept), next + 1)
    }
  }

  none
}
