// What the search leaves behind at each boundary, so that the cheapest edit can be followed back
// from the end. It comes to two bits for each take, and two bytes for each contender.
import masks
import cpu/simd512
import ./cuts { Handicap }
import ./player { block }

pub type Trail {
  blocks: Size,

  // A take's bit is set if a shot from this boundary beat all of that take's earlier starts.
  good_starts: List<u64>,

  // A take's bit is set if a cut from it at this boundary may be the cheapest way to some take.
  contenders: List<u64>,
  handicaps: List<u16> = [],  // the contenders', in order
  handicap_starts: List<Size>,
}

pub fn Trail.new(boundary_count: Size, blocks: Size) -> Trail {
  Trail {
    blocks,
    good_starts: List.filled(boundary_count * blocks, u64(0)),
    contenders: List.filled(boundary_count * blocks, u64(0)),
    handicap_starts: List.filled(boundary_count, Size(0)),
  }
}

pub fn Trail.good_starts_at(self, boundary: Size) -> edit [u64] {
  @good_starts[boundary * @blocks..][..@blocks]
}

// Returns the start of a take's cheapest shot, among those that start no later than `boundary`.
pub fn Trail.best_start(self, source: Size, boundary: Size) -> Size {
  var start = boundary
  while (@good_starts_at(start)[source / block] >> (source % block)) & 1 == 0 { start -= 1 }
  start
}

// Keeps the shots whose handicaps are no more than `limit`.
pub simd fn Trail.keep_contenders(edit self, boundary: Size, handicaps: [Handicap], limit: u16) {
  simd512.enable()
  @handicap_starts[boundary] = @handicaps.size
  for at in 0..@blocks {
    part = handicaps[at * block..][..block]
    var kept = masks.bitmask_x64(k => part[k] <= limit)
    @contenders[boundary * @blocks + at] = kept
    while kept != 0 {
      @handicaps.push(part[masks.first_set_bit(kept)])
      kept = masks.clear_first_set_bit(kept)
    }
  }
}

// Calls `visit` with each contender's take and handicap, in the order of the takes.
pub fn Trail.each_contender(self, boundary: Size, visit: fn(Size, Int)) {
  var next = @handicap_starts[boundary]
  for at in 0..@blocks {
    var kept = @contenders[boundary * @blocks + at]
    while kept != 0 {
      visit(at * block + masks.first_set_bit(kept), @handicaps[next])
      (kept, next) = (masks.clear_first_set_bit(kept), next + 1)
    }
  }
}
