// What the search leaves behind at each boundary, so that the cheapest edit can be followed back
// from the end. It comes to two bits for each take, and two bytes for each contender. A capped
// project needs four more bytes for each take.
import masks
import cpu/filters
import cpu/simd512
import ./cuts { Handicap }

pub type Trail {
  pub readonly size: Size,  // the number of takes, with their padding

  // A take's bit is set if a shot from this boundary beat all of that take's earlier starts.
  good_starts: List<u16>,

  // A take's bit is set if a cut from it at this boundary may be the cheapest way to some take.
  contenders: List<u32>,
  handicaps: List<u16> = [],  // the contenders', in order
  handicap_starts: List<Size>,
  packed: List<u16>,  // one boundary's

  // For each take that has a window, where its cheapest shot to this boundary starts.
  window_count: Size,
  window_starts: List<u32>,

  // By boundary and incoming take, the outgoing take of a cut that's too dear for handicaps to
  // find.
  pub distant_cuts: Map<(Size, Size), Size> = Map(),
}

pub fn Trail.new(boundary_count: Size, size: Size, window_count: Size) -> Trail {
  require size % 32 == 0

  Trail {
    size,
    good_starts: List.filled(boundary_count * size / 16, u16(0)),
    contenders: List.filled(boundary_count * size / 32, u32(0)),
    handicap_starts: List.filled(boundary_count, Size(0)),
    packed: List.filled(size + 32, u16(0)),
    window_count,
    window_starts: List.filled(boundary_count * window_count, u32(0)),
  }
}

pub fn Trail.good_starts_at(self, boundary: Size) -> edit [u16] {
  @good_starts.chunk(boundary, @size / 16)
}

// Returns the start of a take's cheapest shot, among those that start no later than `boundary`.
pub fn Trail.best_start(self, source: Size, boundary: Size) -> Size {
  var start = boundary
  while (@good_starts_at(start)[source / 16] >> (source % 16)) & 1 == 0 { start -= 1 }
  start
}

pub inline fn Trail.set_start(edit self, source: Size, end: Size, start: Size) {
  @window_starts[end * @window_count + source] = u32(start)
}

pub fn Trail.start_in_window(self, source: Size, end: Size) -> Size {
  @window_starts[end * @window_count + source]
}

// Keeps the shots whose handicaps are no more than `limit`.
pub simd fn Trail.keep_contenders(edit self, boundary: Size, handicaps: [Handicap], limit: u16) {
  simd512.enable()
  var count = 0
  edit packed = @packed[..]
  for at, edit kept in @contenders.chunk(boundary, @size / 32) {
    part = handicaps[32 * at..][..32]
    var row = [u16(0); 32]
    for k in 0..32 { row[k] = part[k] }
    kept = masks.bitmask_x32(k => row[k] <= limit)
    count = filters.append_selected_u16(row, kept, edit packed, count)
  }

  @handicap_starts[boundary] = @handicaps.size
  @handicaps.extend(@packed[..count])
}

// Returns the first contender for which `is_wanted` is true, given its take and its handicap.
pub fn Trail.find_contender(self, boundary: Size, is_wanted: fn(Size, Int) -> Bool) -> Size? {
  var next = @handicap_starts[boundary]
  for at, word in @contenders.chunk(boundary, @size / 32) {
    var kept = u64(word)
    while kept != 0 {
      source = 32 * at + masks.first_set_bit(kept)
      if is_wanted(source, @handicaps[next]) { return source }
      (kept, next) = (masks.clear_first_set_bit(kept), next + 1)
    }
  }

  none
}
