// Prices every cut at a beat in 8-bit lanes, where each percent that the subject moves costs a
// point. Sums saturate, and so does the price of a jump cut, so a lane's lowest price is exact if
// it's below 255 and no more than the penalty for a jump. The penalty for any cut is left out.
//
// Outgoing shots go by a framing at a time, so all that depends on framing is added once for each.
// In a lane with the same framing, `clearance` is taken off the distance until then. A jump cut's
// distance wraps around to the top of the byte, and saturates when the clearance is added back.
import masks
import cpu/filters
import cpu/simd512
import ./cuts { Handicap, absent }
import ./marks { Cue }
import ./player { block }
import ./pricing { comfortable_steps, jump_distance }
import ./project { Penalty }

pub const clearance = jump_distance + 1
pub const framing_count = 5

// A tile is as many blocks of incoming shots as fit in AVX-512's registers.
pub const tile_blocks = 5

// A byte four times over, since a u32 is spread across a vector by the load alone.
pub inline fn fourfold(byte: u32) -> u32 {
  require byte < 256

  byte * 0x0101_0101
}

pub inline fn spread(word: u32, lane: masks.Lane64) -> u8 { u8.wrap(word >> (8 * (lane % 4))) }

// Returns the first `size` items of a scratch list, which grows the first time.
pub inline fn sized<T: Plain>(edit list: List<T>, size: Size, blank: T) -> edit [T] {
  if list.size < size { list.grow_to(size, blank) }
  list[..size]
}

// The outgoing shots. |a - b| is 2 max(a, b) - a - b, which takes one step fewer in each lane.
pub type Rows {
  twice_x: List<u32> = [],
  twice_y: List<u32> = [],
  minus_both: List<u32> = [],
  handicaps: List<u32> = [],
  groups: List<u16> = [],  // each one's framing, or `framing_count` if it's absent
  order: List<u16> = [],   // those that aren't absent, by framing
  ends: [Size; framing_count] = [0; framing_count],
}

pub fn Rows.new() -> Rows { Rows {} }

pub simd fn Rows.set(edit self, handicaps: [Handicap], outgoing: [Cue]) {
  require outgoing.size == handicaps.size, outgoing.size <= 1 << 16

  simd512.enable()
  size = outgoing.size
  edit twice_x = sized(edit @twice_x, size, u32(0))
  edit twice_y = sized(edit @twice_y, size, u32(0))
  edit minus_both = sized(edit @minus_both, size, u32(0))
  edit capped = sized(edit @handicaps, size, u32(0))
  edit groups = sized(edit @groups, size, u16(0))
  edit order = sized(edit @order, size + 32, u16(0))
  for source, cue in outgoing {
    twice_x[source] = fourfold(2 * cue.x())
    twice_y[source] = fourfold(2 * cue.y())
    minus_both[source] = fourfold((0 -% (cue.x() + cue.y())) % 256)
    capped[source] = fourfold(min(u32(handicaps[source]), 255))
    groups[source] = if handicaps[source] == absent { framing_count } else { u16(cue.framing()) }
  }

  var end = 0
  for framing in 0..framing_count {
    var first = 0
    while first + 32 <= size {
      var sources = [u16(0); 32]
      (base, wanted) = (u16(first), u16(framing))
      for k in 0..32 { sources[k] = base | u16(k) }
      chosen = masks.bitmask_x32(k => groups[first + k] == wanted)
      end = filters.append_selected_u16(sources, chosen, edit order, end)
      first += 32
    }

    @ends[framing] = end
  }
}

pub fn Rows.price(self, incoming: [Cue], leap: Penalty, edit lowest: [u16]) {
  require lowest.size == incoming.size, incoming.size % block == 0

  for first in 0..incoming.size by tile_blocks * block {
    size = min(incoming.size - first, tile_blocks * block)
    cues = incoming[first..][..size]
    edit prices = lowest[first..][..size]
    match size / block {
      1 => price_tile<1>(self, cues, leap, edit prices)
      2 => price_tile<2>(self, cues, leap, edit prices)
      3 => price_tile<3>(self, cues, leap, edit prices)
      4 => price_tile<4>(self, cues, leap, edit prices)
      else => price_tile<tile_blocks>(self, cues, leap, edit prices)
    }
  }
}

// What's added for a cut, by the number of steps that the framing changes.
pub fn framing_prices(leap: Penalty) -> [u8; 16] {
  var prices = [u8(0); 16]
  for steps in comfortable_steps..framing_count {
    prices[steps] = u8(min(leap * (steps - comfortable_steps), 255))
  }

  prices[0] = clearance
  prices
}

pub inline fn apart(a: u8, b: u8) -> u8 { i8.wrap(a -% b).abs() }

simd fn price_tile<n>(rows: Rows, incoming: [Cue], leap: Penalty, edit lowest: [u16]) {
  require incoming.size == n * block, lowest.size == n * block

  simd512.enable()
  size = rows.handicaps.size
  (twice_x, twice_y, minus_both) =
    (rows.twice_x[..size], rows.twice_y[..size], rows.minus_both[..size])
  for_framing = framing_prices(leap)
  var xs = [[u8(0); block]; n], ys = [[u8(0); block]; n], framings = [[u8(0); block]; n]
  for b in 0..n {
    for k in 0..block { xs[b][k] = u8(2 * incoming[b * block + k].x()) }
    for k in 0..block { ys[b][k] = u8(2 * incoming[b * block + k].y()) }
    for k in 0..block { framings[b][k] = u8(incoming[b * block + k].framing()) }
  }

  var best = [[u8(255); block]; n], start: Size = 0
  for framing, end in rows.ends {
    var biases = [[u8(0); block]; n], low = [[u8(255); block]; n]
    for b in 0..n {
      for k in 0..block {
        kept_clear: u8 = if framings[b][k] == u8(framing) { clearance } else { 0 }
        biases[b][k] = 0 -% (xs[b][k] / 2 + ys[b][k] / 2) -% kept_clear
      }
    }

    for source in rows.order[start..end] {
      (handicap, x, y, minus) =
        (rows.handicaps[source], twice_x[source], twice_y[source], minus_both[source])
      for b in 0..n {
        for k in 0..block {
          higher = max(spread(x, k), xs[b][k]) +% max(spread(y, k), ys[b][k])
          distance = higher +% spread(minus, k) +% biases[b][k]
          low[b][k] = min(low[b][k], distance.saturating_add(spread(handicap, k)))
        }
      }
    }

    for b in 0..n {
      for k in 0..block {
        extra = for_framing[apart(framings[b][k], u8(framing)) % 16]
        best[b][k] = min(best[b][k], low[b][k].saturating_add(extra))
      }
    }

    start = end
  }

  for b in 0..n {
    for k in 0..block { lowest[b * block + k] = best[b][k] }
  }
}
