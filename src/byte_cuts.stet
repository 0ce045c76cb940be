// Prices every cut at a beat in 8-bit lanes, where each percent that the subject moves costs a
// point. Sums saturate, and so does the price of a jump cut, so a lane's lowest price is exact if
// it's below 255 and no more than the penalty for a jump. The penalty for any cut is left out.
//
// Outgoing shots go by a framing at a time, so all that depends on framing is added once for each.
// In a lane with the same framing, `clearance` is taken off the distance until then. A jump cut's
// distance wraps around to the top of the byte, and saturates when the clearance is added back.
part proofs/byte_cuts

import masks
import cpu/filters
import cpu/simd512
import ./byte_prices {
  Departure, extra_can_wait, lane_total, lists_present, lowest_byte, lowest_lane,
}
import ./cuts { Handicap, absent }
import ./marks { Cue }
import ./player { block }
import ./pricing { comfortable_steps, jump_distance }
import ./project { Penalty }

pub const clearance = jump_distance + 1
pub const framing_count = 5

// A tile is as many blocks of incoming shots as fit in AVX-512's registers.
pub const tile_blocks = 5

// A byte four times over, since a u32 is spread across a vector by the load alone.
pub inline fn fourfold(byte: u32) -> u32 {
  require byte < 256

  byte * 0x0101_0101
}

pub inline fn spread(word: u32, lane: masks.Lane64) -> u8 {
  claim if is_fourfold(word, word % 256) { result == word % 256 }

  u8.wrap(word >> (8 * (lane % 4)))
}

// Returns the first `size` items of a scratch list, which grows the first time.
pub inline fn sized<T: Plain>(edit list: List<T>, size: Size, blank: T) -> edit [T] {
  if list.size < size { list.grow_to(size, blank) }
  list[..size]
}

// The outgoing shots. |a - b| is 2 max(a, b) - a - b, which takes one step fewer in each lane.
pub type Rows {
  twice_x: List<u32> = [],
  twice_y: List<u32> = [],
  minus_both: List<u32> = [],
  handicaps: List<u32> = [],
  groups: List<u16> = [],  // each one's framing, or `framing_count` if it's absent
  order: List<u16> = [],   // those that aren't absent, by framing
  ends: [Size; framing_count] = [0; framing_count],
  pub readonly listed: ProofOnly<List<Departure>> = proof_only([]),  // the shots in `order`
}
  claim @listed.size == @ends[framing_count - 1], @listed.size <= @order.size
  claim every framing in 0..framing_count { is_run(@listed, @ends, framing) }
  claim every row, shot in @listed {
    are_columns_of(shot, @order[row], @twice_x, @twice_y, @minus_both, @handicaps)
  }

pub fn Rows.new() -> Rows { Rows {} }

pub simd fn Rows.set(edit self, handicaps: [Handicap], outgoing: [Cue]) {
  require outgoing.size == handicaps.size, outgoing.size <= 1 << 16
  proved require outgoing.size % 32 == 0
  claim lists_present(@listed, handicaps, outgoing)

  simd512.enable()
  size = outgoing.size
  edit twice_x = sized(edit @twice_x, size, u32(0))
  edit twice_y = sized(edit @twice_y, size, u32(0))
  edit minus_both = sized(edit @minus_both, size, u32(0))
  edit capped = sized(edit @handicaps, size, u32(0))
  edit groups = sized(edit @groups, size, u16(0))
  edit order = sized(edit @order, size + 32, u16(0))
  spec shots =
    range_list(0, size).map(at => Departure { handicap: handicaps[at], cue: outgoing[at] })
  for source, cue in outgoing {
    invariant every done in 0..source {
      are_words_of(shots[done], twice_x[done], twice_y[done], minus_both[done], capped[done])
        and groups[done]
          == if handicaps[done] == absent { framing_count } else { outgoing[done].framing() }
    }

    twice_x[source] = fourfold(2 * cue.x())
    twice_y[source] = fourfold(2 * cue.y())
    minus_both[source] = fourfold((0 -% (cue.x() + cue.y())) % 256)
    capped[source] = fourfold(min(u32(handicaps[source]), 255))
    groups[source] = if handicaps[source] == absent { framing_count } else { u16(cue.framing()) }
  }

  @ends = sort_by_framing(groups, edit order)
  @listed = proof_only(order[..@ends[framing_count - 1]].map(source => shots[source]))
}

// Lists the shots of each framing in turn, and returns where each framing's end.
inline fn sort_by_framing(groups: [u16], edit order: [u16]) -> [Size; framing_count] {
  require groups.size <= 1 << 16
  proved require groups.size % 32 == 0
  claim every framing in 0..framing_count {
    start_of(result, framing) <= result[framing] <= result[framing_count - 1] <= order.size
      and lists_framing(
        groups,
        groups.size,
        framing,
        order,
        start_of(result, framing),
        result[framing],
      )
  }

  var ends = [Size(0); framing_count], end: Size = 0
  for framing in 0..framing_count {
    invariant end == start_of(ends, framing), end <= order.size
    invariant every done in 0..framing {
      start_of(ends, done) <= ends[done] <= end
        and lists_framing(groups, groups.size, done, order, start_of(ends, done), ends[done])
    }

    end = append_framing(groups, framing, edit order, end)
    ends[framing] = end
  }

  ends
}

inline fn append_framing(groups: [u16], framing: Int, edit order: [u16], start: Size) -> Size {
  require groups.size <= 1 << 16, 0 <= framing < framing_count
  proved require groups.size % 32 == 0, start <= order.size
  claim lists_framing(groups, groups.size, framing, order, start, result)
  claim every row in 0..start { order[row] == (old order)[row] }

  var end = start, first = 0
  while first + 32 <= groups.size {
    wanted = u16(framing)
    chosen = masks.bitmask_x32(k => groups[first + k] == wanted)
    end = append_sources(u16(first), chosen, edit order, end)
    first += 32
  }

  end
}

// Appends `first` plus the position of each bit that's set.
inline fn append_sources(first: u16, chosen: u32, edit order: [u16], start: Size) -> Size {
  proved require first % 32 == 0
  claim start <= result <= order.size, every row in 0..start { order[row] == (old order)[row] }
  claim every row in start..result {
    first <= order[row] < first + 32 and has_bit(chosen, order[row] - first)
  }

  claim every source in first..first + 32 {
    if has_bit(chosen, source - first) {
      any row in start..result { order[row] == source }
    }
  }

  var sources = [u16(0); 32]
  for k in 0..32 { sources[k] = first | u16(k) }
  prove every source in first..first + 32 { sources[source - first] == source }
  filters.append_selected_u16(sources, chosen, edit order, start)
}

pub fn Rows.price(self, incoming: [Cue], leap: Penalty, edit lowest: [u16]) {
  require lowest.size == incoming.size, incoming.size % block == 0
  claim every at, cue in incoming { lowest[at] == lowest_byte(@listed, @listed.size, cue, leap) }

  var first: Size = 0
  while first < incoming.size {
    invariant first % block == 0, first <= incoming.size
    invariant every at in 0..first {
      lowest[at] == lowest_byte(@listed, @listed.size, incoming[at], leap)
    }

    size = min(incoming.size - first, tile_blocks * block)
    cues = incoming[first..][..size]
    edit prices = lowest[first..][..size]
    match size / block {
      1 => price_tile<1>(self, cues, leap, edit prices)
      2 => price_tile<2>(self, cues, leap, edit prices)
      3 => price_tile<3>(self, cues, leap, edit prices)
      4 => price_tile<4>(self, cues, leap, edit prices)
      else => price_tile<tile_blocks>(self, cues, leap, edit prices)
    }

    first += size
  }
}

// What's added for a cut, by the number of steps that the framing changes.
pub fn framing_prices(leap: Penalty) -> [u8; 16] {
  claim are_framing_prices(result, leap)

  var prices = [u8(0); 16]
  for steps in comfortable_steps..framing_count {
    prices[steps] = u8(min(leap * (steps - comfortable_steps), 255))
  }

  prices[0] = clearance
  prices
}

pub inline fn apart(a: u8, b: u8) -> u8 {
  claim if a < 128 and b < 128 { result == (Int(a) - b).abs() }

  i8.wrap(a -% b).abs()
}

// A byte for each incoming shot of a block.
pub type Lanes = [u8; block]

pub inline fn unpack(
  cues: [Cue],
  scale: u32,
  edit xs: Lanes,
  edit ys: Lanes,
  edit framings: Lanes,
) {
  require cues.size == block, scale <= 2
  claim are_unpacked(cues, scale, xs, ys, framings)

  for k in 0..block { xs[k] = u8(scale * cues[k].x()) }
  for k in 0..block { ys[k] = u8(scale * cues[k].y()) }
  for k in 0..block { framings[k] = u8(cues[k].framing()) }
}

// Adds what depends on framing to the lowest prices from one framing, and keeps the lower ones.
pub inline fn add_framing(
  edit best: Lanes,
  low: Lanes,
  framings: Lanes,
  framing: u8,
  for_framing: [u8; 16],
) {
  claim every k in 0..block {
    best[k] == min((old best)[k], low[k] + for_framing[apart(framings[k], framing) % 16])
  }

  for k in 0..block {
    extra = for_framing[apart(framings[k], framing) % 16]
    best[k] = min(best[k], low[k].saturating_add(extra))
  }
}

inline fn set_biases(
  edit biases: Lanes,
  xs: Lanes,
  ys: Lanes,
  framings: Lanes,
  framing: u8,
  cues: ProofOnly<List<Cue>>,
) {
  proved require are_unpacked(cues, 2, xs, ys, framings)
  claim are_biases(biases, cues, framing)

  for k in 0..block {
    kept_clear: u8 = if framings[k] == framing { clearance } else { 0 }
    biases[k] = 0 -% (xs[k] / 2 + ys[k] / 2) -% kept_clear
  }
}

// An outgoing shot's columns.
data Words { x: u32, y: u32, minus: u32, handicap: u32 }

inline fn lane_price(shot: Words, k: masks.Lane64, x: u8, y: u8, bias: u8) -> u8 {
  higher = max(spread(shot.x, k), x) +% max(spread(shot.y, k), y)
  distance = higher +% spread(shot.minus, k) +% bias
  distance.saturating_add(spread(shot.handicap, k))
}

inline fn keep_lower(edit low: Lanes, shot: Words, xs: Lanes, ys: Lanes, biases: Lanes) {
  claim every k in 0..block {
    low[k] == min((old low)[k], lane_price(shot, k, xs[k], ys[k], biases[k]))
  }

  for k in 0..block {
    low[k] = min(low[k], lane_price(shot, k, xs[k], ys[k], biases[k]))
  }
}

pub inline fn widen<n>(best: [Lanes; n], edit lowest: [u16]) {
  require lowest.size == n * block
  claim every at, price in lowest { price == best[at / block][at % block] }

  for b in 0..n {
    for k in 0..block { lowest[b * block + k] = best[b][k] }
  }
}

simd fn price_tile<n>(rows: Rows, incoming: [Cue], leap: Penalty, edit lowest: [u16]) {
  require incoming.size == n * block, lowest.size == n * block
  claim every at, cue in incoming {
    lowest[at] == lowest_byte(rows.listed, rows.listed.size, cue, leap)
  }

  simd512.enable()
  spec shots = rows.listed
  size = rows.handicaps.size
  (twice_x, twice_y, minus_both) =
    (rows.twice_x[..size], rows.twice_y[..size], rows.minus_both[..size])
  for_framing = framing_prices(leap)
  var xs = [[u8(0); block]; n], ys = [[u8(0); block]; n], framings = [[u8(0); block]; n]
  for b in 0..n {
    invariant every c in 0..b {
      are_unpacked(cues_in(incoming, c), 2, xs[c], ys[c], framings[c])
    }

    unpack(incoming[b * block..][..block], 2, edit xs[b], edit ys[b], edit framings[b])
  }

  var best = [[u8(255); block]; n], start: Size = 0
  for framing, end in rows.ends {
    invariant start == start_of(rows.ends, framing)
    invariant every b in 0..n {
      are_lowest_bytes(best[b], shots, start, cues_in(incoming, b), leap)
    }

    prove is_run(shots, rows.ends, framing)
    var biases = [[u8(0); block]; n], low = [[u8(255); block]; n]
    for b in 0..n {
      invariant every c in 0..b { are_biases(biases[c], cues_in(incoming, c), framing) }

      set_biases(
        edit biases[b],
        xs[b],
        ys[b],
        framings[b],
        u8(framing),
        proof_only(cues_in(incoming, b)),
      )
    }

    for row, source in rows.order[start..end] {
      invariant every b in 0..n {
        are_lowest_lanes(low[b], shots, start, start + row, cues_in(incoming, b))
      }

      shot = Words {
        x: twice_x[source],
        y: twice_y[source],
        minus: minus_both[source],
        handicap: rows.handicaps[source],
      }

      for b in 0..n {
        invariant every c in 0..b {
          are_lowest_lanes(low[c], shots, start, start + row + 1, cues_in(incoming, c))
        }

        spec earlier = low[b]
        keep_lower(edit low[b], shot, xs[b], ys[b], biases[b])
        spec pass = Pass { shots, start, end: start + row, cues: cues_in(incoming, b) }
        proof shot_goes_by(pass, shot, xs[b], ys[b], framings[b], biases[b], earlier, low[b])
      }
    }

    for b in 0..n {
      invariant every c in 0..b {
        are_lowest_bytes(best[c], shots, end, cues_in(incoming, c), leap)
      }

      spec earlier = best[b]
      add_framing(edit best[b], low[b], framings[b], u8(framing), for_framing)
      spec pass = Pass { shots, start, end, cues: cues_in(incoming, b) }
      proof framing_is_added(
        pass,
        u8(framing),
        leap,
        for_framing,
        framings[b],
        low[b],
        earlier,
        best[b],
      )
    }

    start = end
  }

  widen(best, edit lowest)
}
