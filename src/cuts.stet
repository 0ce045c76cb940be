// The hot loop: at one beat, it prices the cut from every outgoing shot to every incoming one.
part proofs/cuts

import ./byte_cuts
import ./byte_prices { Departure, lists_present, lowest_byte, lowest_byte_is_lowest }
import ./grouped_cuts
import ./marks { Cue }
import ./player { block }
import ./prices { change_price }
import ./pricing { comfortable_steps, jump_distance, max_cut_cost }
import ./project { Penalties }

// How far the edit that ends with some shot is behind the cheapest one, up to `max_cut_cost`. A
// take is `absent` if none of its shots may end here.
pub const absent = max_cut_cost + 1
pub type Handicap = u16 where it <= absent

// Lists that are used again at each beat.
pub type Scratch {
  single: byte_cuts.Rows = byte_cuts.Rows(),
  grouped: grouped_cuts.Rows = grouped_cuts.Rows(),
  rows: List<Row> = [],
}

pub fn Scratch.new() -> Scratch { Scratch {} }

pub spec fn total_of(handicap: Int, outgoing: Cue, incoming: Cue, penalties: Penalties) -> Int {
  handicap + change_price(outgoing.look(), incoming.look(), penalties)
}

// No outgoing shot's handicap and cut come to less than `price`, and one's come to just that.
pub spec fn is_lowest(
  price: Int,
  handicaps: [Handicap],
  outgoing: [Cue],
  incoming: Cue,
  penalties: Penalties,
) -> Bool {
  opaque

  outgoing.size == handicaps.size
    and (every source, handicap in handicaps {
      handicap == absent or price <= total_of(handicap, outgoing[source], incoming, penalties)
    })
    and any source in 0..handicaps.size {
      handicaps[source] != absent
        and price == total_of(handicaps[source], outgoing[source], incoming, penalties)
    }
}

// Sets `lowest`, for each incoming cue, to the lowest handicap of an outgoing shot plus the cut
// from it.
pub simd fn cheapest_cuts(
  handicaps: [Handicap],
  outgoing: [Cue],
  incoming: [Cue],
  penalties: Penalties,
  edit lowest: [u16],
  edit scratch: Scratch,
) {
  require outgoing.size == handicaps.size, incoming.size == handicaps.size
  require lowest.size == handicaps.size, handicaps.size % block == 0
  proved require any handicap in handicaps { handicap != absent }
  claim every lane, cue in incoming { is_lowest(lowest[lane], handicaps, outgoing, cue, penalties) }

  // Bytes are nearly always enough at the usual prices. Where they weren't, it's done again.
  exact_limit = u16(min(penalties.jump, 254))
  if penalties.shift != 1 or exact_limit < min_useful_limit {
    lowest.fill(255)
  } else if outgoing.size < min_grouped {
    scratch.single.set(handicaps, outgoing)
    scratch.single.price(incoming, penalties.leap, edit lowest)
    proof bytes_are_exact(scratch.single.listed, handicaps, outgoing, incoming, penalties, lowest)
  } else {
    scratch.grouped.set(handicaps, outgoing)
    scratch.grouped.price(incoming, penalties.leap, edit lowest)

    // These bytes are the same ones, so they're exact for the same reason.
    proof bytes_are_exact(scratch.grouped.listed, handicaps, outgoing, incoming, penalties, lowest)
  }

  scratch.rows.clear()
  var first: Size = 0
  while first < incoming.size {
    invariant scratch.rows.is_empty()
      or are_rows_of(scratch.rows, handicaps, outgoing, handicaps.size)
    invariant every lane in 0..first {
      is_lowest(lowest[lane], handicaps, outgoing, incoming[lane], penalties)
    }

    invariant every lane in first..incoming.size {
      lowest[lane] > exact_limit
        or is_lowest(lowest[lane] + penalties.cut, handicaps, outgoing, incoming[lane], penalties)
    }

    edit prices = lowest[first..][..lanes]
    if prices.count(price => price > exact_limit) == 0 {
      for edit price in prices { price += u16(penalties.cut) }
    } else {
      if scratch.rows.is_empty() { list_rows(handicaps, outgoing, edit scratch.rows) }
      prices.copy_from(cheapest_cuts_in_block(scratch.rows, incoming[first..][..lanes], penalties))
      prove every lane in first..first + lanes {
        is_lowest(prices[lane - first], handicaps, outgoing, incoming[lane], penalties)
      } by {
        rows_are_exact(scratch.rows, handicaps, outgoing, incoming[lane], penalties)
      }
    }

    first += lanes
  }
}

// With a jump any cheaper than this, too many lanes would have to be done again.
const min_useful_limit = 60

// With fewer takes than this, sorting them into groups costs more than it saves.
const min_grouped = 1280

fn list_rows(handicaps: [Handicap], outgoing: [Cue], edit rows: List<Row>) {
  proved require rows.is_empty(), outgoing.size == handicaps.size
  claim are_rows_of(rows, handicaps, outgoing, handicaps.size)

  for source, handicap in handicaps {
    if handicap == absent { continue }
    cue = outgoing[source]
    rows.push(Row { handicap, framing: i16(cue.framing()), x: i16(cue.x()), y: i16(cue.y()) })
  }
}

// One vector of AVX-512, or two of AVX2.
const lanes = 32

// The ranges show that no sum in a lane overflows, so the loop needs no guards.
type FramingIndex = i16 where 0 <= it <= 4
type Position = i16 where 0 <= it <= 100

data Row { handicap: Handicap, framing: FramingIndex, x: Position, y: Position }

// Holds one incoming look in each lane, and runs every outgoing shot past them.
simd fn cheapest_cuts_in_block(rows: [Row], incoming: [Cue], penalties: Penalties) -> [u16; lanes] {
  require incoming.size == lanes
  claim every lane, cue in incoming { result[lane] == lowest_row(rows, rows.size, cue, penalties) }

  var framings = [FramingIndex(0); lanes], xs = [Position(0); lanes], ys = [Position(0); lanes]
  for lane in 0..lanes {
    framings[lane] = i16(incoming[lane].framing())
    xs[lane] = i16(incoming[lane].x())
    ys[lane] = i16(incoming[lane].y())
  }

  (cut, jump) = (u16(penalties.cut), u16(penalties.jump))
  (leap, shift) = (u16(penalties.leap), u16(penalties.shift))
  var lowest = [u16.max_value(); lanes]
  for at, row in rows {
    invariant every lane, cue in incoming { lowest[lane] == lowest_row(rows, at, cue, penalties) }

    base = row.handicap + cut
    for lane in 0..lanes {
      steps = (row.framing - framings[lane]).abs()
      distance = (row.x - xs[lane]).abs() + (row.y - ys[lane]).abs()
      is_jump = (steps == 0) & (distance <= jump_distance)
      excess = max(steps, comfortable_steps) - comfortable_steps
      total = base + (if is_jump { jump } else { 0 }) + leap * excess + shift * distance
      prove total == row_total(row, incoming[lane], penalties)
      lowest[lane] = min(lowest[lane], total)
    }
  }

  lowest
}
