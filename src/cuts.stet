// The hot loop: at one beat, it prices the cut from every outgoing shot to every incoming one.
import ./byte_cuts
import ./grouped_cuts
import ./marks { Cue }
import ./player { block }
import ./pricing { comfortable_steps, cut_cost, jump_distance, max_cut_cost }
import ./project { Penalties }

// How far the edit that ends with some shot is behind the cheapest one, up to `max_cut_cost`. A
// take is `absent` if none of its shots may end here.
pub const absent = max_cut_cost + 1
pub type Handicap = u16 where it <= absent

// Lists that are used again at each beat.
pub type Scratch {
  single: byte_cuts.Rows = byte_cuts.Rows(),
  grouped: grouped_cuts.Rows = grouped_cuts.Rows(),
  rows: List<Row> = [],
}

pub fn Scratch.new() -> Scratch { Scratch {} }

// Sets `lowest`, for each incoming cue, to the lowest handicap of an outgoing shot plus the cut
// from it.
pub simd fn cheapest_cuts(
  handicaps: [Handicap],
  outgoing: [Cue],
  incoming: [Cue],
  penalties: Penalties,
  edit lowest: [u16],
  edit scratch: Scratch,
) {
  require outgoing.size == handicaps.size, incoming.size == handicaps.size
  require lowest.size == handicaps.size, handicaps.size % block == 0
  tested claim same as plain_cheapest_cuts except [scratch]

  // Bytes are nearly always enough at the usual prices. Where they weren't, it's done again.
  exact_limit = u16(min(penalties.jump, 254))
  if penalties.shift != 1 or exact_limit < min_useful_limit {
    lowest.fill(255)
  } else if outgoing.size < min_grouped {
    scratch.single.set(handicaps, outgoing)
    scratch.single.price(incoming, penalties.leap, edit lowest)
  } else {
    scratch.grouped.set(handicaps, outgoing)
    scratch.grouped.price(incoming, penalties.leap, edit lowest)
  }

  scratch.rows.clear()
  for first in 0..incoming.size by lanes {
    edit prices = lowest[first..][..lanes]
    if prices.count(price => price > exact_limit) == 0 {
      for edit price in prices { price += u16(penalties.cut) }
    } else {
      if scratch.rows.is_empty() { list_rows(handicaps, outgoing, edit scratch.rows) }
      prices.copy_from(cheapest_cuts_in_block(scratch.rows, incoming[first..][..lanes], penalties))
    }
  }
}

// With a jump any cheaper than this, too many lanes would have to be done again.
const min_useful_limit = 60

// With fewer takes than this, sorting them into groups costs more than it saves.
const min_grouped = 1280

fn list_rows(handicaps: [Handicap], outgoing: [Cue], edit rows: List<Row>) {
  for source, handicap in handicaps {
    if handicap == absent { continue }
    cue = outgoing[source]
    rows.push(Row { handicap, framing: i16(cue.framing()), x: i16(cue.x()), y: i16(cue.y()) })
  }
}

fn plain_cheapest_cuts(
  handicaps: [Handicap],
  outgoing: [Cue],
  incoming: [Cue],
  penalties: Penalties,
  edit lowest: [u16],
) {
  require outgoing.size == handicaps.size, incoming.size == handicaps.size
  require lowest.size == handicaps.size, handicaps.size % block == 0

  for lane, cue in incoming {
    var totals = List<Int>()
    for source, handicap in handicaps {
      if handicap == absent { continue }
      totals.push(handicap + cut_cost(outgoing[source].look(), cue.look(), penalties))
    }

    lowest[lane] = u16(totals.min() else panic("there is an outgoing shot"))
  }
}

// One vector of AVX-512, or two of AVX2.
const lanes = 32

// The ranges show that no sum in a lane overflows, so the loop needs no guards.
type FramingIndex = i16 where 0 <= it <= 4
type Position = i16 where 0 <= it <= 100

data Row { handicap: Handicap, framing: FramingIndex, x: Position, y: Position }

// Holds one incoming look in each lane, and runs every outgoing shot past them.
simd fn cheapest_cuts_in_block(rows: [Row], incoming: [Cue], penalties: Penalties) -> [u16; lanes] {
  require incoming.size == lanes

  var framings = [FramingIndex(0); lanes], xs = [Position(0); lanes], ys = [Position(0); lanes]
  for lane in 0..lanes {
    framings[lane] = i16(incoming[lane].framing())
    xs[lane] = i16(incoming[lane].x())
    ys[lane] = i16(incoming[lane].y())
  }

  (cut, jump) = (u16(penalties.cut), u16(penalties.jump))
  (leap, shift) = (u16(penalties.leap), u16(penalties.shift))
  var lowest = [u16.max_value(); lanes]
  for row in rows {
    base = row.handicap + cut
    for lane in 0..lanes {
      steps = (row.framing - framings[lane]).abs()
      distance = (row.x - xs[lane]).abs() + (row.y - ys[lane]).abs()
      is_jump = (steps == 0) & (distance <= jump_distance)
      excess = max(steps, comfortable_steps) - comfortable_steps
      total = base + (if is_jump { jump } else { 0 }) + leap * excess + shift * distance
      lowest[lane] = min(lowest[lane], total)
    }
  }

  lowest
}
