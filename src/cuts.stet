// The hot loop: at one beat, it prices the cut from every outgoing shot to every incoming one.
import ./pricing { comfortable_steps, cut_cost, jump_distance, max_cut_cost }
import ./project { Look, Penalties }

// This leaves room to add a cut, and is far more than the longest song can cost.
pub type Cost = Int where 0 <= it <= 1 << 62

// A shot that may end at this beat: what the edit has cost so far, and how its last frame looks.
pub data Outgoing { cost: Cost, look: Look }

// Returns, for each incoming look, the lowest cost of an outgoing shot plus the cut from it.
pub fn cheapest_cuts(outgoing: [Outgoing], incoming: [Look], penalties: Penalties) -> List<Int> {
  require outgoing.size > 0
  tested claim same as plain_cheapest_cuts

  // Totals need 64 bits, but their differences don't. A shot that's behind the leader by the price
  // of the dearest cut can't beat it, so capping its handicap there changes no answer.
  leader = outgoing.min_by(shot => shot.cost) else panic("there is an outgoing shot")
  rows = outgoing.map(shot => Row {
    handicap: i16(min(shot.cost - leader.cost, max_cut_cost)),
    framing: i16(Int(shot.look.framing)),
    x: i16(shot.look.x),
    y: i16(shot.look.y),
  })

  var costs = List<Int>()
  costs.reserve(incoming.size)
  for block in incoming.chunks(lanes) {
    lowest = cheapest_cuts_in_block(rows, block, penalties)
    for lane in 0..block.size { costs.push(leader.cost + lowest[lane]) }
  }

  costs
}

fn plain_cheapest_cuts(outgoing: [Outgoing], incoming: [Look], penalties: Penalties) -> List<Int> {
  require outgoing.size > 0

  incoming.map(look => {
    totals = outgoing.map(shot => shot.cost + cut_cost(shot.look, look, penalties))
    totals.min() else panic("there is an outgoing shot")
  })
}

// One vector of AVX-512, or two of AVX2.
const lanes = 32

// The ranges show that no sum in a lane overflows, so the loop needs no guards.
type Handicap = i16 where 0 <= it <= max_cut_cost
type FramingIndex = i16 where 0 <= it <= 4
type Position = i16 where 0 <= it <= 100

data Row { handicap: Handicap, framing: FramingIndex, x: Position, y: Position }

// Holds one incoming look in each lane, and runs every outgoing shot past them.
simd fn cheapest_cuts_in_block(rows: [Row], block: [Look], penalties: Penalties) -> [u16; lanes] {
  require block.size <= lanes

  var framings = [FramingIndex(0); lanes], xs = [Position(0); lanes], ys = [Position(0); lanes]
  for lane, look in block {
    (framings[lane], xs[lane], ys[lane]) = (i16(Int(look.framing)), i16(look.x), i16(look.y))
  }

  (cut, jump) = (u16(penalties.cut), u16(penalties.jump))
  (leap, shift) = (u16(penalties.leap), u16(penalties.shift))
  var lowest = [u16.max_value(); lanes]
  for row in rows {
    base = u16(row.handicap) + cut
    for lane in 0..lanes {
      steps = (row.framing - framings[lane]).abs()
      distance = (row.x - xs[lane]).abs() + (row.y - ys[lane]).abs()
      is_jump = (steps == 0) & (distance <= jump_distance)
      excess = max(steps, comfortable_steps) - comfortable_steps
      total = base + (if is_jump { jump } else { 0 }) + leap * excess + shift * distance
      lowest[lane] = min(lowest[lane], total)
    }
  }

  lowest
}
