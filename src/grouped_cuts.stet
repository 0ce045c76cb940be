// Gives the prices that byte_cuts.stet does, when there are so many outgoing shots that several
// have the same framing and the same x. Those share the work on the distance across, and the
// distance down comes from a table, which leaves three steps in each lane for each cut.
import cpu/simd512
import ./byte_cuts {
  apart, clearance, fourfold, framing_count, framing_prices, sized, spread, tile_blocks,
}
import ./cuts { Handicap, absent }
import ./marks { Cue }
import ./player { block }
import ./project { Penalty }

pub const tile = tile_blocks * block

// Every value that a cue has room for.
const positions = 128

type Position = u8 where it < positions

// A run of rows with the same x.
data Group { x: u8, size: Size }

pub type Rows {
  // The outgoing shots that aren't absent, by framing and then by group.
  handicaps: List<u32> = [],
  ys: List<Position> = [],
  groups: [List<Group>; framing_count] = [[], [], [], [], []],

  // For sorting them. A shot's y and its handicap are packed together, so they move in one step.
  keys: List<Key> = [],
  unsorted: List<u16> = [],
  sorted: List<u16> = [],
}

// A framing and an x together, or else `absent_key`.
const absent_key = 8 * positions
type Key = u16 where it <= absent_key

pub fn Rows.new() -> Rows { Rows {} }

// This is a counting sort.
pub simd fn Rows.set(edit self, handicaps: [Handicap], outgoing: [Cue]) {
  require outgoing.size == handicaps.size

  simd512.enable()
  size = outgoing.size
  edit keys = sized(edit @keys, size, Key(0))
  edit unsorted = sized(edit @unsorted, size, u16(0))
  for source, cue in outgoing {
    key = u16(cue.framing() * positions + cue.x())
    keys[source] = if handicaps[source] == absent { absent_key } else { key }
    unsorted[source] = min(handicaps[source], 255) * 256 + u16(cue.y())
  }

  var places = [0; absent_key + 1], end: Size = 0
  for key in keys { places[Int(key)] += 1 }
  for framing, edit groups in @groups {
    end = lay_out(end, edit places[framing * positions..][..positions], edit groups)
  }

  places[absent_key] = end
  edit sorted = sized(edit @sorted, size, u16(0))
  for source, key in keys {
    sorted[places[Int(key)]] = unsorted[source]
    places[Int(key)] += 1
  }

  edit sorted_handicaps = sized(edit @handicaps, size, u32(0))
  edit ys = sized(edit @ys, size, Position(0))
  for row, packed in sorted {
    (sorted_handicaps[row], ys[row]) = (fourfold(packed / 256), u8(packed % positions))
  }
}

// Turns the count of each x into the row where its group starts, and returns where the last ends.
fn lay_out(start: Size, edit places: [Int], edit groups: List<Group>) -> Size {
  groups.clear()
  for x, count in places {
    if count > 0 { groups.push(Group { x: u8(x), size: count }) }
  }

  // Loops of the same length in a row are easier on the branch predictor.
  groups.sort_by_int(group => group.size)
  var end = start
  for group in groups { (places[Int(group.x)], end) = (end, end + group.size) }
  end
}

pub simd fn Rows.price(self, incoming: [Cue], leap: Penalty, edit lowest: [u16]) {
  require lowest.size == incoming.size, incoming.size >= tile

  simd512.enable()
  for_framing = framing_prices(leap)
  var down = [[[u8(0); block]; tile_blocks]; positions]
  for next in 0..incoming.size by tile {
    first = min(next, incoming.size - tile)  // The last tile may overlap the one before it.
    cues = incoming[first..][..tile]
    edit prices = lowest[first..][..tile]
    var xs = [[u8(0); block]; tile_blocks], ys = [[u8(0); block]; tile_blocks]
    var framings = [[u8(0); block]; tile_blocks], best = [[u8(255); block]; tile_blocks]
    for b in 0..tile_blocks {
      for k in 0..block { xs[b][k] = u8(cues[b * block + k].x()) }
      for k in 0..block { ys[b][k] = u8(cues[b * block + k].y()) }
      for k in 0..block { framings[b][k] = u8(cues[b * block + k].framing()) }
    }

    for y in 0..=100 {
      for b in 0..tile_blocks {
        for k in 0..block { down[y][b][k] = apart(ys[b][k], u8(y)) }
      }
    }

    var start: Size = 0
    for framing, groups in @groups {
      var kept_clear = [[u8(0); block]; tile_blocks], low = [[u8(255); block]; tile_blocks]
      for b in 0..tile_blocks {
        for k in 0..block {
          kept_clear[b][k] = if framings[b][k] == u8(framing) { clearance } else { 0 }
        }
      }

      for group in groups {
        var across = [[u8(0); block]; tile_blocks]
        for b in 0..tile_blocks {
          for k in 0..block { across[b][k] = apart(xs[b][k], group.x) -% kept_clear[b][k] }
        }

        handicaps = @handicaps[start..][..group.size]
        for row, y in @ys[start..][..group.size] {
          (handicap, distances) = (handicaps[row], down[Int(y)][..])
          var behind = [u8(0); block]
          for k in 0..block { behind[k] = spread(handicap, k) }
          for b in 0..tile_blocks {
            for k in 0..block {
              distance = across[b][k] +% distances[b][k]
              low[b][k] = min(low[b][k], distance.saturating_add(behind[k]))
            }
          }
        }

        start += group.size
      }

      for b in 0..tile_blocks {
        for k in 0..block {
          extra = for_framing[apart(framings[b][k], u8(framing)) % 16]
          best[b][k] = min(best[b][k], low[b][k].saturating_add(extra))
        }
      }
    }

    for b in 0..tile_blocks {
      for k in 0..block { prices[b * block + k] = best[b][k] }
    }
  }
}
