// Gives the prices that byte_cuts.stet does, when there are so many outgoing shots that several
// have the same framing and the same x. Those share the work on the distance across, and the
// distance down comes from a table, which leaves three steps in each lane for each cut.
part proofs/grouped_cuts

import cpu/simd512
import ./byte_cuts {
  Lanes, Pass, add_framing, apart, are_lowest_bytes, are_lowest_lanes, are_positions, are_unpacked,
  clearance, cues_in, fourfold, framing_count, framing_is_added, framing_prices, is_fourfold, sized,
  spread, start_of, tile_blocks, unpack, widen,
}
import ./byte_prices { Departure, lists_present, lowest_byte }
import ./cuts { Handicap, absent }
import ./marks { Cue }
import ./player { block }
import ./project { Penalty }

pub const tile = tile_blocks * block

// Every value that a cue has room for.
const positions = 128

type Position = u8 where it < positions

// A run of rows with the same x.
data Group { x: u8, size: Size, start: ProofOnly<Int> = proof_only(0) }

pub type Rows {
  // The outgoing shots that aren't absent, by framing and then by group.
  handicaps: List<u32> = [],
  ys: List<Position> = [],
  groups: [List<Group>; framing_count] = [[], [], [], [], []],

  // For sorting them. A shot's y and its handicap are packed together, so they move in one step.
  keys: List<Key> = [],
  unsorted: List<u16> = [],
  sorted: List<u16> = [],

  // For proofs, each row's shot and its key, and where each framing's rows end.
  pub readonly listed: ProofOnly<List<Departure>> = proof_only([]),
  row_keys: ProofOnly<List<Int>> = proof_only([]),
  ends: ProofOnly<[Size; framing_count]> = proof_only([0; framing_count]),
}
  claim are_framings_grouped(@groups, framing_count, @ends, @row_keys)
  claim are_rows_of(@listed, @row_keys, @handicaps, @ys)

// A framing and an x together, or else `absent_key`.
const absent_key = 8 * positions
type Key = u16 where it <= absent_key

pub fn Rows.new() -> Rows { Rows {} }

// For each key, how many shots have it, and later the row where the next of those goes.
type Places = [Int; absent_key + 1]

// This is a counting sort.
pub simd fn Rows.set(edit self, handicaps: [Handicap], outgoing: [Cue]) {
  require outgoing.size == handicaps.size
  claim lists_present(@listed, handicaps, outgoing)

  simd512.enable()
  size = outgoing.size
  edit keys = sized(edit @keys, size, Key(0))
  edit unsorted = sized(edit @unsorted, size, u16(0))
  for source, cue in outgoing {
    key = u16(cue.framing() * positions + cue.x())
    keys[source] = if handicaps[source] == absent { absent_key } else { key }
    unsorted[source] = min(handicaps[source], 255) * 256 + u16(cue.y())
  }

  var places = [0; absent_key + 1]
  count_keys(keys, edit places)
  (@row_keys, @ends) = lay_out_all(edit places, edit @groups)
  edit sorted = sized(edit @sorted, size, u16(0))
  sources = move_to_rows(keys, unsorted, edit places, edit sorted, @row_keys)
  edit sorted_handicaps = sized(edit @handicaps, size, u32(0))
  edit ys = sized(edit @ys, size, Position(0))
  for row, packed in sorted {
    (sorted_handicaps[row], ys[row]) = (fourfold(packed / 256), u8(packed % positions))
  }

  @listed = proof_only(departures(handicaps, outgoing, sources))
  proof rows_are_right(
    handicaps, outgoing, keys, unsorted, @row_keys, sources, sorted, @handicaps, @ys,
  )
}

inline fn count_keys(keys: [Key], edit places: Places) {
  proved require every key in 0..absent_key { places[key] == 0 }
  claim every key in 0..absent_key { places[key] == count_of_key(keys, keys.size, key) }

  for key in keys { places[Int(key)] += 1 }
}

// Turns each count into the row where its group starts. The absent shots go last.
inline fn lay_out_all(
  edit places: Places,
  edit groups: [List<Group>; framing_count],
) -> (ProofOnly<List<Int>>, ProofOnly<[Size; framing_count]>) {
  proved require every key in 0..absent_key { places[key] >= 0 }
  claim are_framings_grouped(groups, framing_count, result.1, result.0)
  claim are_laid_out(result.0, framing_count * positions, places, old places)
  claim places[absent_key] == result.0.size

  spec counts = places
  var row_keys: ProofOnly<List<Int>> = proof_only([])
  var ends = [Size(0); framing_count], end: Size = 0
  for framing in 0..framing_count {
    invariant every key in framing * positions..absent_key { places[key] == counts[key] }

    list_groups(framing, places, edit groups[framing])
    end = lay_out(framing, end, edit places, edit groups[framing], edit row_keys)
    ends[framing] = end
  }

  places[absent_key] = end
  (row_keys, proof_only(ends))
}

fn list_groups(framing: Size, counts: Places, edit groups: List<Group>) {
  require framing < framing_count
  proved require every key in framing * positions..absent_key { counts[key] >= 0 }
  claim are_groups_of(groups, framing, positions, counts)

  groups.clear()
  for x in 0..positions {
    count = counts[framing * positions + x]
    if count > 0 { groups.push(Group { x: u8(x), size: count }) }
  }

  // Loops of the same length in a row are easier on the branch predictor.
  groups.sort_by_int(group => group.size)
}

// Gives each group of a framing its rows, and returns where the last ends.
fn lay_out(
  framing: Size,
  start: Size,
  edit places: Places,
  edit groups: List<Group>,
  edit row_keys: ProofOnly<List<Int>>,
) -> Size {
  require framing < framing_count
  proved require start == row_keys.size, are_groups_of(groups, framing, positions, places)
  proved require every key in row_keys { key < framing * positions }
  claim result == row_keys.size, (old row_keys).is_prefix_of(row_keys)
  claim are_grouped(groups, framing, start, result, row_keys)
  claim every row in start..result {
    framing * positions <= row_keys[row] < framing * positions + positions
  }

  claim every key in 0..absent_key {
    if framing * positions <= key < framing * positions + positions {
      has_rows(row_keys, key, places[key], (old places)[key])
    } else {
      places[key] == (old places)[key]
    }
  }

  spec given = groups
  spec counts = places
  spec base = framing * positions
  var end = start
  for at in 0..groups.size {
    invariant end == row_keys.size, (old row_keys).is_prefix_of(row_keys), groups.size == given.size
    invariant every row in start..end {
      any i in 0..at { row_keys[row] == base + given[i].x }
    }

    invariant every i in 0..at {
      has_rows(row_keys, base + given[i].x, places[base + given[i].x], given[i].size)
    }

    invariant every key in 0..absent_key {
      places[key] == counts[key] or any i in 0..at { key == base + given[i].x }
    }

    (key, size) = (framing * positions + groups[at].x, groups[at].size)
    groups[at].start = proof_only(end)
    row_keys = proof_only(with_rows(row_keys, key, size))
    (places[key], end) = (end, end + size)
  }

  end
}

// Returns, for proofs, the shot that each row came from.
inline fn move_to_rows(
  keys: [Key],
  unsorted: [u16],
  edit places: Places,
  edit sorted: [u16],
  row_keys: ProofOnly<List<Int>>,
) -> ProofOnly<List<Int>> {
  proved require places[absent_key] == row_keys.size, unsorted.size == keys.size
  proved require every key in keys { key < framing_count * positions or key == absent_key }
  proved require every key in row_keys { 0 <= key < framing_count * positions }
  proved require every key in 0..framing_count * positions {
    has_rows(row_keys, key, places[key], count_of_key(keys, keys.size, key))
  }

  claim are_sorted(keys, unsorted, row_keys, result, sorted)

  spec starts = places
  spec var sources = row_keys
  for source, key in keys {
    invariant sources.size == row_keys.size, places[absent_key] >= row_keys.size
    invariant every each in 0..framing_count * positions {
      places[each] == starts[each] + count_of_key(keys, source, each)
    }

    invariant every row, each in row_keys {
      row >= places[each] or is_from(keys, unsorted, sorted, row, each, sources[row])
    }

    invariant every done in 0..source {
      keys[done] == absent_key
        or any row in 0..row_keys.size { row < places[row_keys[row]] and sources[row] == done }
    }

    row = places[Int(key)]
    sorted[row] = unsorted[source]
    places[Int(key)] += 1
    spec sources = if key == absent_key { sources } else { sources.with_item_at(row, source) }
  }

  proof_only(sources)
}

pub simd fn Rows.price(self, incoming: [Cue], leap: Penalty, edit lowest: [u16]) {
  require lowest.size == incoming.size, incoming.size >= tile
  claim every at, cue in incoming { lowest[at] == lowest_byte(@listed, @listed.size, cue, leap) }

  simd512.enable()
  var down = [[[u8(0); block]; tile_blocks]; positions], done: Size = 0
  while done < incoming.size {
    first = min(done, incoming.size - tile)  // The last tile may overlap the one before it.
    @price_tile(incoming[first..][..tile], leap, edit down, edit lowest[first..][..tile])
    done = first + tile
  }
}

type Tile = [Lanes; tile_blocks]

// `down` is room for the distance from each y to each incoming shot's.
inline fn Rows.price_tile(
  self,
  cues: [Cue],
  leap: Penalty,
  edit down: [Tile; positions],
  edit lowest: [u16],
) {
  require cues.size == tile, lowest.size == tile
  claim every at, cue in cues { lowest[at] == lowest_byte(@listed, @listed.size, cue, leap) }

  spec shots = @listed
  for_framing = framing_prices(leap)
  var xs = [[u8(0); block]; tile_blocks], ys = [[u8(0); block]; tile_blocks]
  var framings = [[u8(0); block]; tile_blocks], best = [[u8(255); block]; tile_blocks]
  for b in 0..tile_blocks {
    invariant every c in 0..b { are_unpacked(cues_in(cues, c), 1, xs[c], ys[c], framings[c]) }

    unpack(cues[b * block..][..block], 1, edit xs[b], edit ys[b], edit framings[b])
  }

  for y in 0..101 {
    invariant every done in 0..y { are_distances(down[done], ys, done) }

    set_distances(edit down[y], ys, u8(y))
  }

  var start: Size = 0
  for framing, groups in @groups {
    invariant start == start_of(@ends, framing)
    invariant every b in 0..tile_blocks {
      are_lowest_bytes(best[b], shots, start, cues_in(cues, b), leap)
    }

    spec first = start
    var kept_clear = [[u8(0); block]; tile_blocks], low = [[u8(255); block]; tile_blocks]
    for b in 0..tile_blocks {
      invariant every c in 0..b { are_clearances(kept_clear[c], cues_in(cues, c), framing) }

      set_clearances(edit kept_clear[b], framings[b], u8(framing))
    }

    for at, group in groups {
      invariant start == end_of_first(groups, at, first), first <= start

      proof group_has_its_shots(self, framing, at)
      var across = [[u8(0); block]; tile_blocks]
      for b in 0..tile_blocks {
        invariant every c in 0..b { are_across(across[c], xs[c], kept_clear[c], group.x) }

        set_across(edit across[b], xs[b], kept_clear[b], group.x)
      }

      handicaps = @handicaps[start..][..group.size]
      for row, y in @ys[start..][..group.size] {
        invariant every b in 0..tile_blocks {
          are_lowest_lanes(low[b], shots, first, start + row, cues_in(cues, b))
        }

        (handicap, distances) = (handicaps[row], down[Int(y)][..])
        var behind = [u8(0); block]
        for k in 0..block { behind[k] = spread(handicap, k) }
        for b in 0..tile_blocks {
          invariant every c in 0..b {
            are_lowest_lanes(low[c], shots, first, start + row + 1, cues_in(cues, c))
          }

          spec earlier = low[b]
          keep_lower(edit low[b], across[b], distances[b], behind)
          spec pass = Pass { shots, start: first, end: start + row, cues: cues_in(cues, b) }
          proof shot_goes_by(
            pass,
            xs[b],
            ys[b],
            kept_clear[b],
            across[b],
            distances[b],
            behind,
            earlier,
            low[b],
          )
        }
      }

      start += group.size
    }

    for b in 0..tile_blocks {
      invariant every c in 0..b {
        are_lowest_bytes(best[c], shots, start, cues_in(cues, c), leap)
      }

      spec earlier = best[b]
      add_framing(edit best[b], low[b], framings[b], u8(framing), for_framing)
      spec pass = Pass { shots, start: first, end: start, cues: cues_in(cues, b) }
      proof framing_is_added(
        pass,
        u8(framing),
        leap,
        for_framing,
        framings[b],
        low[b],
        earlier,
        best[b],
      )
    }
  }

  widen(best, edit lowest)
}

inline fn set_distances(edit distances: Tile, ys: Tile, y: u8) {
  claim are_distances(distances, ys, y)

  for b in 0..tile_blocks { set_apart(edit distances[b], ys[b], y) }
}

inline fn set_apart(edit distances: Lanes, ys: Lanes, y: u8) {
  claim are_apart(distances, ys, y)

  for k in 0..block { distances[k] = apart(ys[k], y) }
}

inline fn set_clearances(edit kept_clear: Lanes, framings: Lanes, framing: u8) {
  claim every k in 0..block {
    kept_clear[k] == if framings[k] == framing { clearance } else { 0 }
  }

  for k in 0..block {
    kept_clear[k] = if framings[k] == framing { clearance } else { 0 }
  }
}

inline fn set_across(edit across: Lanes, xs: Lanes, kept_clear: Lanes, x: u8) {
  claim are_across(across, xs, kept_clear, x)

  for k in 0..block { across[k] = apart(xs[k], x) -% kept_clear[k] }
}

inline fn keep_lower(edit low: Lanes, across: Lanes, down: Lanes, behind: Lanes) {
  claim every k in 0..block {
    low[k] == min((old low)[k], (across[k] + down[k]) % 256 + behind[k])
  }

  for k in 0..block {
    low[k] = min(low[k], (across[k] +% down[k]).saturating_add(behind[k]))
  }
}
