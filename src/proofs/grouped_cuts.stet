part of grouped_cuts

// The sort

spec fn key_of(cue: Cue) -> Int { cue.framing() * positions + cue.x() }

spec fn is_packed(handicap: Handicap, cue: Cue, key: Key, packed: u16) -> Bool {
  key == (if handicap == absent { absent_key } else { key_of(cue) })
    and packed == min(handicap, 255) * 256 + cue.y()
}

spec fn count_of_key(keys: [Key], count: Int, key: Int) -> Int {
  claim result >= 0

  if count < 1 or count > keys.size { return 0 }
  count_of_key(keys, count - 1, key) + if keys[count - 1] == key { 1 } else { 0 }
}

// There's one group for each x below `limit` that some shot of this framing has.
spec fn are_groups_of(groups: [Group], framing: Int, limit: Int, counts: Places) -> Bool {
  base = framing * positions
  0 <= framing < framing_count
    and limit <= positions
    and (every group in groups { group.x < limit and group.size == counts[base + group.x] })
    and (every j in 0..groups.size {
      every i in 0..j { groups[i].x != groups[j].x }
    })
    and every key in base..base + limit {
      counts[key] == 0 or any group in groups { base + group.x == key }
    }
}

spec fn with_rows(row_keys: [Int], key: Int, count: Size) -> [Int] {
  opaque

  claim result.size == row_keys.size + count
  claim every row, each in result {
    each == if row < row_keys.size { row_keys[row] } else { key }
  }

  row_keys + range_list(0, count).map(_ => key)
}

// The rows with this key are the `count` from `start`.
spec fn has_rows(row_keys: [Int], key: Int, start: Int, count: Int) -> Bool {
  (count == 0 or (0 <= start and start + count <= row_keys.size))
    and every row, each in row_keys { (each == key) == (start <= row < start + count) }
}

spec fn are_laid_out(row_keys: [Int], limit: Int, starts: Places, counts: Places) -> Bool {
  limit <= absent_key
    and (every key in row_keys { 0 <= key < limit })
    and every key in 0..limit { has_rows(row_keys, key, starts[key], counts[key]) }
}

spec fn end_of_first(groups: [Group], count: Int, start: Int) -> Int {
  if 1 <= count <= groups.size { groups[count - 1].start + groups[count - 1].size } else { start }
}

// The first `count` groups follow each other from `start` to `end`, and each has its rows' key.
spec fn are_first_grouped(
  groups: [Group],
  count: Int,
  framing: Int,
  start: Int,
  end: Int,
  row_keys: [Int],
) -> Bool {
  0 <= start <= end <= row_keys.size
    and 0 <= count <= groups.size
    and end == end_of_first(groups, count, start)
    and every at in 0..count {
      group = groups[at]
      group.start == end_of_first(groups, at, start)
        and 0 <= group.start
        and group.start + group.size <= end
        and group.x < positions
        and every row in group.start..group.start + group.size {
          row_keys[row] == framing * positions + group.x
        }
    }
}

spec fn are_grouped(groups: [Group], framing: Int, start: Int, end: Int, row_keys: [Int]) -> Bool {
  opaque

  claim if result {
    0 <= start <= end <= row_keys.size and end == end_of_first(groups, groups.size, start)
  }

  are_first_grouped(groups, groups.size, framing, start, end, row_keys)
}

spec fn are_framings_grouped(
  groups: [List<Group>; framing_count],
  count: Int,
  ends: [Size; framing_count],
  row_keys: [Int],
) -> Bool {
  count <= framing_count and row_keys.size == start_of(ends, count) and every framing in 0..count {
    are_grouped(groups[framing], framing, start_of(ends, framing), ends[framing], row_keys)
  }
}

spec fn is_from(
  keys: [Key],
  unsorted: [u16],
  sorted: [u16],
  row: Int,
  key: Int,
  source: Int,
) -> Bool {
  0 <= source < min(keys.size, unsorted.size)
    and 0 <= row < sorted.size
    and keys[source] == key
    and sorted[row] == unsorted[source]
}

// Each row came from a shot with its key, and each shot that isn't absent went to a row.
spec fn are_sorted(
  keys: [Key],
  unsorted: [u16],
  row_keys: [Int],
  sources: [Int],
  sorted: [u16],
) -> Bool {
  sources.size == row_keys.size
    and (every row, key in row_keys { is_from(keys, unsorted, sorted, row, key, sources[row]) })
    and every source, key in keys { key == absent_key or sources.has(source) }
}

spec fn departures(handicaps: [Handicap], outgoing: [Cue], sources: [Int]) -> [Departure] {
  sources.map(source => Departure {
    handicap: handicaps.get(source) else absent,
    cue: outgoing.get(source) else Cue.blank(),
  })
}

spec fn are_rows_of(
  listed: [Departure],
  row_keys: [Int],
  handicaps: [u32],
  ys: [Position],
) -> Bool {
  listed.size == row_keys.size and every row, shot in listed {
    row < min(handicaps.size, ys.size)
      and key_of(shot.cue) == row_keys[row]
      and is_fourfold(handicaps[row], min(shot.handicap, 255))
      and ys[row] == shot.cue.y()
  }
}

proof fn rows_are_right(
  handicaps: [Handicap],
  outgoing: [Cue],
  keys: [Key],
  unsorted: [u16],
  row_keys: [Int],
  sources: [Int],
  sorted: [u16],
  sorted_handicaps: [u32],
  ys: [Position],
) {
  require outgoing.size == handicaps.size,
    keys.size == handicaps.size,
    unsorted.size == handicaps.size
  require every source, key in keys {
    is_packed(handicaps[source], outgoing[source], key, unsorted[source])
  }

  require are_sorted(keys, unsorted, row_keys, sources, sorted),
    every key in row_keys { key < absent_key }
  require sorted.size <= min(sorted_handicaps.size, ys.size)
  require every row, packed in sorted {
    is_fourfold(sorted_handicaps[row], packed / 256) and ys[row] == packed % positions
  }

  spec listed = departures(handicaps, outgoing, sources)
  claim lists_present(listed, handicaps, outgoing),
    are_rows_of(listed, row_keys, sorted_handicaps, ys)
}

// The prices

proof fn group_has_its_shots(rows: Rows, framing: Int, at: Int) {
  require 0 <= framing < framing_count, 0 <= at < rows.groups[framing].size

  spec group = rows.groups[framing][at]
  claim group.start == end_of_first(rows.groups[framing], at, start_of(rows.ends, framing))
  claim 0 <= group.start, group.start + group.size <= rows.listed.size
  claim every row in group.start..group.start + group.size {
    rows.listed[row].cue.framing() == framing and rows.listed[row].cue.x() == group.x
  }
}

spec fn are_apart(distances: Lanes, ys: Lanes, y: Int) -> Bool {
  opaque

  every k in 0..block {
    ys[k] >= positions or y >= positions or distances[k] == (ys[k] - y).abs()
  }
}

spec fn are_distances(distances: Tile, ys: Tile, y: Int) -> Bool {
  every b in 0..tile_blocks { are_apart(distances[b], ys[b], y) }
}

spec fn are_clearances(kept_clear: Lanes, cues: [Cue], framing: Int) -> Bool {
  opaque

  cues.size == block and every k, cue in cues {
    kept_clear[k] == if cue.framing() == framing { clearance } else { 0 }
  }
}

spec fn are_across(across: Lanes, xs: Lanes, kept_clear: Lanes, x: u8) -> Bool {
  opaque

  every k in 0..block { across[k] == (256 + apart(xs[k], x) - kept_clear[k]) % 256 }
}

proof fn shot_goes_by(
  pass: Pass,
  xs: Lanes,
  ys: Lanes,
  kept_clear: Lanes,
  across: Lanes,
  down: Lanes,
  behind: Lanes,
  earlier: Lanes,
  low: Lanes,
) {
  require 0 <= pass.start <= pass.end < pass.shots.size

  spec shot = pass.shots[pass.end]

  require are_positions(pass.cues, 1, xs, ys),
    are_clearances(kept_clear, pass.cues, shot.cue.framing())
  require are_across(across, xs, kept_clear, u8(shot.cue.x())), are_apart(down, ys, shot.cue.y())
  require every k in 0..block { behind[k] == min(shot.handicap, 255) }
  require are_lowest_lanes(earlier, pass.shots, pass.start, pass.end, pass.cues)
  require every k in 0..block {
    low[k] == min(earlier[k], (across[k] + down[k]) % 256 + behind[k])
  }

  claim are_lowest_lanes(low, pass.shots, pass.start, pass.end + 1, pass.cues)
}
