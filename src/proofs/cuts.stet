part of cuts

proof fn byte_is_exact(
  listed: [Departure],
  handicaps: [Handicap],
  outgoing: [Cue],
  incoming: Cue,
  penalties: Penalties,
) {
  require penalties.shift == 1, lists_present(listed, handicaps, outgoing)

  spec byte = lowest_byte(listed, listed.size, incoming, penalties.leap)

  require byte <= min(penalties.jump, 254)

  claim is_lowest(byte + penalties.cut, handicaps, outgoing, incoming, penalties)

  lowest_byte_is_lowest(listed, listed.size, incoming, penalties.leap)
}

proof fn bytes_are_exact(
  listed: [Departure],
  handicaps: [Handicap],
  outgoing: [Cue],
  incoming: [Cue],
  penalties: Penalties,
  bytes: [u16],
) {
  require penalties.shift == 1,
    lists_present(listed, handicaps, outgoing),
    bytes.size == incoming.size
  require every lane, cue in incoming {
    bytes[lane] == lowest_byte(listed, listed.size, cue, penalties.leap)
  }

  claim every lane, cue in incoming {
    if bytes[lane] <= min(penalties.jump, 254) {
      is_lowest(bytes[lane] + penalties.cut, handicaps, outgoing, cue, penalties)
    }
  } by {
    byte_is_exact(listed, handicaps, outgoing, cue, penalties)
  }
}

spec fn is_row_of(row: Row, handicap: Handicap, cue: Cue) -> Bool {
  handicap != absent
    and row.handicap == handicap
    and row.framing == cue.framing()
    and row.x == cue.x()
    and row.y == cue.y()
}

// The rows are the first `count` outgoing shots, without those that are absent.
spec fn are_rows_of(rows: [Row], handicaps: [Handicap], outgoing: [Cue], count: Int) -> Bool {
  outgoing.size == handicaps.size
    and count <= handicaps.size
    and (every row in rows {
      any source in 0..count { is_row_of(row, handicaps[source], outgoing[source]) }
    })
    and every source in 0..count {
      handicaps[source] == absent
        or any row in rows { is_row_of(row, handicaps[source], outgoing[source]) }
    }
}

spec fn row_total(row: Row, incoming: Cue, penalties: Penalties) -> Int {
  claim result < 65_535

  steps = (Int(row.framing) - Int(incoming.framing())).abs()
  distance = (Int(row.x) - Int(incoming.x())).abs() + (Int(row.y) - Int(incoming.y())).abs()
  for_framing = if steps == 0 and distance <= 20 {
    penalties.jump
  } else {
    penalties.leap * max(steps - 2, 0)
  }

  row.handicap + penalties.cut + for_framing + penalties.shift * distance
}

spec fn lowest_row(rows: [Row], count: Int, incoming: Cue, penalties: Penalties) -> Int {
  if count < 1 or count > rows.size { return 65_535 }
  min(
    lowest_row(rows, count - 1, incoming, penalties),
    row_total(rows[count - 1], incoming, penalties),
  )
}

proof fn lowest_row_is_lowest(rows: [Row], count: Int, incoming: Cue, penalties: Penalties) {
  require 1 <= count <= rows.size

  spec lowest = lowest_row(rows, count, incoming, penalties)
  claim every at in 0..count { lowest <= row_total(rows[at], incoming, penalties) }
  claim any at in 0..count { lowest == row_total(rows[at], incoming, penalties) }

  if count > 1 { lowest_row_is_lowest(rows, count - 1, incoming, penalties) }
}

proof fn row_is_total(
  row: Row,
  handicap: Handicap,
  outgoing: Cue,
  incoming: Cue,
  penalties: Penalties,
) {
  about is_row_of(row, handicap, outgoing), row_total(row, incoming, penalties)

  require is_row_of(row, handicap, outgoing)

  claim row_total(row, incoming, penalties) == total_of(handicap, outgoing, incoming, penalties)
}

proof fn rows_are_exact(
  rows: [Row],
  handicaps: [Handicap],
  outgoing: [Cue],
  incoming: Cue,
  penalties: Penalties,
) {
  require are_rows_of(rows, handicaps, outgoing, handicaps.size)
  require any handicap in handicaps { handicap != absent }
  claim is_lowest(
    lowest_row(rows, rows.size, incoming, penalties),
    handicaps,
    outgoing,
    incoming,
    penalties,
  )

  lowest_row_is_lowest(rows, rows.size, incoming, penalties)
}
