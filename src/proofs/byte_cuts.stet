part of byte_cuts

pub spec fn is_fourfold(word: u32, byte: Int) -> Bool {
  0 <= byte < 256 and word == byte * 0x0101_0101
}

pub spec fn start_of(ends: [Size; framing_count], framing: Int) -> Int {
  if 1 <= framing <= framing_count { ends[framing - 1] } else { 0 }
}

spec fn is_run(listed: [Departure], ends: [Size; framing_count], framing: Int) -> Bool {
  (start, end) = (start_of(ends, framing), start_of(ends, framing + 1))
  start <= end <= listed.size and every row in start..end { listed[row].cue.framing() == framing }
}

spec fn are_columns_of(
  shot: Departure,
  source: Size,
  twice_x: [u32],
  twice_y: [u32],
  minus_both: [u32],
  handicaps: [u32],
) -> Bool {
  opaque

  source < min(min(twice_x.size, twice_y.size), min(minus_both.size, handicaps.size))
    and are_words_of(shot, twice_x[source], twice_y[source], minus_both[source], handicaps[source])
}

spec fn are_words_of(shot: Departure, x: u32, y: u32, minus: u32, handicap: u32) -> Bool {
  is_fourfold(x, 2 * shot.cue.x())
    and is_fourfold(y, 2 * shot.cue.y())
    and is_fourfold(minus, (256 - shot.cue.x() - shot.cue.y()) % 256)
    and is_fourfold(handicap, min(shot.handicap, 255))
}

// The rows from `start` up to `end` are the shots with this framing, among the first `count`.
spec fn lists_framing(
  groups: [u16],
  count: Int,
  framing: Int,
  order: [u16],
  start: Int,
  end: Int,
) -> Bool {
  0 <= start <= end <= order.size
    and count <= groups.size
    and (every row in start..end { order[row] < count and groups[order[row]] == framing })
    and every source in 0..count {
      groups[source] != framing or any row in start..end { order[row] == source }
    }
}

pub spec fn are_framing_prices(prices: [u8; 16], leap: Int) -> Bool {
  prices[0] == 21
    and prices[1] == 0
    and prices[2] == 0
    and prices[3] == min(leap, 255)
    and prices[4] == min(2 * leap, 255)
}

// The cues of the incoming shots in block `b`.
pub spec fn cues_in(incoming: [Cue], b: Int) -> [Cue] {
  if 0 <= b < incoming.size / block { incoming[b * block..b * block + block] } else { [] }
}

// Positions are multiplied by `scale`.
pub spec fn are_unpacked(cues: [Cue], scale: Int, xs: Lanes, ys: Lanes, framings: Lanes) -> Bool {
  are_positions(cues, scale, xs, ys) and are_framings(cues, framings)
}

pub spec fn are_positions(cues: [Cue], scale: Int, xs: Lanes, ys: Lanes) -> Bool {
  opaque

  cues.size == block
    and every k, cue in cues { xs[k] == scale * cue.x() and ys[k] == scale * cue.y() }
}

pub spec fn are_framings(cues: [Cue], framings: Lanes) -> Bool {
  opaque

  cues.size == block and every k, cue in cues { framings[k] == cue.framing() }
}

spec fn are_biases(biases: Lanes, cues: [Cue], framing: Int) -> Bool {
  opaque

  cues.size == block and every k, cue in cues {
    kept_clear = if cue.framing() == framing { clearance } else { 0 }
    biases[k] == (256 - cue.x() - cue.y() - kept_clear) % 256
  }
}

pub spec fn are_lowest_lanes(
  low: Lanes,
  shots: [Departure],
  start: Int,
  end: Int,
  cues: [Cue],
) -> Bool {
  opaque

  cues.size == block and every k, cue in cues { low[k] == lowest_lane(shots, start, end, cue) }
}

pub spec fn are_lowest_bytes(
  best: Lanes,
  shots: [Departure],
  count: Int,
  cues: [Cue],
  leap: Int,
) -> Bool {
  opaque

  cues.size == block and every k, cue in cues { best[k] == lowest_byte(shots, count, cue, leap) }
}

// What the proof knows of one block, as the shots from `start` up to `end` go by it.
pub spec data Pass { shots: List<Departure>, start: Int, end: Int, cues: List<Cue> }

proof fn lane_price_is_total(
  shot: Departure,
  words: Words,
  cue: Cue,
  k: masks.Lane64,
  x: u8,
  y: u8,
  bias: u8,
) {
  require are_words_of(shot, words.x, words.y, words.minus, words.handicap)
  require x == 2 * cue.x(), y == 2 * cue.y()
  require bias
    == (256 - cue.x() - cue.y() - if cue.framing() == shot.cue.framing() { clearance } else { 0 })
      % 256
  claim lane_price(words, k, x, y, bias) == lane_total(shot, cue)

  prove spread(words.x, k) == 2 * shot.cue.x(), spread(words.y, k) == 2 * shot.cue.y()
  prove spread(words.minus, k) == (256 - shot.cue.x() - shot.cue.y()) % 256
  prove spread(words.handicap, k) == min(shot.handicap, 255)
}

proof fn shot_goes_by(
  pass: Pass,
  words: Words,
  xs: Lanes,
  ys: Lanes,
  framings: Lanes,
  biases: Lanes,
  earlier: Lanes,
  low: Lanes,
) {
  require 0 <= pass.start <= pass.end < pass.shots.size
  require are_words_of(pass.shots[pass.end], words.x, words.y, words.minus, words.handicap)
  require are_unpacked(pass.cues, 2, xs, ys, framings)
  require are_biases(biases, pass.cues, pass.shots[pass.end].cue.framing())
  require are_lowest_lanes(earlier, pass.shots, pass.start, pass.end, pass.cues)
  require every k in 0..block {
    low[k] == min(earlier[k], lane_price(words, k, xs[k], ys[k], biases[k]))
  }

  claim are_lowest_lanes(low, pass.shots, pass.start, pass.end + 1, pass.cues)

  prove every k in 0..block {
    low[k] == lowest_lane(pass.shots, pass.start, pass.end + 1, pass.cues[k])
  } by {
    lane_price_is_total(pass.shots[pass.end], words, pass.cues[k], k, xs[k], ys[k], biases[k])
  }
}

pub proof fn framing_is_added(
  pass: Pass,
  framing: u8,
  leap: Penalty,
  for_framing: [u8; 16],
  framings: Lanes,
  low: Lanes,
  earlier: Lanes,
  best: Lanes,
) {
  require 0 <= pass.start <= pass.end <= pass.shots.size, framing < framing_count
  require every row in pass.start..pass.end { pass.shots[row].cue.framing() == framing }
  require are_framing_prices(for_framing, leap)
  require are_framings(pass.cues, framings)
  require are_lowest_lanes(low, pass.shots, pass.start, pass.end, pass.cues)
  require are_lowest_bytes(earlier, pass.shots, pass.start, pass.cues, leap)
  require every k in 0..block {
    best[k] == min(earlier[k], low[k] + for_framing[apart(framings[k], framing) % 16])
  }

  claim are_lowest_bytes(best, pass.shots, pass.end, pass.cues, leap)

  prove every k in 0..block {
    best[k] == lowest_byte(pass.shots, pass.end, pass.cues[k], leap)
  } by {
    extra_can_wait(pass.shots, pass.start, pass.end, framing, pass.cues[k], leap)
  }
}

pub proof fn lane_is_lowest(best: Lanes, shots: [Departure], incoming: [Cue], at: Int, leap: Int) {
  require 0 <= at < incoming.size
  require are_lowest_bytes(best, shots, shots.size, cues_in(incoming, at / block), leap)
  claim best[at % block] == lowest_byte(shots, shots.size, incoming[at], leap)
}
