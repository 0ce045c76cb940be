// What a byte makes of the price of a cut. The two vector loops that use bytes are proved to give
// these numbers, and cuts.stet that they're the real prices wherever it uses them.
import ./cuts { Handicap, absent }
import ./marks { Cue }

pub data Departure { handicap: Handicap, cue: Cue }

// The list has the shots that aren't absent, in any order.
pub spec fn lists_present(listed: [Departure], handicaps: [Handicap], outgoing: [Cue]) -> Bool {
  outgoing.size == handicaps.size
    and (every shot in listed {
      shot.handicap != absent and any source in 0..handicaps.size {
        shot.handicap == handicaps[source] and shot.cue == outgoing[source]
      }
    })
    and every source, handicap in handicaps {
      handicap == absent or listed.has(Departure { handicap, cue: outgoing[source] })
    }
}

pub spec fn distance_between(outgoing: Cue, incoming: Cue) -> Int {
  (Int(outgoing.x()) - incoming.x()).abs() + (Int(outgoing.y()) - incoming.y()).abs()
}

// What's added once for each framing: the clearance that was taken off, or the price of a leap.
pub spec fn framing_extra(framing: Int, incoming: Cue, leap: Int) -> Int {
  match (framing - incoming.framing()).abs() {
    0 => 21
    3 => min(leap, 255)
    4 => min(2 * leap, 255)
    else => 0
  }
}

// What a lane holds until then.
pub spec fn lane_total(shot: Departure, incoming: Cue) -> Int {
  claim 0 <= result <= 255

  clearance = if shot.cue.framing() == incoming.framing() { 21 } else { 0 }
  distance = distance_between(shot.cue, incoming) - clearance
  min(shot.handicap + if distance < 0 { distance + 256 } else { distance }, 255)
}

pub spec fn byte_total(shot: Departure, incoming: Cue, leap: Int) -> Int {
  min(lane_total(shot, incoming) + framing_extra(shot.cue.framing(), incoming, leap), 255)
}

// The lowest `lane_total` of the shots from `start` up to `end`.
pub spec fn lowest_lane(shots: [Departure], start: Int, end: Int, incoming: Cue) -> Int {
  claim 0 <= result <= 255
  decreases end - start

  if end <= start or end < 1 or end > shots.size { return 255 }
  min(lowest_lane(shots, start, end - 1, incoming), lane_total(shots[end - 1], incoming))
}

// The lowest `byte_total` of the first `count` shots.
pub spec fn lowest_byte(shots: [Departure], count: Int, incoming: Cue, leap: Int) -> Int {
  opaque

  claim result <= 255

  if count < 1 or count > shots.size { return 255 }
  min(lowest_byte(shots, count - 1, incoming, leap), byte_total(shots[count - 1], incoming, leap))
}

pub proof fn lowest_byte_is_lowest(shots: [Departure], count: Int, incoming: Cue, leap: Int) {
  require 0 <= count <= shots.size

  spec lowest = lowest_byte(shots, count, incoming, leap)
  claim every row in 0..count { lowest <= byte_total(shots[row], incoming, leap) }
  claim lowest == 255 or any row in 0..count { lowest == byte_total(shots[row], incoming, leap) }

  if count > 0 { lowest_byte_is_lowest(shots, count - 1, incoming, leap) }
}

// For a run of shots with one framing, the extra can be added after the lowest is found.
pub proof fn extra_can_wait(
  shots: [Departure],
  start: Int,
  end: Int,
  framing: Int,
  incoming: Cue,
  leap: Int,
) {
  require 0 <= start <= end <= shots.size, leap >= 0
  require every row in start..end { shots[row].cue.framing() == framing }
  claim lowest_byte(shots, end, incoming, leap) == min(
    lowest_byte(shots, start, incoming, leap),
    lowest_lane(shots, start, end, incoming) + framing_extra(framing, incoming, leap),
  )
  decreases end - start

  if start < end {
    extra_can_wait(shots, start, end - 1, framing, incoming, leap)
  }
}
