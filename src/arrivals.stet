// The boundaries that runs of shots get to. A cut has to change the take, so it matters how they
// got there, but only if they all did it with the same take.
import ./pacing { Starts }
import ./project { Frame }

// `only` is the take that every such run ends with, and so the one that can't start here.
pub data Arrival { frame: Frame, only: Size? = none }

pub spec fn are_in_order(arrivals: [Arrival]) -> Bool {
  every j in 0..arrivals.size {
    every i in 0..j { arrivals[i].frame < arrivals[j].frame }
  }
}

// Says whether a shot of this take may follow one of the arrivals, within `starts`.
pub inline fn has_start(arrivals: [Arrival], source: Size, starts: Starts) -> Bool {
  proved require are_in_order(arrivals)
  claim result == any arrival in arrivals { starts.has(arrival.frame) and arrival.only != source }

  latest = arrivals.last() else return false
  if min(latest.frame, starts.last) < starts.first { return false }
  if latest.frame <= starts.last and latest.only != source { return true }
  for arrival in arrivals[arrivals.partition_point(each => each.frame < starts.first)..] {
    if arrival.frame > starts.last { break }
    if arrival.only != source { return true }
  }

  false
}

// Returns the arrivals from frame `first` to frame `last`, both included.
pub fn between(arrivals: [Arrival], first: Int, last: Int) -> [Arrival] {
  claim if are_in_order(arrivals) {
    are_in_order(result)
      and every arrival in result { first <= arrival.frame <= last and arrivals.has(arrival) }
  }

  later = arrivals[arrivals.partition_point(arrival => arrival.frame < first)..]
  later[..later.partition_point(arrival => arrival.frame <= last)]
}
