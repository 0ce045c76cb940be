// The boundaries that runs of shots get to. A cut has to change the take, so it matters how they
// got there, but only if they all did it with the same take.
import ./pacing { Starts }
import ./project { Frame }

// `only` is the take that every such run ends with, and so the one that can't start here.
pub data Arrival { frame: Frame, only: Size? = none }

// Something that's at one frame of the song.
pub trait Placed { place(self) -> Frame }

pub Arrival is Placed {
  fn place(self) -> Frame { @frame }
}

pub spec fn are_in_order<T: Placed>(items: [T]) -> Bool {
  every j in 0..items.size {
    every i in 0..j { items[i].place() < items[j].place() }
  }
}

// Says whether a shot of this take may follow one of the arrivals, within `starts`.
pub inline fn has_start(arrivals: [Arrival], source: Size, starts: Starts) -> Bool {
  proved require are_in_order(arrivals)
  claim result == any arrival in arrivals { starts.has(arrival.frame) and arrival.only != source }

  latest = arrivals.last() else return false
  if min(latest.frame, starts.last) < starts.first { return false }
  if latest.frame <= starts.last and latest.only != source { return true }
  for arrival in arrivals[arrivals.partition_point(each => each.frame < starts.first)..] {
    if arrival.frame > starts.last { break }
    if arrival.only != source { return true }
  }

  false
}

// Returns the items from frame `first` to frame `last`, both included.
pub fn between<T: Placed + Equal>(items: [T], first: Int, last: Int) -> [T] {
  claim if are_in_order(items) {
    are_in_order(result)
      and every item in result { first <= item.place() <= last and items.has(item) }
  }

  later = items[items.partition_point(item => item.place() < first)..]
  later[..later.partition_point(item => item.place() <= last)]
}
