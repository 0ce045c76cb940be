// Where a shot may start, given where it ends. Each limit on a shot's length bounds its start from
// one side, so the starts that are left have no gaps. Neither bound moves back as the end moves on.
import ./project { Frame, Pace, max_frame }
import ./validity { keeps_pace }

// The frames from `first` to `last`, both included. There are none if `last` is the earlier.
pub data Starts { first: Frame, last: Bound }

type Bound = Int where -max_frame <= it <= max_frame

pub spec fn Starts.has(self, start: Int) -> Bool { @first <= start <= @last }

// Keeps the starts from which a shot to `end` is within these lengths.
pub inline fn Starts.narrowed(self, end: Frame, minimum: Frame, maximum: Frame) -> Starts {
  Starts { first: max(@first, end - maximum), last: min(@last, end - minimum) }
}

// A shot escapes a section's longest by starting after it, and its shortest by starting before it.
pub fn paced_starts(paces: [Pace], end: Frame) -> Starts {
  claim every start in result.first..result.last + 1 {
    start < end and every pace in paces { keeps_pace(pace, start, end) }
  }

  claim result.first == first_paced(paces, paces.size, end)
  claim result.last == last_paced(paces, paces.size, end)

  var first = 0, last = end - 1
  for Pace { span, shortest, longest } in paces {
    if end > span.start { first = max(first, min(end - longest, span.end)) }
    if end <= span.end { last = min(last, max(end - shortest, span.start - 1)) }
  }

  Starts { first, last }
}

// The same bounds, from the first `count` paces.
pub spec fn first_paced(paces: [Pace], count: Int, end: Int) -> Int {
  claim result >= 0

  Pace { span, longest, .. } = paces.get(count - 1) else return 0
  earlier = first_paced(paces, count - 1, end)
  if end > span.start { max(earlier, min(end - longest, span.end)) } else { earlier }
}

pub spec fn last_paced(paces: [Pace], count: Int, end: Int) -> Int {
  claim result < end

  Pace { span, shortest, .. } = paces.get(count - 1) else return end - 1
  earlier = last_paced(paces, count - 1, end)
  if end <= span.end { min(earlier, max(end - shortest, span.start - 1)) } else { earlier }
}

pub proof fn bounds_keep_paces(paces: [Pace], count: Int, start: Int, end: Int) {
  require 0 <= count <= paces.size, 0 <= start < end
  claim (first_paced(paces, count, end) <= start <= last_paced(paces, count, end))
    == every at in 0..count { keeps_pace(paces[at], start, end) }

  if count > 0 { bounds_keep_paces(paces, count - 1, start, end) }
}

pub proof fn bounds_move_on(paces: [Pace], count: Int, end: Int, later: Int) {
  require 0 <= count <= paces.size, end <= later
  claim first_paced(paces, count, end) <= first_paced(paces, count, later)
  claim last_paced(paces, count, end) <= last_paced(paces, count, later)

  if count > 0 { bounds_move_on(paces, count - 1, end, later) }
}
