// Where a shot may start, given where it ends. Each limit on a shot's length bounds its start from
// one side, so the starts that are left have no gaps. Neither bound moves back as the end moves on.
import ./project { Frame, Pace, max_frame }
import ./validity { keeps_pace }

// The frames from `first` to `last`, both included. There are none if `last` is the earlier.
pub data Starts { first: Frame, last: Bound }

type Bound = Int where -max_frame <= it <= max_frame

pub spec fn Starts.has(self, start: Int) -> Bool { @first <= start <= @last }

pub spec fn Starts.is_no_later_than(self, other: Starts) -> Bool {
  @first <= other.first and @last <= other.last
}

// Keeps the starts from which a shot to `end` is within these lengths.
pub inline fn Starts.narrowed(self, end: Frame, minimum: Frame, maximum: Frame) -> Starts {
  Starts { first: max(@first, end - maximum), last: min(@last, end - minimum) }
}

// A shot escapes a section's longest by starting after it, and its shortest by starting before it.
pub fn paced_starts(paces: [Pace], end: Frame) -> Starts {
  claim result.last < end
  claim every start in 0..end {
    result.has(start) == every pace in paces { keeps_pace(pace, start, end) }
  }

  var first = 0, last = end - 1
  for Pace { span, shortest, longest } in paces {
    if end > span.start { first = max(first, min(end - longest, span.end)) }
    if end <= span.end { last = min(last, max(end - shortest, span.start - 1)) }
  }

  Starts { first, last }
}
