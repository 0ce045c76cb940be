// Where a shot may start, given where it ends. Each limit on a shot's length bounds its start from
// one side, so the starts that are left have no gaps. Neither bound moves back as the end moves on.
part proofs/pacing

import ./project { Frame, Pace, max_frame }
import ./validity { keeps_pace }

// The frames from `first` to `last`, both included. There are none if `last` is the earlier.
pub data Starts { first: Frame, last: Bound }

type Bound = Int where -max_frame <= it <= max_frame

pub spec fn Starts.has(self, start: Int) -> Bool { @first <= start <= @last }

// Keeps the starts from which a shot to `end` is within these lengths.
pub inline fn Starts.narrowed(self, end: Frame, minimum: Frame, maximum: Frame) -> Starts {
  Starts { first: max(@first, end - maximum), last: min(@last, end - minimum) }
}

// Follows the paces through the song. Only the strictest ones are looked at, so moving on takes
// little longer for there being thousands of them, however they overlap.
pub type Pacer {
  pub readonly paces: List<Pace>,
  pub readonly starts: Starts,  // where they let a shot start, if it lasts until now
  by_longest: Queue = Queue {},
  by_shortest: Queue = Queue {},
  pub readonly now: ProofOnly<Frame>,
}
  claim @starts.first == first_paced(@paces, @paces.size, @now)
  claim @starts.last == last_paced(@paces, @paces.size, @now)
  claim are_by_start(@paces), @by_longest.has_longest(@paces, @starts.first, @now)
  claim @by_shortest.has_shortest(@paces, @starts.last, @now)

// The heap has those of the first `count` paces that may still matter, with the strictest on top.
data Queue { heap: Heap<Pace> = Heap(), count: Size = 0 }

fn has_lower_longest(a: Pace, b: Pace) -> Bool { a.longest < b.longest }

fn has_higher_shortest(a: Pace, b: Pace) -> Bool { a.shortest > b.shortest }

// Starts at frame 0.
pub fn Pacer.new(take paces: List<Pace>) -> Pacer {
  claim is_permutation(result.paces, old paces), result.now == 0

  paces.sort_by_int(pace => pace.span.start)
  proof bounds_are_tightest(paces, paces.size, 0)
  Pacer { paces, starts: Starts { first: 0, last: -1 }, now: proof_only(0) }
}

// Moves on to the shots that end at `end`.
pub inline fn Pacer.advance(edit self, end: Frame) {
  proved require end >= @now
  claim @now == end, @paces == old @paces

  // Most projects have no paces, and this runs at every beat of every pass.
  if @paces.is_empty() {
    @starts.last = end - 1
  } else {
    @starts.first = @by_longest.first_start(@paces, @starts.first, end, @now)
    @starts.last = @by_shortest.last_start(@paces, @starts.last, end, @now)
  }

  @now = proof_only(end)
}

// A shot escapes a section's longest by starting after it. `earlier` is the bound as of `now`.
fn Queue.first_start(
  edit self,
  paces: [Pace],
  earlier: Frame,
  end: Frame,
  now: ProofOnly<Frame>,
) -> Frame {
  proved require are_by_start(paces), now <= end
  proved require earlier == first_paced(paces, paces.size, now), @has_longest(paces, earlier, now)
  claim result == first_paced(paces, paces.size, end), @has_longest(paces, result, end)

  proof bounds_are_tightest(paces, paces.size, end)
  while paces.get(@count) is some(pace) and pace.span.start < end {
    @heap.push(pace, has_lower_longest)
    @count += 1
  }

  var first = earlier
  while @heap.peek() is some(Pace { span, longest, .. }) {
    invariant @has_longest(paces, first, end), first <= first_paced(paces, paces.size, end)

    first = max(first, min(end - longest, span.end))
    if first < span.end { break }
    @heap.pop(has_lower_longest)
  }

  first
}

// A shot escapes a section's shortest by starting before it. So a pace only joins the heap once the
// others let a shot start inside its section.
fn Queue.last_start(
  edit self,
  paces: [Pace],
  earlier: Bound,
  end: Frame,
  now: ProofOnly<Frame>,
) -> Bound {
  proved require are_by_start(paces), now <= end
  proved require earlier == last_paced(paces, paces.size, now), @has_shortest(paces, earlier, now)
  claim result == last_paced(paces, paces.size, end), @has_shortest(paces, result, end)

  proof bounds_are_tightest(paces, paces.size, end)
  var last = earlier
  loop {
    invariant @has_shortest(paces, last, end), last <= last_paced(paces, paces.size, end)

    strictest = @heap.peek()
    if strictest is some(pace) and pace.span.end < end {
      @heap.pop(has_higher_shortest)
      continue
    }

    proof heap_root_is_minimum(@heap.items(), has_higher_shortest)
    latest = end - max(strictest?.shortest else 1, 1)
    next = paces.get(@count) else return max(last, latest)
    if latest < next.span.start { return max(last, latest) }
    last = max(last, next.span.start - 1)
    @heap.push(next, has_higher_shortest)
    @count += 1
  }
}

// The bounds that the first `count` paces set.
pub spec fn first_paced(paces: [Pace], count: Int, end: Int) -> Int {
  claim result >= 0

  Pace { span, longest, .. } = paces.get(count - 1) else return 0
  earlier = first_paced(paces, count - 1, end)
  if end > span.start { max(earlier, min(end - longest, span.end)) } else { earlier }
}

pub spec fn last_paced(paces: [Pace], count: Int, end: Int) -> Int {
  claim result < end

  Pace { span, shortest, .. } = paces.get(count - 1) else return end - 1
  earlier = last_paced(paces, count - 1, end)
  if end <= span.end { min(earlier, max(end - shortest, span.start - 1)) } else { earlier }
}

pub proof fn bounds_keep_paces(paces: [Pace], count: Int, start: Int, end: Int) {
  require 0 <= count <= paces.size, 0 <= start < end
  claim (first_paced(paces, count, end) <= start <= last_paced(paces, count, end))
    == every at in 0..count { keeps_pace(paces[at], start, end) }

  if count > 0 { bounds_keep_paces(paces, count - 1, start, end) }
}

pub proof fn says_what_is_paced(pacer: Pacer) {
  claim every start in pacer.starts.first..pacer.starts.last + 1 {
    start < pacer.now and every pace in pacer.paces { keeps_pace(pace, start, pacer.now) }
  }
}

pub proof fn bounds_move_on(paces: [Pace], count: Int, end: Int, later: Int) {
  require 0 <= count <= paces.size, end <= later
  claim first_paced(paces, count, end) <= first_paced(paces, count, later)
  claim last_paced(paces, count, end) <= last_paced(paces, count, later)

  if count > 0 { bounds_move_on(paces, count - 1, end, later) }
}
