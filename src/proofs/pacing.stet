// Why the strictest paces set the same bounds as all of them do.
part of pacing

spec fn are_by_start(paces: [Pace]) -> Bool {
  every j in 0..paces.size {
    every i in 0..j { paces[i].span.start <= paces[j].span.start }
  }
}

// A pace has left the heap only if no shot can start in its section any more.
spec fn Queue.has_longest(self, paces: [Pace], first: Int, now: Int) -> Bool {
  @count <= paces.size
    and is_heap(@heap.items(), has_lower_longest)
    and (every pace in @heap.items() { paces.has(pace) and pace.span.start < now })
    and every at in 0..@count { @heap.items().has(paces[at]) or paces[at].span.end <= first }
}

// A pace has left the heap only if no shot can end in its section any more.
spec fn Queue.has_shortest(self, paces: [Pace], last: Int, now: Int) -> Bool {
  @count <= paces.size
    and is_heap(@heap.items(), has_higher_shortest)
    and (every pace in @heap.items() { paces.has(pace) and pace.span.start <= last + 1 })
    and every at in 0..@count { @heap.items().has(paces[at]) or paces[at].span.end < now }
}

// The bounds that one pace sets.
spec fn first_under(pace: Pace, end: Int) -> Int {
  if end > pace.span.start { min(end - pace.longest, pace.span.end) } else { 0 }
}

spec fn last_under(pace: Pace, end: Int) -> Int {
  if end <= pace.span.end { max(end - pace.shortest, pace.span.start - 1) } else { end - 1 }
}

proof fn bounds_are_tightest(paces: [Pace], count: Int, end: Int) {
  require 0 <= count <= paces.size

  spec (first, last) = (first_paced(paces, count, end), last_paced(paces, count, end))
  claim every at in 0..count { first_under(paces[at], end) <= first }
  claim every at in 0..count { last <= last_under(paces[at], end) }
  claim first == 0 or any at in 0..count { first == first_under(paces[at], end) }
  claim last == end - 1 or any at in 0..count { last == last_under(paces[at], end) }

  if count > 0 { bounds_are_tightest(paces, count - 1, end) }
}
