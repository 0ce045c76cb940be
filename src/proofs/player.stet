part of player

// One take's place in the columns that a round changes.
spec data Lane { played: Int, before: Cue, after: Cue, remaining: Int, owed: Int }

spec fn Player.lane(self, source: Int) -> Lane {
  require 0 <= source < @after.size

  Lane {
    played: @played[source],
    before: @before[source],
    after: @after[source],
    remaining: @remaining[source],
    owed: @owed[source],
  }
}

spec fn length_of(cue: Cue, long_length: Int) -> Int {
  if cue.length() == 0 { long_length } else { cue.length() }
}

spec fn Player.next_length(self, source: Int) -> Int {
  require 0 <= source < @after.size

  length_of(@next[source], @long_lengths[source])
}

spec fn after_round(lane: Lane, next: Cue, length: Int) -> Lane {
  first = min(lane.remaining, lane.owed)
  second = min(length, lane.owed - first)
  is_moving = lane.remaining <= lane.owed
  Lane {
    played: lane.played + (10 - lane.after.rating()) * first + (10 - next.rating()) * second,
    before: if second > 0 { next } else if first > 0 { lane.after } else { lane.before },
    after: if is_moving { next } else { lane.after },
    remaining: if is_moving { length - second } else { lane.remaining - first },
    owed: lane.owed - first - second,
  }
}

// The cue describes all of these frames.
spec fn is_steady(footage: Take, cue: Cue, start: Int, end: Int) -> Bool {
  every frame in start..end { cue.holds(footage.mark_at(frame)) }
}

proof fn steady_price(footage: Take, cue: Cue, start: Int, count: Int) {
  require 0 <= start, 0 <= count, is_steady(footage, cue, start, start + count)
  claim price_until(footage, start + count)
    == price_until(footage, start) + (10 - cue.rating()) * count
  decreases count

  if count > 0 { steady_price(footage, cue, start, count - 1) }
}

// The lane is right for frame `now`, which is as far as it has got.
spec fn has_got_to(
  footage: Take,
  now: Int,
  played: Int,
  before: Cue,
  after: Cue,
  remaining: Int,
) -> Bool {
  opaque

  now >= 0
    and played == price_until(footage, now)
    and (now == 0 or before.holds(footage.mark_at(now - 1)))
    and is_steady(footage, after, now, now + remaining)
}

spec fn is_right(footage: Take, frame: Int, lane: Lane) -> Bool {
  has_got_to(footage, frame - lane.owed, lane.played, lane.before, lane.after, lane.remaining)
}

// The cues are the rest of the take's, from the one that describes frame `start`. Only a long mark
// may have been begun already.
spec fn can_fetch(footage: Take, start: Int, cues: [Cue]) -> Bool {
  opaque

  index = footage.marks.cues.size - cues.size
  describes(footage.marks.given, index, start)
    and cues == footage.marks.cues[index..]
    and (cues[0].length() == 0 or footage.marks.given[index].start == start)
}

spec fn has_fetched(footage: Take, start: Int, next: Cue, length: Int, unfetched: [Cue]) -> Bool {
  opaque

  length > 0
    and is_steady(footage, next, start, start + length)
    and can_fetch(footage, start + length, unfetched)
}

spec fn Player.is_current(self, source: Int) -> Bool {
  require 0 <= source < @takes.size

  is_right(@takes[source], @frame, @lane(source))
}

spec fn Player.is_fetchable(self, source: Int) -> Bool {
  require 0 <= source < @takes.size

  can_fetch(@takes[source], @frame - @owed[source] + @remaining[source], @unfetched[source])
}

spec fn Player.is_fetched(self, source: Int) -> Bool {
  require 0 <= source < @takes.size

  start = @frame - @owed[source] + @remaining[source]
  has_fetched(@takes[source], start, @next[source], @next_length(source), @unfetched[source])
}

proof fn round_keeps_step(
  footage: Take,
  frame: Int,
  lane: Lane,
  next: Cue,
  length: Int,
  later: Lane,
) {
  spec now = frame - lane.owed

  require lane.remaining >= 0, lane.owed >= 0, length > 0, later == after_round(lane, next, length)
  require is_right(footage, frame, lane),
    is_steady(footage, next, now + lane.remaining, now + lane.remaining + length)

  claim is_right(footage, frame, later)

  first = min(lane.remaining, lane.owed)
  steady_price(footage, lane.after, now, first)
  steady_price(footage, next, now + first, min(length, lane.owed - first))
}

proof fn current_lane_shows(footage: Take, frame: Int, lane: Lane) {
  require is_right(footage, frame, lane), lane.owed == 0, lane.remaining > 0
  claim lane.played == price_until(footage, frame), lane.after.holds(footage.mark_at(frame))
  claim frame == 0 or lane.before.holds(footage.mark_at(frame - 1))
}

proof fn fetch_keeps_step(footage: Take, start: Int, cues: [Cue], long_length: Int, rest: [Cue]) {
  require can_fetch(footage, start, cues), cues.size > 0, start <= (1 << 40) + max_piece

  spec left = end_in(footage.marks.given, footage.marks.cues.size - cues.size) - start

  require cues[0].length() > 0 or long_length == min(left, max_piece)
  require rest == if cues[0].length() == 0 and left > max_piece { cues } else { cues[1..] }

  claim has_fetched(footage, start, cues[0], length_of(cues[0], long_length), rest)
}

// The first `count` items of `moved` are the lanes below `limit` that will get to the end of their
// cue.
spec fn lists_moving(
  remaining: [Piece],
  owed: [Piece],
  limit: Int,
  moved: [u32],
  count: Int,
) -> Bool {
  limit <= min(remaining.size, owed.size)
    and 0 <= count <= moved.size
    and (every i in 0..count { moved[i] < limit and remaining[moved[i]] <= owed[moved[i]] })
    and (every j in 0..count {
      every i in 0..j { moved[i] < moved[j] }
    })
    and every source in 0..limit {
      remaining[source] > owed[source] or any i in 0..count { moved[i] == source }
    }
}
