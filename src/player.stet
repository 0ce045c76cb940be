// Plays every take at once, and keeps what it knows of them in columns that suit vector code.
part proofs/player

import masks
import cpu/filters
import cpu/simd512
import ./marks { Cue, Marks, describes, end_in }
import ./prices { price_until }
import ./project { Frame, Take }

// Each column is padded to whole blocks, which are a vector of bytes long.
pub const block = 64

// Lanes count frames in 32 bits, so a longer move or a longer mark is played in pieces.
const max_piece = 1 << 26
type Piece = i32 where 0 <= it <= max_piece

// What a take's frames have cost so far. That's at most 10 for each frame of the song.
pub type Played = Int where 0 <= it <= 1 << 50

const lanes = 16

pub type Player {
  pub readonly takes: [Take],
  pub readonly frame: Frame = 0,
  pub readonly played: List<Played>,

  // The cues of the frame before `frame`, and of that frame itself.
  pub readonly before: List<Cue>,
  pub readonly after: List<Cue>,
  remaining: List<Piece>,  // until `after` ends
  owed: List<Piece>,       // until `frame`
  spent: List<i32>,        // in the latest round

  // Each take's next cue is fetched ahead of time, so that moving on to it is vector code.
  next: List<Cue>,
  long_lengths: List<Piece>,  // for a next cue that doesn't hold its own
  unfetched: List<[Cue]>,
  moved: List<u32>,  // the takes that need another one
}
  claim @after.size % block == 0, @takes.size <= @after.size, @played.size == @after.size
  claim @before.size == @after.size, @remaining.size == @after.size, @owed.size == @after.size
  claim @spent.size == @after.size, @next.size == @after.size
  claim @long_lengths.size == @after.size, @unfetched.size == @after.size

// The public columns are right for `frame`, and the others are ready for a move.
pub spec fn Player.is_in_step(self) -> Bool {
  opaque

  claim if result {
    every source in 0..@takes.size { @shows(source) }
  }

  every source in 0..@takes.size {
    @shows(source) and @owed[source] == 0 and @is_current(source) and @is_fetched(source)
  }
}

pub spec fn Player.shows(self, source: Int) -> Bool {
  footage = @takes.get(source) else return false
  @played[source] == price_until(footage, @frame)
    and @after[source].holds(footage.mark_at(@frame))
    and (@frame == 0 or @before[source].holds(footage.mark_at(@frame - 1)))
}

pub fn Player.new(takes: [Take]) -> Player {
  claim result.frame == 0, identical(result.takes, takes), result.is_in_step()
  claim result.after.size == takes.size.round_up(block)

  size = takes.size.round_up(block)
  blank = List.filled(size, Cue.blank())
  padding = takes[0].marks.cues.last_items(1)
  var player = Player {
    takes,
    played: List.filled(size, Played(0)),
    before: blank,
    after: blank,
    remaining: List.filled(size, Piece(0)),
    owed: List.filled(size, Piece(0)),
    spent: List.filled(size, i32(0)),
    next: blank,
    long_lengths: List.filled(size, Piece(0)),
    unfetched: List.filled_by(size, source => takes.get(source)?.marks.cues[..] else padding),
    moved: List.filled_by(size + lanes, source => u32(source)),
  }

  player.fetch(size)
  player.play(0)
  player
}

// The padding plays the last mark of the first take, which never ends.
fn marks_of(takes: [Take], source: Size) -> read Marks {
  takes[if source < takes.size { source } else { 0 }].marks
}

pub fn Player.advance(edit self, frame: Frame) {
  require frame > @frame
  proved require @is_in_step()
  claim @frame == frame,
    @is_in_step(),
    identical(@takes, old @takes),
    @after.size == old @after.size

  while @frame < frame { @play(i32(min(frame - @frame, max_piece))) }
}

fn Player.play(edit self, frames: Piece) {
  proved require every source in 0..@takes.size {
    @owed[source] == 0 and @is_current(source) and @is_fetched(source)
  }

  claim @frame == old @frame + frames, @is_in_step()
  claim identical(@takes, old @takes), @after.size == old @after.size

  @frame += frames
  @owed.fill(frames)
  loop {
    invariant every source in 0..@takes.size { @is_current(source) and @is_fetched(source) }

    count = list_moving(@remaining, @owed, edit @moved)
    spec earlier = self
    is_behind = @round()
    prove every source in 0..@takes.size {
      @is_current(source)
        and (if earlier.remaining[source] <= earlier.owed[source] {
          @is_fetchable(source)
        } else {
          @is_fetched(source)
        })
        and (@remaining[source] == 0 or @owed[source] == 0)
    } by {
      round_keeps_step(
        @takes[source],
        @frame,
        earlier.lane(source),
        earlier.next[source],
        earlier.next_length(source),
        @lane(source),
      )
    }

    @fetch(count)
    if not is_behind {
      prove every source in 0..@takes.size { @shows(source) } by {
        current_lane_shows(@takes[source], @frame, @lane(source))
      }

      return
    }
  }
}

// Lists the takes that will get to the end of their cue, and returns how many there are.
simd fn list_moving(remaining: [Piece], owed: [Piece], edit moved: [u32]) -> Size {
  require owed.size == remaining.size, remaining.size < 1 << 32
  proved require remaining.size % lanes == 0
  claim lists_moving(remaining, owed, remaining.size, moved, result)

  simd512.enable()
  var count = 0, at = 0
  while at + lanes <= remaining.size {
    invariant at % lanes == 0, lists_moving(remaining, owed, at, moved, count)

    moving = masks.bitmask_x16(k => remaining[at + k] <= owed[at + k])
    count = append_sources(u32(at), moving, edit moved, count)
    at += lanes
  }

  count
}

// Appends `first` plus the position of each bit that's set.
inline fn append_sources(first: u32, chosen: u16, edit list: [u32], start: Size) -> Size {
  proved require first % lanes == 0
  claim start <= result <= list.size, every row in 0..start { list[row] == (old list)[row] }
  claim every row in start..result {
    first <= list[row] < first + lanes and has_bit(chosen, list[row] - first)
  }

  claim every j in start..result {
    every i in start..j { list[i] < list[j] }
  }

  claim every source in first..first + lanes {
    if has_bit(chosen, source - first) {
      any row in start..result { list[row] == source }
    }
  }

  var sources = [u32(0); lanes]
  for k in 0..lanes { sources[k] = first | u32(k) }
  prove every k in 0..lanes { sources[k] == first + k }
  prove every source in first..first + lanes { sources[source - first] == source }
  filters.append_selected_u32(sources, chosen, edit list, start)
}

// Plays what each take owes, as far as the end of its next cue. Says whether any got that far.
simd fn Player.round(edit self) -> Bool {
  claim @after.size == old @after.size
  claim every source in 0..@after.size {
    @lane(source) == after_round((old self).lane(source), @next[source], @next_length(source))
  }

  claim result or every left in @remaining { left > 0 }

  simd512.enable()
  spec earlier = self
  size = @after.size
  edit before = @before[..size]
  edit after = @after[..size]
  edit remaining = @remaining[..size]
  edit owed = @owed[..size]
  edit played = @played[..size]
  edit spent = @spent[..size]
  (next, long_lengths) = (@next[..size], @long_lengths[..size])
  var least = i32(1)
  for at in 0..size {
    invariant 0 <= least <= 1, least == 0 or every done in 0..at { remaining[done] > 0 }
    invariant every each in 0..size {
      lane = Lane {
        played: played[each] + if each < at { spent[each] } else { 0 },
        before: before[each],
        after: after[each],
        remaining: remaining[each],
        owed: owed[each],
      }

      lane
        == if each < at {
          after_round(earlier.lane(each), next[each], earlier.next_length(each))
        } else {
          earlier.lane(each)
        }
    }

    (current, following, left, debt) = (after[at], next[at], remaining[at], owed[at])
    length = if following.length() == 0 { long_lengths[at] } else { i32(following.length()) }
    first = min(left, debt)
    second = min(length, debt - first)
    spent[at] = current.frame_cost() * first + following.frame_cost() * second
    before[at] = Cue.either(second > 0, following, Cue.either(first > 0, current, before[at]))
    after[at] = Cue.either(left <= debt, following, current)
    remaining[at] = if left <= debt { length - second } else { left - first }
    owed[at] = debt - first - second
    least = min(least, remaining[at])
  }

  for at, cost in spent { played[at] += cost }
  least == 0
}

fn Player.fetch(edit self, count: Size) {
  proved require count <= @moved.size,
    every j in 0..count {
      every i in 0..j { @moved[i] < @moved[j] }
    }

  proved require every source in 0..@takes.size {
    if any i in 0..count { @moved[i] == source } {
      @is_fetchable(source)
    } else {
      @is_fetched(source)
    }
  }

  claim every source in 0..@takes.size { @is_fetched(source) }

  edit next = @next[..]
  edit unfetched = @unfetched[..next.size]
  for at, source in @moved[..count] {
    invariant every each in 0..@takes.size {
      start = @frame - @owed[each] + @remaining[each]
      if any i in at..count { @moved[i] == each } {
        can_fetch(@takes[each], start, unfetched[each])
      } else {
        has_fetched(
          @takes[each],
          start,
          next[each],
          length_of(next[each], @long_lengths[each]),
          unfetched[each],
        )
      }
    }

    cues = unfetched[source]
    next[source] = cues[0]
    var is_whole = true
    if cues[0].length() == 0 {
      start = @frame - @owed[source] + @remaining[source]
      length = length_from(marks_of(@takes, source), cues.size, start)
      @long_lengths[source] = i32(min(length, max_piece))
      is_whole = length <= max_piece
    }

    if is_whole { unfetched[source] = cues[1..] }
    prove if source < @takes.size {
      has_fetched(
        @takes[source],
        @frame - @owed[source] + @remaining[source],
        next[source],
        length_of(next[source], @long_lengths[source]),
        unfetched[source],
      )
    } by {
      fetch_keeps_step(
        @takes[source],
        @frame - @owed[source] + @remaining[source],
        cues,
        @long_lengths[source],
        unfetched[source],
      )
    }
  }
}

// Returns how long a mark lasts from `start`. It's the first of the last `count` marks.
fn length_from(marks: Marks, count: Size, start: Int) -> Int {
  marks.end_of_long(marks.cues.size - count) - start
}
