// Plays every take at once, and keeps what it knows of them in columns that suit vector code.
import masks
import cpu/filters
import cpu/simd512
import ./marks { Cue, Marks }
import ./project { Frame, Take }

// Each column is padded to whole blocks, which are a vector of bytes long.
pub const block = 64

// Lanes count frames in 32 bits, so a longer move or a longer mark is played in pieces.
const max_piece = 1 << 26
type Piece = i32 where 0 <= it <= max_piece

// What a take's frames have cost so far. That's at most 10 for each frame of the song.
pub type Played = Int where 0 <= it <= 1 << 50

const lanes = 16

pub type Player {
  takes: [Take],
  pub readonly frame: Frame = 0,
  pub readonly played: List<Played>,

  // The cues of the frame before `frame`, and of that frame itself.
  pub readonly before: List<Cue>,
  pub readonly after: List<Cue>,
  remaining: List<Piece>,  // until `after` ends
  owed: List<Piece>,       // until `frame`
  spent: List<i32>,        // in the latest round

  // Each take's next cue is fetched ahead of time, so that moving on to it is vector code.
  next: List<Cue>,
  long_lengths: List<Piece>,  // for a next cue that doesn't hold its own
  unfetched: List<[Cue]>,
  moved: List<u32>,  // the takes that need another one
}

pub fn Player.new(takes: [Take]) -> Player {
  claim result.frame == 0

  size = takes.size.round_up(block)
  blank = List.filled(size, Cue.blank())
  padding = takes[0].marks.cues.last_items(1)
  var player = Player {
    takes,
    played: List.filled(size, Played(0)),
    before: blank,
    after: blank,
    remaining: List.filled(size, Piece(0)),
    owed: List.filled(size, Piece(0)),
    spent: List.filled(size, i32(0)),
    next: blank,
    long_lengths: List.filled(size, Piece(0)),
    unfetched: List.filled_by(size, source => takes.get(source)?.marks.cues[..] else padding),
    moved: List.filled_by(size + lanes, source => u32(source)),
  }

  player.fetch(size)
  player.play(0)
  player
}

// The padding plays the last mark of the first take, which never ends.
fn marks_of(takes: [Take], source: Size) -> read Marks {
  takes[if source < takes.size { source } else { 0 }].marks
}

pub fn Player.advance(edit self, frame: Frame) {
  require frame > @frame
  claim @frame == frame

  while @frame < frame { @play(i32(min(frame - @frame, max_piece))) }
}

fn Player.play(edit self, frames: Piece) {
  @frame += frames
  @owed.fill(frames)
  loop {
    count = list_moving(@remaining, @owed, edit @moved)
    is_behind = @round()
    @fetch(count)
    if not is_behind { return }
  }
}

// Lists the takes that will get to the end of their cue, and returns how many there are.
simd fn list_moving(remaining: [Piece], owed: [Piece], edit moved: [u32]) -> Size {
  require owed.size == remaining.size, remaining.size < 1 << 32

  simd512.enable()
  var count = 0, at = 0
  while at + lanes <= remaining.size {
    var sources = [u32(0); lanes]
    first = u32(at)
    for k in 0..lanes { sources[k] = first | u32(k) }
    moving = masks.bitmask_x16(k => remaining[at + k] <= owed[at + k])
    count = filters.append_selected_u32(sources, moving, edit moved, count)
    at += lanes
  }

  count
}

// Plays what each take owes, as far as the end of its next cue. Says whether any got that far.
simd fn Player.round(edit self) -> Bool {
  simd512.enable()
  size = @after.size
  edit before = @before[..size]
  edit after = @after[..size]
  edit remaining = @remaining[..size]
  edit owed = @owed[..size]
  edit played = @played[..size]
  edit spent = @spent[..size]
  (next, long_lengths) = (@next[..size], @long_lengths[..size])
  var least = i32(1)
  for at in 0..size {
    (current, following, left, debt) = (after[at], next[at], remaining[at], owed[at])
    length = if following.length() == 0 { long_lengths[at] } else { i32(following.length()) }
    first = min(left, debt)
    second = min(length, debt - first)
    spent[at] = current.frame_cost() * first + following.frame_cost() * second
    before[at] = Cue.either(second > 0, following, Cue.either(first > 0, current, before[at]))
    after[at] = Cue.either(left <= debt, following, current)
    remaining[at] = if left <= debt { length - second } else { left - first }
    owed[at] = debt - first - second
    least = min(least, remaining[at])
  }

  for at, cost in spent { played[at] += cost }
  least == 0
}

fn Player.fetch(edit self, count: Size) {
  edit next = @next[..]
  edit unfetched = @unfetched[..next.size]
  for source in @moved[..count] {
    cues = unfetched[source]
    next[source] = cues[0]
    if cues[0].length() == 0 {
      start = @frame - @owed[source] + @remaining[source]
      length = length_from(marks_of(@takes, source), cues.size, start)
      @long_lengths[source] = i32(min(length, max_piece))
      if length > max_piece { continue }
    }

    unfetched[source] = cues[1..]
  }
}

// Returns how long a mark lasts from `start`. It's the first of the last `count` marks.
fn length_from(marks: Marks, count: Size, start: Int) -> Int {
  marks.end_of_long(marks.cues.size - count) - start
}
