// Follows a set of rules through the song, and says which takes may be shown.
import ./project { Frame, Project, Rule, Shot }

// Returns the positions of the rules, in the order in which the song reaches them.
pub fn in_song_order(rules: [Rule]) -> List<Size> {
  var order = List<Size>.filled_by(rules.size, at => at)
  order.sort_by_int(at => match rules[at] {
    :unusable(_, span) | :pin(_, span) => span.start
    :minimum(_, _) => -1
  })

  order
}

pub type Availability {
  rules: [Rule],
  upcoming: [Size],  // the rules that the song hasn't reached yet

  // For each take, the shortest shot, and the earliest start of a shot that lasts until now.
  pub readonly minimums: List<Frame>,
  pub readonly usable_from: List<Frame>,
}

// Starts at frame 0. Only the rules in `order` count, which have to be in song order.
pub fn Availability.new(take_count: Size, rules: [Rule], order: [Size]) -> Availability {
  var minimums = List.filled(take_count, Frame(1)), upcoming = order
  while upcoming is [at, ..] and rules[at] is :minimum(only, length) {
    if only is some(source) {
      minimums[source] = max(minimums[source], length)
    } else {
      for edit minimum in minimums { minimum = max(minimum, length) }
    }

    upcoming = upcoming[1..]
  }

  Availability { rules, upcoming, minimums, usable_from: List.filled(take_count, Frame(0)) }
}

// Moves on to the shots that end at `end`.
pub fn Availability.advance(edit self, end: Frame) {
  while @upcoming is [at, ..] {
    match @rules[at] {
      :unusable(source, span) if span.start < end =>
        @usable_from[source] = max(@usable_from[source], span.end)
      :pin(source, span) if span.start < end => {
        pinned = @usable_from[source]
        for edit first in @usable_from { first = max(first, span.end) }
        @usable_from[source] = pinned
      }
      else => return
    }

    @upcoming = @upcoming[1..]
  }
}

// The shot has to end where the last `advance` did.
pub fn Availability.has_room_for(self, shot: Shot) -> Bool {
  @usable_from[shot.source] <= shot.span.start and shot.span.length() >= @minimums[shot.source]
}

// Returns the boundaries that some run of shots from frame 0 can end at, beginning with 0 itself.
pub fn reachable(boundaries: [Frame], take availability: Availability) -> List<Frame> {
  shortest = availability.minimums.min() else panic("there is a take")
  var reached: List<Frame> = [0]
  var ripe: Size = 0    // how many of those are at least the shortest shot ago
  var source: Size = 0  // a take that could end at the last boundary is likely to at the next
  for end in boundaries[1..] {
    availability.advance(end)
    while ripe < reached.size and end - reached[ripe] >= shortest { ripe += 1 }
    starts = reached[..ripe]
    if availability.can_end(source, starts, end) {
      reached.push(end)
    } else if availability.find_take(starts, end) is some(other) {
      source = other
      reached.push(end)
    } else if availability.usable_from.all(first => first > reached[reached.size - 1]) {
      break
    }
  }

  reached
}

fn Availability.find_take(self, starts: [Frame], end: Frame) -> Size? {
  for source in 0..@usable_from.size {
    if @can_end(source, starts, end) { return source }
  }

  none
}

// Says whether a shot of this take can run from one of `starts`, which are in order, to `end`.
fn Availability.can_end(self, source: Size, starts: [Frame], end: Frame) -> Bool {
  (first, minimum) = (@usable_from[source], @minimums[source])
  latest = starts.last() else return false
  if latest < first { return false }
  end - latest >= minimum or end - starts[starts.partition_point(start => start < first)] >= minimum
}

// Says whether some edit keeps the rules in `order`. Prices don't matter for that.
pub fn has_edit(project: Project, order: [Size]) -> Bool {
  availability = Availability.new(project.takes.size, project.rules, order)
  reachable(project.boundaries, availability).last() == project.length()
}
