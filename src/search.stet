// Finds the cheapest edit by dynamic programming, in one pass over the beats.
//
// A shot's footage costs the difference of two running totals, so of all the places where a take's
// shot may have started, only the cheapest has to be kept. That leaves a constant amount of work
// for each take at each beat, besides pricing the cuts.
import ./availability { Availability, has_edit, in_song_order }
import ./cuts { Cost, Outgoing, cheapest_cuts }
import ./marks { Place }
import ./pricing
import ./project { Frame, Look, Project, Shot, Span, Take }
import ./validity

pub data Edit { shots: List<Shot>, cost: Int }

// Returns none if no edit keeps the project's rules.
pub fn cheapest_edit(project: Project) -> Edit? {
  claim if result is some(found) { validity.keeps_promises(project, found.shots) }
  claim if result is some(found) { found.cost == pricing.total_cost(project, found.shots) }

  order = in_song_order(project.rules)
  if not has_edit(project, order) { return none }
  found = trace_back(project, find_endings(project, order)) else panic("the search missed an edit")
  if not validity.is_valid(project, found.shots) { panic("the search broke a rule") }
  if found.cost != pricing.total_cost(project, found.shots) {
    panic("the search mispriced its edit")
  }

  found
}

// The cheapest edit of the song so far whose last shot is of some take, and ends at some boundary.
// `start` is the boundary where that shot starts.
data Ending { cost: Cost, start: Size }

// Has a row for each interval, which holds each take's Ending at the end of that interval.
type Endings = List<List<Ending?>>

fn find_endings(project: Project, order: [Size]) -> Endings {
  var availability = Availability.new(project.takes.size, project.rules, order)
  var players = project.takes.map(footage => Player { footage })
  var windows = availability.minimums.map(minimum => Window { minimum })
  var endings = Endings(), outgoing = List<Outgoing>()
  for interval in 0..project.interval_count() {
    span = Span { start: project.boundaries[interval], end: project.boundaries[interval + 1] }
    if interval == 0 {
      for edit window in windows { window.open(Start { boundary: 0, frame: 0, base: 0 }) }
    } else if not outgoing.is_empty() {
      // This also prices a cut from a take to itself. That's never cheaper than playing on, and
      // ties go to the earlier start, so no edit has one.
      incoming = players.map(player => player.next_look())
      for source, cost in cheapest_cuts(outgoing, incoming, project.penalties) {
        base = cost - players[source].cost
        windows[source].open(Start { boundary: interval, frame: span.start, base })
      }
    }

    var row = List<Ending?>()
    row.reserve(players.size)
    outgoing.clear()
    availability.advance(span.end)
    for source, usable_from in availability.usable_from {
      edit player = players[source]
      edit window = windows[source]
      last_look = player.play(span)
      if usable_from > span.start { window.clear() }
      if window.cheapest_start(span.end) is some(start) {
        cost = start.base + player.cost
        row.push(Ending { cost, start: start.boundary })
        outgoing.push(Outgoing { cost, look: last_look })
      } else {
        row.push(none)
      }
    }

    endings.push(row)
  }

  endings
}

// Plays a take from the start of the song. `cost` is what its frames have cost so far, and `mark`
// describes the next one.
type Player { footage: read Take, mark: Place = Place { index: 0, start: 0 }, cost: Int = 0 }

fn Player.next_look(self) -> Look { @footage.marks.cues[@mark.index].look() }

// Plays the next frames, and returns how the last of them looks.
fn Player.play(edit self, span: Span) -> Look {
  var frame = span.start
  loop {
    (cue, next) = (@footage.marks.cues[@mark.index], @footage.marks.end_of(@mark))
    if next <= span.end { @mark = Place { index: @mark.index + 1, start: next } }
    end = min(next, span.end)
    @cost += cue.frame_cost() * (end - frame)
    if end == span.end { return cue.look() }
    frame = end
  }
}

// A place where a shot may start. Wherever the shot ends, the edit up to there costs `base` plus
// the Player's cost.
data Start { boundary: Size, frame: Frame, base: Int }

// The starts of one take since it was last barred. Each waits until its shot would be long enough.
type Window { minimum: Frame, waiting: Deque<Start> = Deque(), cheapest: Start? = none }

fn Window.open(edit self, start: Start) { @waiting.push_back(start) }

fn Window.clear(edit self) {
  @waiting.clear()
  @cheapest = none
}

// Returns the best start for a shot that ends at `end`, which may not be earlier than it last was.
fn Window.cheapest_start(edit self, end: Frame) -> Start? {
  while @waiting.first() is some(start) and end - start.frame >= @minimum {
    if @cheapest is not some(best) or start.base < best.base { @cheapest = start }
    _ = @waiting.pop_front()
  }

  @cheapest
}

// Follows the cheapest edit backward from the end of the song. The vector loop keeps only the
// lowest cost of a cut and not where it came from, so that's worked out again here, once for each
// shot.
fn trace_back(project: Project, endings: Endings) -> Edit? {
  var end = project.interval_count()
  var (source, ending) = try cheapest_ending(endings[end - 1], _ => 0)
  cost = ending.cost
  var shots = List<Shot>()
  loop {
    span = Span { start: project.boundaries[ending.start], end: project.boundaries[end] }
    shots.push(Shot { source, span })
    end = ending.start
    if end == 0 { break }
    incoming = source
    (source, ending) = cheapest_ending(endings[end - 1], outgoing => {
      pricing.cut_cost_at(project, span.start, outgoing, incoming)
    }) else panic("a shot only starts where another can end")
  }

  shots.reverse()
  Edit { shots, cost }
}

// Returns the take whose Ending is the cheapest once `extra_cost` is added. A tie goes to the
// first.
fn cheapest_ending(row: [Ending?], extra_cost: fn(Size) -> Int) -> (Size, Ending)? {
  var cheapest: (Size, Ending)? = none, lowest = Int.max_value()
  for source, slot in row {
    ending = slot else continue
    cost = ending.cost + extra_cost(source)
    if cost < lowest { (cheapest, lowest) = ((source, ending), cost) }
  }

  cheapest
}
