// What an edit costs. One point is one frame of footage that's rated one step below the best.
import ./marks { Cue, Place, describes }
import ./prices { change_price, cut_price, edit_price, price_until, price_within_mark }
import ./project { Frame, Look, Penalties, Project, Shot, Span, Take }

// A cut that keeps the framing is a jump cut, unless the subject moves by more than this.
pub const jump_distance = 20

// A change of up to this many steps in framing isn't a leap.
pub const comfortable_steps = 2

// This is the longest leap and the furthest shift, at the highest penalties.
pub const max_cut_cost = 25_000

pub type CutCost = Int where 0 <= it <= max_cut_cost

pub fn cut_cost(outgoing: Look, incoming: Look, penalties: Penalties) -> CutCost {
  claim result == change_price(outgoing, incoming, penalties)

  steps = (Int(outgoing.framing) - Int(incoming.framing)).abs()
  distance = (outgoing.x - incoming.x).abs() + (outgoing.y - incoming.y).abs()
  change_cost(steps, distance, penalties)
}

// The same, for vector loops.
pub inline fn cue_cut_cost(outgoing: Cue, incoming: Cue, penalties: Penalties) -> i32 {
  claim result == change_price(outgoing.look(), incoming.look(), penalties)

  steps = (i32(outgoing.framing()) - i32(incoming.framing())).abs()
  across = (i32(outgoing.x()) - i32(incoming.x())).abs()
  down = (i32(outgoing.y()) - i32(incoming.y())).abs()
  i32(change_cost(steps, across + down, penalties))
}

inline fn change_cost(steps: Int, distance: Int, penalties: Penalties) -> Int {
  jump = if (steps == 0) & (distance <= jump_distance) { penalties.jump } else { 0 }
  leap = penalties.leap * max(steps - comfortable_steps, 0)
  penalties.cut + jump + leap + penalties.shift * distance
}

// Prices a cut from one take to another, where `frame` is the first frame after the cut.
pub fn cut_cost_at(project: Project, frame: Frame, outgoing: Size, incoming: Size) -> CutCost {
  require frame > 0
  claim result == cut_price(project, frame, outgoing, incoming)

  last_look = project.takes[outgoing].look_at(frame - 1)
  cut_cost(last_look, project.takes[incoming].look_at(frame), project.penalties)
}

pub fn footage_cost(footage: Take, span: Span) -> Int {
  claim result == price_until(footage, span.end) - price_until(footage, span.start)

  spec given = footage.marks.given
  var cost = 0, place = footage.marks.place_of(span.start)
  loop {
    invariant describes(given, place.index, max(place.start, span.start))
    invariant place.start == given[place.index].start, place.start < span.end
    invariant cost
      == price_until(footage, max(place.start, span.start)) - price_until(footage, span.start)

    end = min(footage.marks.end_of(place), span.end)
    proof price_within_mark(footage, place.index, max(place.start, span.start), end)
    cost += footage.marks.cues[place.index].frame_cost() * (end - max(place.start, span.start))
    if end == span.end { return cost }
    place = Place { index: place.index + 1, start: end }
  }
}

// Prices the cut into the shot at `index`. The first shot has none.
pub fn entry_cost(project: Project, shots: [Shot], index: Size) -> CutCost {
  if index == 0 { return 0 }
  cut_cost_at(project, shots[index].span.start, shots[index - 1].source, shots[index].source)
}

pub fn total_cost(project: Project, shots: [Shot]) -> Int {
  claim result == edit_price(project, shots)

  var total = 0
  for index, shot in shots {
    total += entry_cost(project, shots, index) + footage_cost(project.takes[shot.source], shot.span)
  }

  total
}
