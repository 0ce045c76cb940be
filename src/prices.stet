// The prices as README.md gives them, a frame at a time. Claims compare the code with these, which
// use none of it.
import ./marks { end_in }
import ./project { Look, Penalties, Project, Shot, Take }

pub spec fn change_price(outgoing: Look, incoming: Look, penalties: Penalties) -> Int {
  claim penalties.cut <= result <= 25_000

  moved = (incoming.x - outgoing.x).abs() + (incoming.y - outgoing.y).abs()
  for_framing = match (Int(incoming.framing) - Int(outgoing.framing)).abs() {
    0 if moved <= 20 => penalties.jump
    3 => penalties.leap
    4 => 2 * penalties.leap
    else => 0
  }

  penalties.cut + for_framing + moved * penalties.shift
}

// `frame` is the first frame after the cut.
pub spec fn cut_price(project: Project, frame: Int, outgoing: Int, incoming: Int) -> Int {
  claim 0 <= result <= 25_000

  before = project.footage(outgoing).mark_at(frame - 1).look
  change_price(before, project.footage(incoming).mark_at(frame).look, project.penalties)
}

// What a take's frames cost, from the start of the song up to `end`.
pub spec fn price_until(footage: Take, end: Int) -> Int {
  opaque

  claim 0 <= result <= 10 * max(end, 0)

  if end <= 0 {
    0
  } else {
    price_until(footage, end - 1) + 10 - footage.mark_at(end - 1).rating
  }
}

pub spec fn footage_price(project: Project, source: Int, start: Int, end: Int) -> Int {
  price_until(project.footage(source), end) - price_until(project.footage(source), start)
}

// The price of a shot's frames, and of the cut into it.
pub spec fn shot_price(project: Project, shots: [Shot], index: Int) -> Int {
  shot = shots.get(index) else return 0
  footage = footage_price(project, shot.source, shot.span.start, shot.span.end)
  if index == 0 { return footage }
  footage + cut_price(project, shot.span.start, shots[index - 1].source, shot.source)
}

pub spec fn price_of_first(project: Project, shots: [Shot], count: Int) -> Int {
  if count <= 0 { return 0 }
  price_of_first(project, shots, count - 1) + shot_price(project, shots, count - 1)
}

pub spec fn edit_price(project: Project, shots: [Shot]) -> Int {
  price_of_first(project, shots, shots.size)
}

// Within one mark, every frame costs the same.
pub proof fn price_within_mark(footage: Take, index: Int, start: Int, end: Int) {
  require 0 <= index < footage.marks.given.size
  require footage.marks.given[index].start <= start <= end <= end_in(footage.marks.given, index)
  claim price_until(footage, end) - price_until(footage, start)
    == (10 - footage.marks.given[index].rating) * (end - start)
  decreases end - start

  if start < end { price_within_mark(footage, index, start, end - 1) }
}

pub proof fn footage_is_in_range(footage: Take, start: Int, end: Int) {
  require 0 <= start <= end
  claim 0 <= price_until(footage, end) - price_until(footage, start) <= 10 * (end - start)
  decreases end

  if start < end { footage_is_in_range(footage, start, end - 1) }
}
