// Finds other takes for each shot of an edit.
import ./availability { Availability, in_song_order }
import ./pricing { cut_cost_at, footage_cost }
import ./project { Project, Shot }
import ./validity

// Another take for a shot's frames, and how much more the whole edit would cost with it.
pub data Alternative { source: Size, extra_cost: Int }

pub fn for_each_shot(project: Project, shots: [Shot], limit: Size) -> List<List<Alternative>> {
  order = in_song_order(project.rules)
  var availability = Availability.new(project.takes.size, project.rules, order)
  List.filled_by(shots.size, index => {
    availability.advance(shots[index].span.end)
    alternatives(project, availability, shots, index, limit)
  })
}

// Returns up to `limit` takes that could replace the shot at `index` while every other shot stays
// as it is, cheapest first. A neighbor's take isn't offered, since that would remove a cut.
fn alternatives(
  project: Project,
  availability: Availability,
  shots: [Shot],
  index: Size,
  limit: Size,
) -> List<Alternative> {
  require index < shots.size
  claim every option in result {
    validity.keeps_rules(project, Shot { source: option.source, span: shots[index].span })
  }

  span = shots[index].span
  nearby = shots[max(index - 1, 0)..min(index + 2, shots.size)]
  current_cost = cost_in_place(project, shots, index, shots[index].source)
  var options = List<Alternative>()
  for source in 0..project.takes.size {
    if nearby.any(shot => shot.source == source) { continue }
    if not availability.has_room_for(Shot { source, span }) { continue }
    extra_cost = cost_in_place(project, shots, index, source) - current_cost
    options.push(Alternative { source, extra_cost })
  }

  options.sort_by(option => option.extra_cost)
  options.truncate(limit)
  if not options.all(option => validity.is_allowed(project, Shot { source: option.source, span })) {
    panic("an alternative broke a rule")
  }

  options
}

// The part of the edit's cost that depends on which take fills the shot at `index`.
fn cost_in_place(project: Project, shots: [Shot], index: Size, source: Size) -> Int {
  span = shots[index].span
  var cost = footage_cost(project.takes[source], span)
  if index > 0 {
    cost += cut_cost_at(project, span.start, shots[index - 1].source, source)
  }

  if shots.get(index + 1) is some(next) {
    cost += cut_cost_at(project, span.end, source, next.source)
  }

  cost
}
