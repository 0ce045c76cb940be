// Finds other takes for each shot of an edit.
import cpu/simd512
import ./availability { Availability, in_song_order }
import ./marks { Cue }
import ./player { Player }
import ./pricing { cue_cut_cost }
import ./project { Penalties, Project, Shot }
import ./validity

// Another take for a shot's frames, and how much more the whole edit would cost with it.
pub data Alternative { source: Size, extra_cost: Int }

// Returns, for each shot, up to `limit` takes that could replace it while every other shot stays as
// it is, cheapest first.
pub fn for_each_shot(project: Project, shots: [Shot], limit: Size) -> List<List<Alternative>> {
  proved require validity.is_an_edit(project, shots)
  claim result.size == shots.size
  claim every index in 0..shots.size {
    every option in result[index] {
      validity.keeps_rules(project, Shot { source: option.source, span: shots[index].span })
    }
  }

  offered = find_all(project, shots, limit)
  if not validity.are_allowed(project, swaps(shots, offered)) {
    panic("an alternative broke a rule")
  }

  offered
}

// Returns the shot that each alternative would make.
fn swaps(shots: [Shot], offered: [List<Alternative>]) -> List<Shot> {
  require offered.size == shots.size
  claim every index in 0..shots.size {
    every option in offered[index] {
      result.has(Shot { source: option.source, span: shots[index].span })
    }
  }

  var swapped = List<Shot>()
  for index, options in offered {
    swapped.append(options.map(option => Shot { source: option.source, span: shots[index].span }))
  }

  swapped
}

fn find_all(project: Project, shots: [Shot], limit: Size) -> List<List<Alternative>> {
  proved require validity.is_an_edit(project, shots)
  claim result.size == shots.size

  if limit == 0 { return List.filled(shots.size, List<Alternative>()) }
  order = in_song_order(project.rules)
  var availability = Availability.new(project.takes.size, project.rules, order)
  var player = Player(project.takes), costs = List.filled(player.after.size, Partial(0))
  var offered = List<List<Alternative>>()
  for index, shot in shots {
    invariant player.is_in_step()
    invariant offered.size == index,
      index == shots.size or availability.now == shots[index].span.start

    price_in_place(project, shots, index, edit player, edit costs)
    availability.advance(shot.span.end)
    offered.push(cheapest(availability, shots, index, costs[..project.takes.size], limit))
  }

  offered
}

type Partial = Int where -(1 << 52) <= it <= 1 << 52

// Plays the shot at `index`, and sets `costs` to the part of the edit's cost that depends on which
// take fills it.
fn price_in_place(
  project: Project,
  shots: [Shot],
  index: Size,
  edit player: Player,
  edit costs: [Partial],
) {
  proved require player.is_in_step()
  claim player.is_in_step()

  span = shots[index].span
  previous = shots.get(index - 1).map(shot => project.takes[shot.source].cue_at(span.start - 1))
  next = shots.get(index + 1).map(shot => project.takes[shot.source].cue_at(span.end))
  price_entries(player, previous, project.penalties, edit costs)
  player.advance(span.end)
  add_exits(player, next, project.penalties, edit costs)
}

// The first shot has no cut into it, and the last has none out of it.
const free_cuts = Penalties { cut: 0, jump: 0, leap: 0, shift: 0 }

simd fn price_entries(player: Player, previous: Cue?, penalties: Penalties, edit costs: [Partial]) {
  simd512.enable()
  (other, prices) = if previous is some(cue) { (cue, penalties) } else { (Cue.blank(), free_cuts) }

  (played, after) = (player.played[..costs.size], player.after[..costs.size])
  for source, cue in after {
    costs[source] = cue_cut_cost(other, cue, prices) - played[source]
  }
}

simd fn add_exits(player: Player, next: Cue?, penalties: Penalties, edit costs: [Partial]) {
  simd512.enable()
  (other, prices) = if next is some(cue) { (cue, penalties) } else { (Cue.blank(), free_cuts) }
  (played, before) = (player.played[..costs.size], player.before[..costs.size])
  for source, cue in before {
    costs[source] += played[source] + cue_cut_cost(cue, other, prices)
  }
}

// A neighbor's take isn't offered, since that would remove a cut. A tie goes to the first take.
fn cheapest(
  availability: Availability,
  shots: [Shot],
  index: Size,
  costs: [Partial],
  limit: Size,
) -> List<Alternative> {
  require limit > 0
  proved require index < shots.size, shots[index].span.end == availability.now

  (span, current_cost) = (shots[index].span, costs[shots[index].source])
  nearby = shots[max(index - 1, 0)..min(index + 2, shots.size)]
  var options = List<Alternative>(), too_dear = Int.max_value()
  for source, cost in costs {
    if cost >= too_dear { continue }
    if nearby.any(shot => shot.source == source) { continue }
    if not availability.has_room_for(Shot { source, span }) { continue }
    options.push(Alternative { source, extra_cost: cost - current_cost })
    if options.size == 2 * limit {
      keep_cheapest(edit options, limit)
      too_dear = current_cost + options[limit - 1].extra_cost
    }
  }

  keep_cheapest(edit options, limit)
  options
}

fn keep_cheapest(edit options: List<Alternative>, limit: Size) {
  options.sort_by(option => option.extra_cost)
  options.truncate(limit)
}
