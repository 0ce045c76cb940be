// Finds other takes for each shot of an edit.
part proofs/alternatives

import cpu/simd512
import ./availability { Availability, all_let, in_song_order, is_complete, lets_if_kept }
import ./marks { Cue }
import ./plain_search { is_unbeaten }
import ./player { Player }
import ./prices { change_price, cut_price, edit_price, footage_price, price_of_first }
import ./pricing { cue_cut_cost }
import ./project { Penalties, Project, Rule, Shot }
import ./validity { keeps_promises, keeps_rules }

// Another take for a shot's frames, and how much more the whole edit would cost with it.
pub data Alternative { source: Size, extra_cost: Int }

// The edit with another take in one of its shots.
pub spec fn swapped(shots: [Shot], index: Int, source: Size) -> [Shot] {
  shot = shots.get(index) else return shots
  shots.with_item_at(index, Shot { source, span: shot.span })
}

pub spec fn is_swap(project: Project, shots: [Shot], index: Int, source: Size) -> Bool {
  opaque

  shots.get(index)?.source != source and keeps_promises(project, swapped(shots, index, source))
}

pub spec fn swap_price(project: Project, shots: [Shot], index: Int, source: Size) -> Int {
  opaque

  edit_price(project, swapped(shots, index, source)) - edit_price(project, shots)
}

// Each option is a valid swap at its true price, and a swap is only left out if the list is full
// of ones that cost no more.
pub spec fn are_best_swaps(
  project: Project,
  shots: [Shot],
  index: Int,
  limit: Int,
  options: [Alternative],
) -> Bool {
  opaque

  options.size <= limit
    and are_ranked(options)
    and (every option in options {
      is_swap(project, shots, index, option.source)
        and option.extra_cost == swap_price(project, shots, index, option.source)
    })
    and every source in 0..project.takes.size {
      not is_swap(project, shots, index, source)
        or has_or_beats(options, limit, source, swap_price(project, shots, index, source))
    }
}

// The cheapest come first, and no take comes twice.
spec fn are_ranked(options: [Alternative]) -> Bool {
  every j in 0..options.size {
    every i in 0..j {
      options[i].extra_cost <= options[j].extra_cost and options[i].source != options[j].source
    }
  }
}

spec fn has_or_beats(options: [Alternative], limit: Int, source: Int, price: Int) -> Bool {
  (any option in options { option.source == source })
    or (options.size == limit and every option in options { option.extra_cost <= price })
}

// Returns, for each shot, up to `limit` takes that could replace it while every other shot stays as
// it is, cheapest first.
pub fn for_each_shot(project: Project, shots: [Shot], limit: Size) -> List<List<Alternative>> {
  proved require keeps_promises(project, shots)
  claim result.size == shots.size
  claim every index, options in result { are_best_swaps(project, shots, index, limit, options) }
  claim every index in 0..shots.size {
    every option in result[index] {
      keeps_rules(project, Shot { source: option.source, span: shots[index].span })
    }
  }

  if limit == 0 { return List.filled(shots.size, List<Alternative>()) }
  order = in_song_order(project.rules)
  var availability = Availability.new(project.takes.size, project.rules, order)
  var player = Player(project.takes), costs = List.filled(player.after.size, Partial(0))
  var offered = List<List<Alternative>>()
  for index, shot in shots {
    invariant offered.size == index, player.frame == availability.now

    price_in_place(project, shots, index, edit player, edit costs)
    availability.advance(shot.span.end)
    options = cheapest(availability, shots, index, costs[..project.takes.size], limit)
    proof cheapest_are_best(
      project,
      shots,
      index,
      order,
      costs[..project.takes.size],
      limit,
      options,
    )
    offered.push(options)
  }

  offered
}

type Partial = Int where -(1 << 52) <= it <= 1 << 52

// Plays the shot at `index`, and sets `costs` to the part of the edit's cost that depends on which
// take fills it.
fn price_in_place(
  project: Project,
  shots: [Shot],
  index: Size,
  edit player: Player,
  edit costs: [Partial],
) {
  proved require validity.is_an_edit(project, shots),
    index < shots.size,
    costs.size >= project.takes.size
  proved require player.is_in_step(),
    identical(player.takes, project.takes[..]),
    player.frame == shots[index].span.start
  claim player.is_in_step(),
    identical(player.takes, project.takes[..]),
    player.frame == shots[index].span.end
  claim every source in 0..project.takes.size {
    costs[source] == price_of_place(project, shots, index, source)
  }

  span = shots[index].span
  previous = shots.get(index - 1).map(shot => project.takes[shot.source].cue_at(span.start - 1))
  next = shots.get(index + 1).map(shot => project.takes[shot.source].cue_at(span.end))
  price_entries(player, previous, project.penalties, edit costs)
  prove every source in 0..project.takes.size {
    costs[source]
      == entry_price(project, shots, index, source)
        - prices.price_until(project.takes[source], span.start)
  } by {
    prove player.shows(source)
  }

  player.advance(span.end)
  prove every source in 0..project.takes.size {
    exit_price(project, shots, index, source)
        == price_between(player.before[source], next, project.penalties)
      and player.played[source] == prices.price_until(project.takes[source], span.end)
  } by {
    prove player.shows(source)
  }

  add_exits(player, next, project.penalties, edit costs)
}

// The first shot has no cut into it, and the last has none out of it.
const free_cuts = Penalties { cut: 0, jump: 0, leap: 0, shift: 0 }

simd fn price_entries(player: Player, previous: Cue?, penalties: Penalties, edit costs: [Partial]) {
  claim every source, cost in costs {
    cost == price_between(previous, player.after[source], penalties) - player.played[source]
  }

  simd512.enable()
  (other, charged) = if previous is some(cue) { (cue, penalties) } else { (Cue.blank(), free_cuts) }

  (played, after) = (player.played[..costs.size], player.after[..costs.size])
  for source, cue in after {
    costs[source] = cue_cut_cost(other, cue, charged) - played[source]
  }
}

simd fn add_exits(player: Player, next: Cue?, penalties: Penalties, edit costs: [Partial]) {
  claim every source, cost in costs {
    cost
      == (old costs)[source]
        + player.played[source]
        + price_between(player.before[source], next, penalties)
  }

  simd512.enable()
  (other, charged) = if next is some(cue) { (cue, penalties) } else { (Cue.blank(), free_cuts) }
  (played, before) = (player.played[..costs.size], player.before[..costs.size])
  for source, cue in before {
    costs[source] += played[source] + cue_cut_cost(cue, other, charged)
  }
}

// A neighbor's take isn't offered, since that would remove a cut. A tie goes to the first take.
fn cheapest(
  availability: Availability,
  shots: [Shot],
  index: Size,
  costs: [Partial],
  limit: Size,
) -> List<Alternative> {
  require limit > 0
  proved require index < shots.size, shots[index].span.end == availability.now
  claim are_cheapest(availability.rules, availability.order, shots, index, costs, limit, result)

  (span, current_cost) = (shots[index].span, costs[shots[index].source])
  nearby = shots[max(index - 1, 0)..min(index + 2, shots.size)]
  var options = List<Alternative>(), too_dear = Int.max_value()
  for source, cost in costs {
    invariant are_distinct(options), too_dear == Int.max_value() or options.size >= limit
    invariant every option in options {
      option.source < source
        and option.extra_cost + current_cost <= too_dear
        and option.extra_cost == costs[option.source] - current_cost
        and may_fill(availability.rules, availability.order, shots, index, option.source)
    }

    invariant every done in 0..source {
      not may_fill(availability.rules, availability.order, shots, index, done)
        or costs[done] >= too_dear
        or any option in options { option.source == done }
    }

    if cost >= too_dear { continue }
    if nearby.any(shot => shot.source == source) { continue }
    if not availability.has_room_for(Shot { source, span }) { continue }
    options.push(Alternative { source, extra_cost: cost - current_cost })
    if options.size == 2 * limit {
      keep_cheapest(edit options, limit)
      too_dear = current_cost + options[limit - 1].extra_cost
    }
  }

  keep_cheapest(edit options, limit)
  options
}

fn keep_cheapest(edit options: List<Alternative>, limit: Size) {
  proved require are_distinct(options)
  claim are_ranked(options), options.size == min(limit, old options.size)
  claim every option in options { (old options).has(option) }
  claim every option in old options {
    has_or_beats(options, limit, option.source, option.extra_cost)
  }

  options.sort_by(option => option.extra_cost)
  options.truncate(limit)
}
