part of alternatives

spec fn price_between(outgoing: Cue?, incoming: Cue?, penalties: Penalties) -> Int {
  (some(before), some(after)) = (outgoing, incoming) else return 0
  change_price(before.look(), after.look(), penalties)
}

spec fn entry_price(project: Project, shots: [Shot], index: Int, source: Int) -> Int {
  if index < 1 or index >= shots.size { return 0 }
  cut_price(project, shots[index].span.start, shots[index - 1].source, source)
}

spec fn exit_price(project: Project, shots: [Shot], index: Int, source: Int) -> Int {
  if index < 0 or index + 1 >= shots.size { return 0 }
  cut_price(project, shots[index + 1].span.start, source, shots[index + 1].source)
}

// The part of an edit's price that depends on which take fills one shot.
spec fn price_of_place(project: Project, shots: [Shot], index: Int, source: Int) -> Int {
  shot = shots.get(index) else return 0
  entry_price(project, shots, index, source)
    + footage_price(project, source, shot.span.start, shot.span.end)
    + exit_price(project, shots, index, source)
}

proof fn swap_changes_its_place(
  project: Project,
  shots: [Shot],
  index: Int,
  source: Size,
  count: Int,
) {
  require 0 <= index < shots.size, 0 <= count <= shots.size

  spec current = shots[index].source
  spec whole =
    price_of_place(project, shots, index, source) - price_of_place(project, shots, index, current)
  spec exit = exit_price(project, shots, index, source) - exit_price(project, shots, index, current)
  claim price_of_first(project, swapped(shots, index, source), count)
      - price_of_first(project, shots, count)
    == if count <= index { 0 } else if count == index + 1 { whole - exit } else { whole }

  decreases count

  if count > 0 {
    swap_changes_its_place(project, shots, index, source, count - 1)
  }
}

spec fn is_nearby(shots: [Shot], index: Int, source: Int) -> Bool {
  any at in max(index - 1, 0)..min(index + 2, shots.size) { shots[at].source == source }
}

spec fn may_fill(rules: [Rule], order: [Size], shots: [Shot], index: Int, source: Int) -> Bool {
  shot = shots.get(index) else return false
  not is_nearby(shots, index, source)
    and all_let(rules, order, source, shot.span.start, shot.span.end)
}

proof fn fills_if_swap(project: Project, shots: [Shot], index: Int, order: [Size], source: Size) {
  require keeps_promises(project, shots), is_complete(project.rules, order)
  require 0 <= index < shots.size, source < project.takes.size
  claim is_swap(project, shots, index, source)
    == may_fill(project.rules, order, shots, index, source)

  shot = Shot { source, span: shots[index].span }
  lets_if_kept(project, order, shot)
}

spec fn are_distinct(options: [Alternative]) -> Bool {
  every j in 0..options.size {
    every i in 0..j { options[i].source != options[j].source }
  }
}

spec fn are_cheapest(
  rules: [Rule],
  order: [Size],
  shots: [Shot],
  index: Int,
  costs: [Partial],
  limit: Int,
  options: [Alternative],
) -> Bool {
  shot = shots.get(index) else return false
  current = costs.get(shot.source) else return false
  options.size <= limit
    and are_ranked(options)
    and (every option in options {
      option.source < costs.size
        and option.extra_cost == costs[option.source] - current
        and may_fill(rules, order, shots, index, option.source)
    })
    and every source, cost in costs {
      not may_fill(rules, order, shots, index, source)
        or has_or_beats(options, limit, source, cost - current)
    }
}

proof fn cheapest_are_best(
  project: Project,
  shots: [Shot],
  index: Int,
  order: [Size],
  costs: [Partial],
  limit: Int,
  options: [Alternative],
) {
  require keeps_promises(project, shots), is_complete(project.rules, order)
  require 0 <= index < shots.size, costs.size == project.takes.size
  require every source, cost in costs { cost == price_of_place(project, shots, index, source) }
  require are_cheapest(project.rules, order, shots, index, costs, limit, options)
  claim are_best_swaps(project, shots, index, limit, options)

  prove every source in 0..costs.size {
    is_swap(project, shots, index, source) == may_fill(project.rules, order, shots, index, source)
  } by {
    fills_if_swap(project, shots, index, order, source)
  }

  prove every source in 0..costs.size {
    swap_price(project, shots, index, source) == costs[source] - costs[shots[index].source]
  } by {
    swap_changes_its_place(project, shots, index, source, shots.size)
  }
}

pub proof fn none_is_cheaper(
  project: Project,
  shots: [Shot],
  limit: Int,
  offered: [List<Alternative>],
) {
  require is_unbeaten(project, edit_price(project, shots)), shots.size <= 1 << 48
  require every index, options in offered { are_best_swaps(project, shots, index, limit, options) }
  claim every options in offered {
    every option in options { option.extra_cost >= 0 }
  }
}
