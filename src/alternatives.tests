import ./model
import ./project { Rule }
import ./samples { pace, capped_project, random_project, shot, span, steady }
import ./search

fn offered(project: Project, shots: [Shot], index: Size, limit: Size) -> List<(Size, Int)> {
  for_each_shot(project, shots, limit)[index].map(option => (option.source, option.extra_cost))
}

fn for_first_shot(rules: List<Rule>, limit: Size = 9) -> List<(Size, Int)> {
  project = Project {
    boundaries: [0, 10, 20],
    takes: [
      steady(:wide, 10),
      steady(:medium, 10),
      steady(:medium, 10),
      steady(:close, 7),
      steady(:full, 9),
    ],
    rules,
  }

  offered(project, [shot(0, 0, 10), shot(1, 10, 20)], 0, limit)
}

test "the cheapest alternatives come first, and a jump cut to the next shot counts" {
  expect for_first_shot([]) == [(4, 10), (3, 30), (2, 200)]
  expect for_first_shot([], limit: 1) == [(4, 10)]
  expect for_first_shot([], limit: 0).is_empty()
}

test "no alternative breaks a rule" {
  expect for_first_shot([:unusable(4, span(9, 10)), :minimum(3, 11)]) == [(2, 200)]
  expect for_first_shot([:pin(0, span(9, 10))]).is_empty()
}

test "no alternative is longer than its own take's maximum" {
  expect for_first_shot([:maximum(4, 9), :maximum(3, 10), pace(0, 10, 10, 10)])
    == [(3, 30), (2, 200)]
}

test "the alternatives are the swaps that the model accepts, at the model's prices" (seed: u32) {
  expect_model_swaps(random_project(seed, max_takes: [7, 16][Int(seed % 2)], max_intervals: 10))
}

test "with maximums and paces, the alternatives are the model's swaps, at its prices" (seed: u32) {
  expect_model_swaps(capped_project(seed, max_takes: 7, max_intervals: 10))
}

fn expect_model_swaps(project: Project) {
  found = search.cheapest_edit(project) else return
  for index, chosen in found.shots {
    var expected = List<(Size, Int)>()
    for source in 0..project.takes.size {
      var swapped = copy found.shots
      swapped[index].source = source
      cost = model.price(project, model.joined(swapped)) else continue
      expect cost >= found.cost
      is_neighbor =
        found.shots.get(index - 1)?.source == source or found.shots.get(index + 1)?.source == source
      if source != chosen.source and not is_neighbor { expected.push((source, cost - found.cost)) }
    }

    expected.sort_by(((source, extra_cost)) => (extra_cost, source))
    expect offered(project, found.shots, index, 3) == expected.first_items(3)
  }
}
