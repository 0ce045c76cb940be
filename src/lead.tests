import ./alternatives { for_each_shot }
import ./model
import ./samples { pace, capped_project, random_project, shot, span, steady }
import ./search

// Takes 0, 1 and 2 play in turn, and take 3 is the alternative for the second of them.
fn cuts_under(rules: List<Rule>, lead: Lead = 4, beats: (Frame, Frame) = (10, 20)) -> List<Frame> {
  (first, second) = beats
  takes = List.filled_by(4, _ => steady(:wide, 5))
  project = Project { boundaries: [0, first, second, 30], takes, rules }
  shots = [shot(0, 0, first), shot(1, first, second), shot(2, second, 30)]
  options: List<List<Alternative>> = [[], [Alternative { source: 3, extra_cost: 0 }], []]
  ahead_of_beats(project, shots, options, lead)[1..].map(moved => moved.span.start)
}

test "every cut gets the whole lead if no rule is in its way" {
  expect cuts_under([]) == [6, 16]
  expect cuts_under([], lead: 0) == [10, 20]
  expect cuts_under([], beats: (10, 11)) == [6, 7]
  expect cuts_under([:unusable(1, span(0, 6)), :minimum(none, 6), :maximum(none, 14)]) == [6, 16]
}

test "every shot keeps a frame" {
  expect cuts_under([], lead: 12) == [1, 8]
  expect cuts_under([], beats: (1, 2)) == [1, 2]
  expect cuts_under([:unusable(1, span(0, 10))], beats: (10, 11)) == [10, 11]
}

test "a shot doesn't start until its take is usable" {
  expect cuts_under([:unusable(1, span(0, 10))]) == [10, 16]
  expect cuts_under([:unusable(1, span(7, 8))]) == [8, 16]
  expect cuts_under([:unusable(1, span(20, 30)), :unusable(2, span(6, 10))]) == [6, 16]
}

test "a pinned take stays until its pin ends" {
  expect cuts_under([:pin(0, span(0, 10))]) == [10, 16]
  expect cuts_under([:pin(0, span(0, 7)), :pin(2, span(20, 30))]) == [7, 16]
}

test "a minimum holds back the cut out of a shot, and so the cuts after it" {
  expect cuts_under([:minimum(0, 9)]) == [9, 16]
  expect cuts_under([:minimum(none, 9)]) == [9, 18]
}

test "a maximum holds back the cut into a shot, and so the cuts before it" {
  expect cuts_under([:maximum(2, 11)]) == [6, 19]
  expect cuts_under([:maximum(none, 11)]) == [8, 19]
}

test "a shot doesn't move into a section that it's too long for" {
  expect cuts_under([pace(0, 4, 0, 5)], beats: (5, 20)) == [4, 16]
  expect cuts_under([pace(0, 5, 0, 13)], beats: (5, 20)) == [3, 16]
}

test "a shot doesn't move wholly inside a section that it's too short for" {
  expect cuts_under([pace(0, 12, 6, 30)], beats: (10, 14)) == [6, 12]
  expect cuts_under([pace(0, 10, 6, 30)], beats: (10, 14)) == [6, 11]
}

test "an alternative has to fit the moved shot too" {
  expect cuts_under([:unusable(3, span(0, 9))]) == [9, 16]
  expect cuts_under([:minimum(0, 9), :minimum(3, 10)]) == [9, 19]
  expect cuts_under([:maximum(2, 11), :maximum(3, 10)]) == [9, 19]
}

// Tries every way to place the cuts, and returns the edges of each way that keeps the rules.
fn valid_edges(
  project: Project,
  shots: [Shot],
  options: [List<Alternative>],
  lead: Int,
) -> List<List<Int>> {
  var ways: List<List<Int>> = [[0]]
  for index, chosen in shots {
    sources = [chosen.source] + options[index].map(option => option.source)
    soonest = chosen.span.end - if index == shots.size - 1 { 0 } else { lead }
    var longer = List<List<Int>>()
    for way in ways {
      for end in max(soonest, way[index] + 1)..=chosen.span.end {
        if sources.all(source => model.keeps(project.rules, source, way[index], end)) {
          longer.push(way + [end])
        }
      }
    }

    ways = longer
  }

  ways
}

test "the cuts keep the rules, and no way that does has one sooner" (seed: u32, lead: Lead) {
  project = each(random_project(seed, 5, max_intervals: 8), capped_project(seed, 5, 8))
  found = search.cheapest_edit(project) else return
  options = for_each_shot(project, found.shots, Int(seed % 3))
  moved = ahead_of_beats(project, found.shots, options, lead)
  edges: List<Int> = [0] + moved.map(each_shot => each_shot.span.end)
  ways = valid_edges(project, found.shots, options, lead)
  expect ways.has(edges)
  for index, chosen in found.shots {
    expect moved[index] == shot(chosen.source, edges[index], edges[index + 1])
    expect ways.all(way => edges[index] <= way[index])
  }
}
