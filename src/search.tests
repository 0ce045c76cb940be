import ./model
import ./project { Frame, Look, Penalties, Rating, Rule, max_frame }
import ./samples { pace, capped_project, random_project, rated, shot, span, steady, still }

// The wide take is the better one until frame 20, and the medium one from there on.
fn duet(rules: List<Rule>) -> Project {
  Project {
    boundaries: [0, 10, 20, 30, 40],
    takes: [rated(:wide, [(0, 10), (20, 4)]), rated(:medium, [(0, 5), (20, 10)])],
    rules,
  }
}

test "it cuts to the better take" {
  expect cheapest_edit(duet([])) == Edit { shots: [shot(0, 0, 20), shot(1, 20, 40)], cost: 20 }
}

test "one unusable frame rules a take out from beat to beat" {
  expect cheapest_edit(duet([:unusable(0, span(19, 20))]))
    == Edit { shots: [shot(0, 0, 10), shot(1, 10, 40)], cost: 70 }
}

test "a pin holds, whatever it costs" {
  expect cheapest_edit(duet([:pin(0, span(25, 26))]))
    == Edit { shots: [shot(0, 0, 30), shot(1, 30, 40)], cost: 80 }
}

test "a minimum holds for the first shot and the last" {
  expect cheapest_edit(duet([:minimum(none, 20)]))?.cost == 20
  expect cheapest_edit(duet([:minimum(none, 21)])) == Edit { shots: [shot(1, 0, 40)], cost: 100 }
  expect cheapest_edit(duet([:minimum(0, 21)]))?.shots == [shot(0, 0, 30), shot(1, 30, 40)]
  expect cheapest_edit(duet([:minimum(1, 21)]))?.shots == [shot(0, 0, 10), shot(1, 10, 40)]
  expect cheapest_edit(duet([:minimum(none, 41)])) is none
}

test "it takes a worse take to avoid a jump cut" {
  project = Project {
    boundaries: [0, 10, 20],
    takes: [steady(:close, 10), steady(:close, 9), steady(:medium, 8)],
    rules: [:pin(0, span(0, 10)), :unusable(0, span(10, 20))],
  }

  expect cheapest_edit(project) == Edit { shots: [shot(0, 0, 10), shot(2, 10, 20)], cost: 40 }
}

test "when everything ties, the first take plays with no cut" {
  project = Project {
    boundaries: [0, 1, 2, 3],
    takes: [steady(:close, 10), steady(:close, 10)],
    penalties: Penalties { cut: 0, jump: 0, leap: 0, shift: 0 },
  }

  expect cheapest_edit(project) == Edit { shots: [shot(0, 0, 3)], cost: 0 }
}

test "the longest song at the worst rating doesn't overflow" {
  length = max_frame
  longest = Project { boundaries: [0, length - 1, length], takes: [steady(:wide, 0)] }
  expect cheapest_edit(longest) == Edit { shots: [shot(0, 0, length)], cost: 10 * length }
}

test "a take that's far behind isn't cut from, however its cost would look in 16 bits" {
  behind = each(24_999, 25_000, 25_001, 40_536, 65_536, 1 << 38)
  project = Project {
    boundaries: [0, behind, behind + 1],
    takes: [steady(:medium, 9), steady(:wide, 10), steady(:detail, 10)],
    rules: [:unusable(2, span(0, 1)), :pin(2, span(behind, behind + 1))],
    penalties: Penalties { cut: 5000, jump: 5000, leap: 5000, shift: 50 },
  }

  expect cheapest_edit(project)
    == Edit { shots: [shot(1, 0, behind), shot(2, behind, behind + 1)], cost: 15_000 }
}

// The leader's cut is the dearest there is, and the other take's is as cheap as its penalty allows.
test "a take that's far behind is cut from for just as long as its cut makes up for that" {
  (cut, behind) = (each(0, 5000), each(255, 256, 15_000, 19_999, 20_000, 20_001, 25_000, 25_001))
  corner = Look { framing: :detail, x: 100, y: 100 }
  project = Project {
    boundaries: [0, behind, behind + 1],
    takes: [
      still(Look { ..corner, framing: :close }, 9),
      still(Look { framing: :wide, x: 0, y: 0 }, 10),
      still(corner, 10),
    ],
    rules: [:unusable(2, span(0, 1)), :pin(2, span(behind, behind + 1))],
    penalties: Penalties { cut, jump: 5000, leap: 5000, shift: 50 },
  }

  expect cheapest_edit(project) == Edit {
    shots: [shot(if behind <= 20_000 { 0 } else { 1 }, 0, behind), shot(2, behind, behind + 1)],
    cost: cut + min(behind, 20_000),
  }
}

// The trail keeps a bit for each take, in words of 16 and of 32, and lanes come in blocks of 64.
// The cut into the last take is dearer than any other, and is from a take that isn't the leader.
test "the edit is followed back through any take, wherever it is in the list" {
  (first, is_straggler) = (each(1, 15, 16, 31, 32, 63, 64, 127, 128), each(false, true))
  var takes = List.filled(first + 2, steady(:medium, 0))
  takes[0] = steady(:full, 10)
  takes[first] = steady(:close, 9)
  takes[first + 1] = steady(:detail, 10)
  var rules: List<Rule> = [:unusable(first + 1, span(0, 1)), :pin(first + 1, span(50, 60))]
  if is_straggler { rules.push(:minimum(first, 30)) }

  expect cheapest_edit(Project {
    boundaries: [0, 50, 60],
    takes,
    rules,
    penalties: Penalties { jump: 0 },
  }) == Edit { shots: [shot(first, 0, 50), shot(first + 1, 50, 60)], cost: 70 }
}

test "a song may have a cut at each of many beats" {
  turns = List<Frame>.filled_by(80, beat => 10 * beat)
  project = Project {
    boundaries: turns + [800],
    takes: [
      rated(:wide, turns.map(frame => (frame, Rating(if frame % 20 == 0 { 10 } else { 0 })))),
      rated(:full, turns.map(frame => (frame, Rating(if frame % 20 == 0 { 0 } else { 10 })))),
    ],
  }

  expect cheapest_edit(project)
    == Edit { shots: turns.map(frame => shot(frame / 10 % 2, frame, frame + 10)), cost: 79 * 20 }
}

// The wide take is the better one all through.
fn solo(rules: List<Rule>) -> Project {
  Project { ..duet(rules), takes: [steady(:wide, 10), steady(:medium, 9)] }
}

test "a maximum holds for the first shot and the last, and a tie goes to the longer last shot" {
  expect cheapest_edit(solo([:maximum(none, 40)]))?.shots == [shot(0, 0, 40)]
  expect cheapest_edit(solo([:maximum(none, 39)]))?.shots == [shot(1, 0, 10), shot(0, 10, 40)]
  expect cheapest_edit(solo([:maximum(1, 9)]))?.shots == [shot(0, 0, 40)]
  expect cheapest_edit(solo([:maximum(0, 9)]))?.shots == [shot(1, 0, 40)]
  expect cheapest_edit(solo([:maximum(none, 9)])) is none
}

test "a shot that crosses a section's edge is free of its shortest, but not of its longest" {
  expect cheapest_edit(solo([pace(1, 19, 15, 15)]))?.shots
    == [shot(0, 0, 10), shot(1, 10, 20), shot(0, 20, 40)]
  expect cheapest_edit(solo([pace(1, 20, 15, 15)])) is none
}

test "a cut changes the take, however far behind the others are" {
  (gap, cut) = (each(1, 2499, 2500, 2501, 6554, 1 << 36), each(0, 20))
  project = Project {
    boundaries: [0, gap, 2 * gap, 3 * gap],
    takes: [steady(:close, 0), steady(:medium, 10), steady(:full, 0), steady(:wide, 0)],
    rules: [:maximum(none, gap)],
    penalties: Penalties { cut, jump: 0 },
  }

  expect cheapest_edit(project) == Edit {
    shots: [shot(1, 0, gap), shot(0, gap, 2 * gap), shot(1, 2 * gap, 3 * gap)],
    cost: 10 * gap + 2 * cut,
  }
}

test "of the takes that are too far behind for a handicap, the cheapest is cut from" {
  gap = each(12_499, 12_500, 12_501, 1 << 36)
  project = Project {
    boundaries: [0, gap, 2 * gap, 3 * gap],
    takes: [steady(:close, 0), steady(:medium, 10), steady(:full, 8), steady(:wide, 8)],
    rules: [:maximum(none, gap)],
    penalties: Penalties { cut: 0, jump: 0 },
  }

  expect cheapest_edit(project)?.shots
    == [shot(1, 0, gap), shot(2, gap, 2 * gap), shot(1, 2 * gap, 3 * gap)]
}

fn expect_lowest_cost(project: Project, lowest: Int?) {
  found = cheapest_edit(project)
  expect found?.cost == lowest
  if found is some(chosen) { expect model.price(project, chosen.shots) == lowest }
}

test "the cost is that of the plain search" (seed: u32) {
  project = random_project(seed, max_takes: 5, max_intervals: 14)
  expect_lowest_cost(project, model.lowest_cost(project))
}

test "the cost is that of the plain search, with more takes than lanes" (seed: u32) {
  project = random_project(seed, max_takes: 70, max_intervals: 4)
  expect_lowest_cost(project, model.lowest_cost(project))
}

test "ties are settled as the plain search settles them" (seed: u32) {
  project = random_project(seed, max_takes: 6, max_intervals: 14)
  expect cheapest_edit(project)?.shots == model.chosen_shots(project)
}

test "no edit at all is cheaper" (seed: u32) {
  project = random_project(seed, max_takes: 3, max_intervals: 6)
  expect_lowest_cost(project, model.lowest_cost_of_all_edits(project))
}

test "the random projects include conflicts, and edits with several cuts" {
  edits = List.filled_by(200, seed => cheapest_edit(random_project(u32(seed), 5, 14)))
  expect edits.count(found => found is none) >= 30
  expect edits.count(found => (found?.shots.size else 0) >= 3) >= 30
}

test "with maximums and paces, the edit is the plain search's" (seed: u32) {
  project = capped_project(seed, max_takes: 6, max_intervals: 14)
  expect_lowest_cost(project, model.lowest_cost(project))
  expect cheapest_edit(project)?.shots == model.chosen_shots(project)
}

test "with maximums, paces and more takes than lanes, the edit is the plain search's" (seed: u32) {
  project = capped_project(seed, max_takes: 70, max_intervals: 4)
  expect cheapest_edit(project)?.shots == model.chosen_shots(project)
}

test "with maximums and paces, no edit at all is cheaper" (seed: u32) {
  project = capped_project(seed, max_takes: 3, max_intervals: 6)
  expect_lowest_cost(project, model.lowest_cost_of_all_edits(project))
}

test "the capped projects include conflicts, and edits with several cuts" {
  edits = List.filled_by(200, seed => cheapest_edit(capped_project(u32(seed), 6, 14)))
  expect edits.count(found => found is none) >= 30
  expect edits.count(found => (found?.shots.size else 0) >= 3) >= 30
}
