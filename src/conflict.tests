import random
import ./model
import ./project { Rule }
import ./samples { pace, capped_project, random_project, span, steady }

fn clash(rules: List<Rule>) -> List<Size> {
  clashing_rules(Project {
    boundaries: [0, 10, 20, 30, 40],
    takes: [steady(:wide, 5), steady(:close, 5)],
    rules,
  })
}

fn model_can_keep(project: Project, chosen: [Size]) -> Bool {
  model.lowest_cost(Project { ..project, rules: chosen.map(at => project.rules[at]) }) is not none
}

fn expect_plain_conflict_if_any(project: Project) {
  if model.can_keep(project, List.filled_by(project.rules.size, at => at)) { return }
  expect clashing_rules(project) == model.clashing_rules(project)
}

test "a pin on unusable footage" {
  expect clash([
    :minimum(none, 10),
    :unusable(0, span(12, 13)),
    :pin(1, span(30, 40)),
    :pin(0, span(10, 20)),
  ]) == [1, 3]
}

test "two pins with no beat between them" {
  expect clash([:pin(0, span(10, 12)), :pin(1, span(18, 20))]) == [0, 1]
}

test "a moment when no take is usable" {
  expect clash([:unusable(0, span(0, 1)), :unusable(0, span(20, 30)), :unusable(1, span(25, 26))])
    == [1, 2]
}

test "a pin that has too little room for the minimum" {
  expect clash([
    :minimum(none, 15),
    :unusable(1, span(35, 36)),
    :unusable(0, span(15, 16)),
    :pin(0, span(0, 5)),
  ]) == [0, 2, 3]
}

test "a minimum that's longer than the song" {
  expect clash([:minimum(0, 50), :minimum(none, 41)]) == [1]
}

test "a stretch after the song's end is no part of a conflict" {
  expect clash([
    :unusable(0, span(each(40, 41), 50)),
    :unusable(0, span(39, 99)),
    :unusable(1, span(0, 99)),
  ]) == [1, 2]
}

test "the reported rules do clash, and each of them is needed" (seed: u32) {
  project = random_project(seed, max_takes: 4, max_intervals: 8)
  is_possible = model.lowest_cost(project) is not none
  expect has_edit(project, in_song_order(project.rules)) == is_possible
  if is_possible { return }

  clashing = clashing_rules(project)
  expect not model_can_keep(project, clashing)
  for spared in clashing {
    expect model_can_keep(project, clashing.filter(at => at != spared))
  }
}

test "of several conflicts, the one that's reported is the plain version's" (seed: u32) {
  project = random_project(seed, max_takes: 6, max_intervals: 10, extra_rules: 12)
  expect_plain_conflict_if_any(project)
}

test "the conflict is the plain version's when every take is spoiled at about the same moment" (
  seed: u32,
) {
  var rng = random.new(seed), project = random_project(seed, max_takes: 8, max_intervals: 16)
  moment = rng.below(project.length())
  for source in 0..project.takes.size {
    spoiled = span(max(moment - rng.below(6), 0), moment + 1 + rng.below(6))
    project.rules.insert(rng.below(project.rules.size + 1), :unusable(source, spoiled))
  }

  expect clashing_rules(project) == model.clashing_rules(project)
}

// Most verdicts here are about minimums, and those that say "spare" aren't proved.
test "the conflict is the plain version's when every take has minimums, among those for all takes" (
  seed: u32,
) {
  var rng = random.new(seed), project = random_project(seed, max_takes: 8, max_intervals: 16)
  length = project.length()
  for source in 0..project.takes.size {
    moment = rng.below(length)
    added: List<Rule> = [
      :unusable(source, span(moment, moment + 1 + rng.below(3))),
      :minimum(source, length / 2 + rng.below(length + 1)),
      :minimum(source, rng.below(length)),
      :minimum(none, rng.below(5)),
    ]
    for rule in added {
      project.rules.insert(rng.below(project.rules.size + 1), rule)
    }
  }

  expect_plain_conflict_if_any(project)
}

test "the conflict is the plain version's when any take would have to fill both sides of a pin" (
  seed: u32,
) {
  var rng = random.new(seed), project = random_project(seed, max_takes: 12, max_intervals: 16)
  (length, moment) = (project.length(), rng.below(project.length()))
  project.rules = [:pin(0, span(moment, moment + 1)), :unusable(0, span(0, 1))]
  project.rules.push(:unusable(0, span(length - 1, length)))
  for source in 1..project.takes.size {
    project.rules.push(
      if rng.chance(0.5) { :minimum(source, length) } else { :unusable(source, span(0, length)) }
    )
    if rng.chance(0.3) { project.rules.push(:minimum(source, rng.below(length))) }
  }

  expect clashing_rules(project) == model.clashing_rules(project)
}

test "of equal minimums, the first is reported" {
  only: Size? = each(none, some(1))
  expect clash([:unusable(0, span(0, 40)), :minimum(only, 41), :minimum(only, 41)])
    == if only is none { [1] } else { [0, 1] }
}

test "a pin that's longer than a maximum" {
  expect clash([:maximum(none, 20), :maximum(1, 10), :pin(0, span(5, 25))]) == [0, 2]
}

test "a take that's alone for too long, since it can't cut to itself" {
  expect clash([:unusable(1, span(15, 40)), pace(20, 30, 10, 20)]) == [0, 1]
}

test "two sections whose paces disagree" {
  expect clash([pace(0, 30, 20, 40), :minimum(none, 5), pace(15, 16, 0, 10)]) == [0, 2]
}

test "with maximums and paces, the conflict is the plain version's" (seed: u32) {
  project = capped_project(seed, max_takes: 5, max_intervals: 10, extra_rules: Int(seed % 12))
  expect_plain_conflict_if_any(project)
}

// Most verdicts here come from looking at one take, and those that say "spare" aren't proved.
test "the conflict is the plain version's when every take has limits and a spoiled stretch" (
  seed: u32,
) {
  var rng = random.new(seed), project = capped_project(seed, max_takes: 7, max_intervals: 14)
  (length, moment) = (project.length(), rng.below(project.length()))
  for source in 0..project.takes.size {
    added: List<Rule> = [
      :unusable(source, span(max(moment - rng.below(6), 0), moment + 1 + rng.below(9))),
      :maximum(source, 1 + rng.below(12)),
      :minimum(source, rng.below(8)),
      :maximum(none, 4 + rng.below(length)),
    ]
    for rule in added {
      if rng.chance(0.7) {
        project.rules.insert(rng.below(project.rules.size + 1), rule)
      }
    }
  }

  expect_plain_conflict_if_any(project)
}

test "of equal maximums, the first is reported" {
  expect clash([:maximum(none, 10), :maximum(none, 9), :maximum(none, 9)]) == [1]
}
