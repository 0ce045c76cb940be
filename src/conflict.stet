// Explains why a project has no edit.
import ./availability { Availability }
import ./project { Project }

// Returns the positions, in rising order, of some rules that no edit can keep together. None of
// them is spare: without any one, the others could be kept. The project may have other conflicts
// too.
pub fn clashing_rules(project: Project) -> List<Size> {
  if can_keep(project, [], project.rules.size) { panic("the search missed an edit") }

  // The rules in `needed` and the first `count` rules can't all be kept. Each pass finds the lowest
  // count for which that's still so, and the last of those rules is then needed.
  var needed = List<Size>(), count: Size = project.rules.size
  while can_keep(project, needed, 0) {
    var keepable: Size = 0
    while count - keepable > 1 {
      middle = (keepable + count) / 2
      if can_keep(project, needed, middle) { keepable = middle } else { count = middle }
    }

    count -= 1
    needed.push(count)
  }

  needed.reversed()
}

// Says whether some edit keeps both the chosen rules and the first `count` rules.
fn can_keep(project: Project, chosen: [Size], count: Size) -> Bool {
  rules = chosen.map(at => project.rules[at]) + project.rules[..count]
  has_edit(project, Availability.new(project, rules))
}

const never_ends = Int.max_value()

// Prices don't matter here, so each take's best start is simply its earliest.
simd fn has_edit(project: Project, availability: Availability) -> Bool {
  var earliest_ends = List.filled(project.takes.size, never_ends), can_cut = true
  for interval in 0..project.interval_count() {
    start = project.boundaries[interval]
    var soonest = never_ends
    for source, is_barred in availability.barred_in(interval) {
      fresh = if can_cut { start + availability.minimums[source] } else { never_ends }
      earliest_ends[source] = if is_barred { never_ends } else { min(earliest_ends[source], fresh) }
      soonest = min(soonest, earliest_ends[source])
    }

    if soonest == never_ends { return false }
    can_cut = soonest <= project.boundaries[interval + 1]
  }

  can_cut
}
