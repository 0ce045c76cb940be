// Explains why a project has no edit.
import ./availability { has_edit, in_song_order }
import ./project { Project }

// Returns the positions, in rising order, of some rules that no edit can keep together. None of
// them is spare: without any one, the others could be kept. The project may have other conflicts
// too.
pub fn clashing_rules(project: Project) -> List<Size> {
  order = in_song_order(project.rules)
  if has_edit(project, order) { panic("the search missed an edit") }

  // The rules in `needed` and the first `count` rules can't all be kept. Each pass finds the lowest
  // count for which that's still so, and the last of those rules is then needed.
  var needed = List<Size>(), count: Size = project.rules.size
  var is_needed = List.filled(count, false)
  while can_keep(project, order, is_needed, 0) {
    var keepable: Size = 0
    while count - keepable > 1 {
      middle = (keepable + count) / 2
      if can_keep(project, order, is_needed, middle) { keepable = middle } else { count = middle }
    }

    count -= 1
    needed.push(count)
    is_needed[count] = true
  }

  needed.reversed()
}

// Says whether some edit keeps both the chosen rules and the first `count` rules.
fn can_keep(project: Project, order: [Size], is_chosen: [Bool], count: Size) -> Bool {
  has_edit(project, order.filter(at => at < count or is_chosen[at]))
}
