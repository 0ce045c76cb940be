// Finds the cheapest edit by dynamic programming, in one pass over the beats.
//
// There are two searches. The uncapped one is quicker, but relies on a take always being able to
// play on. The capped one is for a project with a maximum or a pace. What they share is in
// sweep.stet, and trail.stet follows the edit back for both.
import ./availability { has_edit, in_song_order }
import ./capped_search
import ./plain_search { is_plain_cost, is_unbeaten, no_edit_is_cheaper }
import ./prices { edit_price }
import ./pricing
import ./project { Edit, Project, Shot }
import ./sweep { Sweep }
import ./uncapped_search
import ./validity

// Returns none if no edit keeps the project's rules. The cost is proved. The shots are found by
// following the trail back, which isn't, so they're checked.
pub fn cheapest_edit(project: Project) -> Edit? {
  claim if result is some(found) { validity.keeps_promises(project, found.shots) }
  claim if result is some(found) { found.cost == edit_price(project, found.shots) }
  claim if result is some(found) { is_plain_cost(project, found.cost) }
  claim if result is some(found) { is_unbeaten(project, found.cost) }
  claim result is not none
    or every shots: List<Shot> { not validity.keeps_promises(project, shots) }

  order = in_song_order(project.rules)
  if not has_edit(project, order) { return none }
  sweep = Sweep(project, order)
  found = if sweep.availability.is_capped {
    capped_search.run(sweep)
  } else {
    uncapped_search.run(sweep)
  }

  proof no_edit_is_cheaper(project, found.cost)
  if not validity.is_valid(project, found.shots) { panic("the search broke a rule") }
  if found.cost != pricing.total_cost(project, found.shots) {
    panic("the search mispriced its edit")
  }

  found
}
