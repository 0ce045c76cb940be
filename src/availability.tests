import ./model
import ./samples { capped_project, random_project, shot, span }

fn minimums(rules: [Rule]) -> List<Frame> {
  Availability.new(2, rules, in_song_order(rules)).minimums
}

// Draws each ten frames as a word, with an x for each take that's excluded.
fn picture(rules: [Rule]) -> Text {
  order = in_song_order(rules)
  var availability = Availability.new(2, rules, order)
  rows = List.filled_by(3, interval => {
    availability.advance(10 * interval + 10)
    availability.usable_from.map(first => if first > 10 * interval { "x" } else { "." }).join("")
  })

  rows.join(" ")
}

expect picture([:unusable(0, span(10, 20))]) == ".. x. .."
expect picture([:unusable(1, span(9, 21))]) == ".x .x .x"
expect picture([:unusable(1, span(29, 99)), :unusable(0, span(30, 99))]) == ".. .. .x"
expect picture([:pin(0, span(19, 21))]) == ".. .x .x"
expect picture([:unusable(0, span(0, 1)), :pin(0, span(5, 6))]) == "xx .. .."
expect minimums([:minimum(0, 7), :minimum(none, 5), :minimum(1, 3)]) == [7, 5]

test "there is an edit just when a plain search finds one" (seed: u32) {
  project = random_project(seed, max_takes: 6, max_intervals: 20)
  order = in_song_order(project.rules)
  expect has_edit(project, order) == model.can_keep(project, order)
}

test "with maximums and paces, there is an edit just when a plain search finds one" (seed: u32) {
  project = capped_project(seed, max_takes: 4, max_intervals: 20)
  order = in_song_order(project.rules)
  expect has_edit(project, order) == model.can_keep(project, order)
}

test "there's room for just the shots that the model allows" (seed: u32) {
  project = capped_project(seed, max_takes: 3, max_intervals: 10)
  order = in_song_order(project.rules)
  var availability = Availability.new(project.takes.size, project.rules, order)
  for end in project.boundaries[1..] {
    availability.advance(end)
    for source in 0..project.takes.size {
      for start in 0..end {
        expect availability.has_room_for(shot(source, start, end))
          == model.keeps(project.rules, source, start, end)
      }
    }
  }
}
