import ./samples { pace, shot, span, steady }

fn accepts(rules: List<Rule>, shots: [Shot]) -> Bool {
  takes = [steady(:wide, 5), steady(:close, 5)]
  is_valid(Project { boundaries: [0, 10, 20, 30], takes: copy takes[..], rules }, shots)
}

fn accepts_two_shots_under(rule: Rule) -> Bool {
  accepts([rule], [shot(0, 0, 10), shot(1, 10, 30)])
}

test "an edit has no gap and no overlap, and is as long as the song" {
  expect accepts([], [shot(0, 0, 30)])
  expect not accepts([], [])
  expect not accepts([], [shot(0, 10, 30)])
  expect not accepts([], [shot(0, 0, 20)])
  expect not accepts([], [shot(0, 0, 10), shot(1, 20, 30)])
  expect not accepts([], [shot(0, 0, 20), shot(1, 10, 30)])
  expect not accepts([], [shot(0, 10, 30), shot(1, 0, 10)])
}

test "a cut is on a beat, between two takes that exist" {
  expect not accepts([], [shot(0, 0, 11), shot(1, 11, 30)])
  expect not accepts([], [shot(0, 0, 10), shot(0, 10, 30)])
  expect not accepts([], [shot(0, 0, 10), shot(2, 10, 30)])
}

test "each rule holds to the frame" {
  expect accepts_two_shots_under(:unusable(0, span(10, 30)))
  expect not accepts_two_shots_under(:unusable(0, span(9, 10)))
  expect accepts_two_shots_under(:pin(1, span(10, 30)))
  expect not accepts_two_shots_under(:pin(1, span(9, 30)))
  expect accepts_two_shots_under(:minimum(none, 10))
  expect not accepts_two_shots_under(:minimum(none, 11))
  expect accepts_two_shots_under(:minimum(1, 20))
  expect not accepts_two_shots_under(:minimum(1, 21))
}

test "a maximum holds to the frame, for its own take" {
  expect accepts_two_shots_under(:maximum(none, 20))
  expect not accepts_two_shots_under(:maximum(none, 19))
  expect accepts_two_shots_under(:maximum(0, 10))
  expect not accepts_two_shots_under(:maximum(0, 9))
}

test "a section's longest holds for the whole of a shot that shows any of it" {
  expect accepts_two_shots_under(pace(0, 10, 0, 10))
  expect not accepts_two_shots_under(pace(0, 11, 0, 19))
  expect accepts_two_shots_under(pace(29, 30, 0, 20))
  expect not accepts_two_shots_under(pace(29, 30, 0, 19))
}

test "a section's shortest holds for a shot that's inside it, even from edge to edge" {
  expect accepts_two_shots_under(pace(10, 30, 20, 30))
  expect not accepts_two_shots_under(pace(10, 30, 21, 30))
  expect accepts_two_shots_under(pace(11, 30, 21, 30))
  expect accepts_two_shots_under(pace(10, 29, 21, 30))
}
