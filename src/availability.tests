import ./project { Take }
import ./samples { span, steady }

fn under(rules: [Rule]) -> Availability {
  takes: List<Take> = [steady(:wide, 5), steady(:close, 5)]
  Availability.new(Project { boundaries: [0, 10, 20, 30], takes }, rules)
}

// Draws each interval as a word, with an x for each take that's barred.
fn picture(rules: [Rule]) -> Text {
  availability = under(rules)
  rows = List.filled_by(
    3,
    interval => availability.barred_in(interval)
      .map(is_barred => if is_barred { "x" } else { "." })
      .join(""),
  )
  rows.join(" ")
}

expect picture([:unusable(0, span(10, 20))]) == ".. x. .."
expect picture([:unusable(1, span(9, 21))]) == ".x .x .x"
expect picture([:unusable(1, span(29, 99)), :unusable(0, span(30, 99))]) == ".. .. .x"
expect picture([:pin(0, span(19, 21))]) == ".. .x .x"
expect picture([:unusable(0, span(0, 1)), :pin(0, span(5, 6))]) == "xx .. .."
expect under([:minimum(0, 7), :minimum(none, 5), :minimum(1, 3)]).minimums == [7, 5]
