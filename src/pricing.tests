import ./marks { Marks }
import ./project { Framing, Mark, Percent }

fn look(framing: Framing, x: Percent = 50, y: Percent = 50) -> Look { Look { framing, x, y } }

fn usual_cost(outgoing: Look, incoming: Look) -> Int { cut_cost(outgoing, incoming, Penalties {}) }

test "a comfortable cut costs only the cut" {
  expect usual_cost(look(:medium), look(each(Framing.wide, :full, :close, :detail))) == 20
}

test "a jump cut keeps the framing, and moves the subject by 20 or less" {
  expect usual_cost(look(:close), look(:close)) == 220
  expect usual_cost(look(:close), look(:close, 65, 45)) == 240
  expect usual_cost(look(:close), look(:close, 65, 44)) == 41
}

test "a leap costs more for each step beyond two" {
  expect usual_cost(look(:wide), look(:close)) == 80
  expect usual_cost(look(:detail), look(:wide)) == 140
}

test "a shot pays for each of its frames, and a cut joins the frames on either side of it" {
  first = Take {
    name: "first",
    marks: Marks.of([
      Mark { start: 0, rating: 10, look: look(:detail) },
      Mark { start: 4, rating: 7, look: look(:wide) },
      Mark { start: 10, rating: 0, look: look(:medium) },
    ]),
  }

  second = Take {
    name: "second",
    marks: Marks.of([
      Mark { start: 0, rating: 0, look: look(:wide) },
      Mark { start: 10, rating: 9, look: look(:medium, 55) },
    ]),
  }

  shots = [
    Shot { source: 0, span: Span { start: 0, end: 10 } },
    Shot { source: 1, span: Span { start: 10, end: 30 } },
  ]

  expect footage_cost(first, Span { start: 3, end: 12 }) == 6 * 3 + 2 * 10
  expect total_cost(Project { boundaries: [0, 10, 30], takes: [first, second] }, shots)
    == 6 * 3 + 25 + 20
}
