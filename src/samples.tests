// Projects for the other tests to use.
import random
import ./project { Frame, Framing, Look, Mark, Rating, Shot, Span, Take }

pub fn span(start: Frame, end: Frame) -> Span { Span { start, end } }

pub fn shot(source: Size, start: Frame, end: Frame) -> Shot {
  Shot { source, span: span(start, end) }
}

// A take whose subject stays in the middle, and whose rating changes at the given frames.
pub fn rated(framing: Framing, ratings: [(Frame, Rating)]) -> Take {
  look = Look { framing, x: 50, y: 50 }
  Take { name: framing.name, marks: ratings.map(((start, rating)) => Mark { start, rating, look }) }
}

pub fn steady(framing: Framing, rating: Rating) -> Take { rated(framing, [(0, rating)]) }

// Half of these are near the middle of the picture, so that jump cuts are common.
pub fn random_look(edit rng: random.Rng) -> Look {
  (low, count) = if rng.chance(0.5) { (40, 21) } else { (0, 101) }
  Look { framing: Framing.all[rng.below(5)], x: low + rng.below(count), y: low + rng.below(count) }
}
