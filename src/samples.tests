// Projects for the other tests to use.
import random
import ./marks { Marks }
import ./project {
  Frame, Framing, Look, Mark, Pace, Penalties, Project, Rating, Rule, Shot, Span, Take,
}

pub fn span(start: Frame, end: Frame) -> Span { Span { start, end } }

pub fn shot(source: Size, start: Frame, end: Frame) -> Shot {
  Shot { source, span: span(start, end) }
}

pub fn pace(start: Frame, end: Frame, shortest: Frame, longest: Frame) -> Rule {
  :pace(Pace { span: span(start, end), shortest, longest })
}

// The model reads a take's marks back out of their packing, so this sees that they're the same.
fn take_of(name: Str, list: [Mark]) -> Take {
  marks = Marks.of(list)
  expect marks.list() == list
  Take { name, marks }
}

pub fn still(look: Look, rating: Rating) -> Take {
  take_of(look.framing.name, [Mark { start: 0, rating, look }])
}

// A take whose subject stays in the middle, and whose rating changes at the given frames.
pub fn rated(framing: Framing, ratings: [(Frame, Rating)]) -> Take {
  look = Look { framing, x: 50, y: 50 }
  take_of(framing.name, ratings.map(((start, rating)) => Mark { start, rating, look }))
}

pub fn steady(framing: Framing, rating: Rating) -> Take { rated(framing, [(0, rating)]) }

// Half of these are near the middle of the picture, so that jump cuts are common.
pub fn random_look(edit rng: random.Rng) -> Look {
  (low, count) = if rng.chance(0.5) { (40, 21) } else { (0, 101) }
  Look { framing: Framing.all[rng.below(5)], x: low + rng.below(count), y: low + rng.below(count) }
}

// Beats are a few frames apart, so marks and rules often land on a beat or just beside one.
pub fn random_project(
  seed: u32,
  max_takes: Int,
  max_intervals: Int,
  extra_rules: Int = 0,
) -> Project {
  var rng = random.new(seed), boundaries: List<Frame> = [0], length = 0
  for _ in 0..1 + rng.below(max_intervals) {
    length += 1 + rng.below(4)
    boundaries.push(length)
  }

  takes = List.filled_by(1 + rng.below(max_takes), n => random_take(edit rng, "t{n}", length))
  rule_count = rng.below(takes.size + 5) + extra_rules
  rules = List.filled_by(rule_count, _ => random_rule(edit rng, takes.size, length))
  Project { boundaries, takes, rules, penalties: random_penalties(edit rng) }
}

// The same, with a few maximums and paces anywhere among its rules.
pub fn capped_project(
  seed: u32,
  max_takes: Int,
  max_intervals: Int,
  extra_rules: Int = 0,
) -> Project {
  var project = random_project(seed, max_takes, max_intervals, extra_rules), rng = random.new(~seed)
  for _ in 0..1 + rng.below(4) {
    limit = random_limit(edit rng, project.takes.size, project.length())
    project.rules.insert(rng.below(project.rules.size + 1), limit)
  }

  project
}

fn random_limit(edit rng: random.Rng, take_count: Int, length: Int) -> Rule {
  (start, shortest) = (rng.below(length), rng.below(7))
  end = start + 1 + rng.below(length - start)
  match rng.below(5) {
    0 => :maximum(none, 3 + rng.below(10))
    1 => :maximum(rng.below(take_count), 1 + rng.below(8))
    2 => pace(start, end, shortest, max(length, shortest))
    else => pace(start, end, shortest, shortest + 1 + rng.below(8))
  }
}

fn random_take(edit rng: random.Rng, name: Str, length: Int) -> Take {
  var marks = List<Mark>(), start = 0
  while start <= length {
    marks.push(Mark { start, rating: rng.below(11), look: random_look(edit rng) })
    start += 1 + rng.below(8)
  }

  take_of(name, marks)
}

fn random_rule(edit rng: random.Rng, take_count: Int, length: Int) -> Rule {
  source = rng.below(take_count)
  start = rng.below(length)
  end = start + 1 + rng.below(5)
  match rng.below(take_count + 5) {
    0 | 1 => :pin(source, span(start, min(end, length)))
    2 => :minimum(none, rng.below(7))
    3 => :minimum(source, rng.below(10))
    else => :unusable(source, span(start, end))
  }
}

// Most cuts have to be cheap, or these short songs would seldom have any.
fn random_penalties(edit rng: random.Rng) -> Penalties {
  match rng.below(6) {
    0 => Penalties { cut: 0, jump: 0, leap: 0, shift: 0 }
    1 => Penalties {}
    2 => Penalties { cut: 5000, jump: 5000, leap: 5000, shift: 50 }
    else => Penalties {
      cut: rng.below(4),
      jump: rng.below(20),
      leap: rng.below(6),
      shift: Int(rng.chance(0.2)),
    }
  }
}
