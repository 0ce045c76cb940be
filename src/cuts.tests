import random
import ./pricing { cut_cost }
import ./project { Framing, Look }
import ./samples { random_look }

const dearest = Penalties { cut: 5000, jump: 5000, leap: 5000, shift: 50 }

data Outgoing { handicap: Handicap, look: Look }

// Pads its lists to whole blocks, as the search does.
fn prices(outgoing: [Outgoing], incoming: [Look], penalties: Penalties) -> List<Int> {
  size = max(outgoing.size, incoming.size).round_up(block)
  handicaps = List<Handicap>.filled_by(size, at => outgoing.get(at)?.handicap else absent)
  before = List.filled_by(size, at => Cue(5, outgoing[at % outgoing.size].look))
  after = List.filled_by(size, at => Cue(5, incoming[at % incoming.size]))
  var scratch = Scratch(), lowest = List.filled(size, u16(0))
  cheapest_cuts(handicaps, before, after, penalties, edit lowest, edit scratch)
  lowest[..incoming.size].map(price => Int(price))
}

fn plain_prices(outgoing: [Outgoing], incoming: [Look], penalties: Penalties) -> List<Int> {
  present = outgoing.filter(shot => shot.handicap != absent)
  incoming.map(look => {
    totals = present.map(shot => shot.handicap + cut_cost(shot.look, look, penalties))
    totals.min() else panic("there is an outgoing shot")
  })
}

test "the lanes agree with the plain loop, however many of them are filled" (
  seed: u32,
  penalties: Penalties,
) {
  var rng = random.new(seed)
  spread = [1, 300, 40_000][rng.below(3)]
  var outgoing = List.filled_by(1 + rng.below(12), _ => Outgoing {
    handicap: u16(min(rng.below(spread), absent)),
    look: random_look(edit rng),
  })

  outgoing[rng.below(outgoing.size)].handicap = 0
  incoming = List.filled_by(1 + rng.below(2 * lanes + 3), _ => random_look(edit rng))

  expect prices(outgoing, incoming, penalties) == plain_prices(outgoing, incoming, penalties)
}

test "the dearest cut fits in a lane, on top of any handicap" {
  near = Look { framing: :wide, x: 0, y: 0 }
  far = Look { framing: :detail, x: 100, y: 100 }
  behind = u16(each(0, 14_999, 15_000, 24_999, 25_000, absent))
  leader = Outgoing { handicap: 0, look: near }

  expect prices([Outgoing { handicap: behind, look: near }, leader], [far], dearest) == [25_000]
  expect prices([leader, Outgoing { handicap: behind, look: far }], [far], dearest)
    == [min(25_000, 10_000 + behind)]
}

test "every pair of framings is priced as the plain loop does, on both sides of a jump" {
  outgoing = Look { framing: each(Framing.all), x: 50, y: 50 }
  incoming = Look { framing: each(Framing.all), x: 40, y: each(59, 60, 61) }

  expect prices([Outgoing { handicap: 0, look: outgoing }], [incoming], Penalties {})
    == [cut_cost(outgoing, incoming, Penalties {})]
}

// Prices here are on both sides of what a byte holds, and of the penalty for a jump.
test "bytes agree with the plain loop, however many blocks there are" (seed: u32) {
  var rng = random.new(seed)
  penalties = Penalties {
    cut: [0, 20, 5000][rng.below(3)],
    jump: [min_useful_limit, 200, 254, 255, 5000][rng.below(5)],
    leap: [0, 60, 128, 5000][rng.below(4)],
  }

  (least, spread) = ([0, 0, 100, 230][rng.below(4)], [1, 40, 300][rng.below(3)])
  outgoing = List.filled_by(1 + rng.below(12), _ => Outgoing {
    handicap: u16(least + rng.below(spread)),
    look: random_look(edit rng),
  })

  incoming = List.filled_by(1 + rng.below(7 * block), _ => random_look(edit rng))

  expect prices(outgoing, incoming, penalties) == plain_prices(outgoing, incoming, penalties)
}

test "every handicap near the top of a byte is priced exactly, at each extreme of distance" {
  penalties = Penalties { jump: each(200, 5000) }
  (x, y) = each((0, 0), (10, 10), (10, 11), (100, 100))
  incoming = [Look { framing: :wide, x, y }]
  for handicap in 0..260 {
    if 60 < handicap < 175 { continue }
    outgoing = [Outgoing { handicap: u16(handicap), look: Look { framing: :wide, x: 0, y: 0 } }]
    expect prices(outgoing, incoming, penalties) == plain_prices(outgoing, incoming, penalties)
  }
}

// A byte can't hold a jump cut's price, so here it holds the other shot's.
test "a jump cut wins if every other way in is even a point dearer" {
  jump = each(min_useful_limit - 1, min_useful_limit, 200, 253, 254, 255)
  look = Look { framing: :medium, x: 50, y: 50 }
  other = Outgoing {
    handicap: u16(jump + each(-1, 0, 1, 2)),
    look: Look { ..look, framing: :full },
  }

  expect prices([Outgoing { handicap: 0, look }, other], [look], Penalties { jump })
    == [20 + min(jump, other.handicap)]
}

test "there may be enough takes to sort them into groups" {
  var rng = random.new(1)
  outgoing =
    List.filled_by(9, at => Outgoing { handicap: u16(40 * at), look: random_look(edit rng) })
  incoming = List.filled_by(min_grouped + 1, _ => random_look(edit rng))

  expect prices(outgoing, incoming, Penalties {}) == plain_prices(outgoing, incoming, Penalties {})
}
