import random
import ./project { Framing }
import ./samples { random_look }

const dearest = Penalties { cut: 5000, jump: 5000, leap: 5000, shift: 50 }

test "the lanes agree with the plain loop, however many of them are filled" (
  seed: u32,
  penalties: Penalties,
) {
  var rng = random.new(seed)
  spread = [1, 300, 40_000, 1 << 50][rng.below(4)]
  outgoing = List.filled_by(1 + rng.below(12), _ => Outgoing {
    cost: (1 << 40) + rng.below(spread),
    look: random_look(edit rng),
  })

  incoming = List.filled_by(rng.below(2 * lanes + 3), _ => random_look(edit rng))

  expect cheapest_cuts(outgoing, incoming, penalties)
    == plain_cheapest_cuts(outgoing, incoming, penalties)
}

test "the dearest cut fits in a lane, on top of any handicap" {
  near = Look { framing: :wide, x: 0, y: 0 }
  far = Look { framing: :detail, x: 100, y: 100 }
  behind = each(0, 14_999, 15_000, 24_999, 25_000, 25_001, 40_536, 65_536, 1 << 60)
  leader = Outgoing { cost: 7, look: near }

  expect cheapest_cuts([Outgoing { cost: 7 + behind, look: near }, leader], [far], dearest)
    == [25_007]
  expect cheapest_cuts([leader, Outgoing { cost: 7 + behind, look: far }], [far], dearest)
    == [min(25_007, 10_007 + behind)]
}

test "every pair of framings is priced as the plain loop does, on both sides of a jump" {
  outgoing = Look { framing: each(Framing.all), x: 50, y: 50 }
  incoming = Look { framing: each(Framing.all), x: 40, y: each(59, 60, 61) }

  expect cheapest_cuts([Outgoing { cost: 0, look: outgoing }], [incoming], Penalties {})
    == [cut_cost(outgoing, incoming, Penalties {})]
}
