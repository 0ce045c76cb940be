// Why the first offer that's kept is the cheapest. An offer is only dropped when it's too old, or
// when a later one is cheaper, and that one will last at least as long.
part of window

spec fn are_by_start(offers: [Offer]) -> Bool {
  every j in 0..offers.size {
    every i in 0..j { offers[i].start < offers[j].start }
  }
}

spec fn are_waiting(given: [Offer], waiting: [Offer]) -> Bool {
  waiting.size <= given.size and waiting == given[given.size - waiting.size..]
}

// The first `count` offers are no longer waiting, and `kept` stands for them all.
spec fn are_kept(given: [Offer], count: Int, starts: Starts, kept: [Offer]) -> Bool {
  opaque

  0 <= count <= given.size
    and (every offer in kept {
      any at in 0..count { given[at] == offer }
    })
    and (every j in 0..kept.size {
      every i in 0..j {
        kept[i].start < kept[j].start and kept[i].base <= kept[j].base
      }
    })
    and every at in 0..count {
      given[at].start <= starts.last and is_covered(given[at], starts, kept)
    }
}

spec fn is_covered(offer: Offer, starts: Starts, kept: [Offer]) -> Bool {
  offer.start < starts.first
    or any other in kept { other.start >= offer.start and other.base <= offer.base }
}

// The last of the first `count` offers follows those in `rest`, which are the ones it doesn't beat.
proof fn offer_is_kept(
  given: [Offer],
  count: Int,
  starts: Starts,
  earlier: [Offer],
  rest: [Offer],
) {
  require 0 < count <= given.size, are_by_start(given), are_kept(given, count - 1, starts, earlier)

  spec offer = given[count - 1]

  require offer.start <= starts.last, rest.is_prefix_of(earlier)
  require rest.size == 0 or rest[rest.size - 1].base <= offer.base
  require every at in rest.size..earlier.size { earlier[at].base > offer.base }

  claim are_kept(given, count, starts, rest + [offer])
}

proof fn first_is_dropped(given: [Offer], count: Int, starts: Starts, kept: [Offer]) {
  require are_kept(given, count, starts, kept), kept.size > 0, kept[0].start < starts.first
  claim are_kept(given, count, starts, kept[1..])
}
