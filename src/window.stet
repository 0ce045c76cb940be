// One take's shots, when a shot may be too long as well as too short. The starts that are allowed
// slide through the song, so the cheapest is replaced when it gets too old. That takes a constant
// amount of work for each start, however long shots may be.
part proofs/window

import ./pacing { Starts }
import ./project { Frame, max_frame }

// A shot that may start at a boundary, which is at frame `start`. The lower its base, the cheaper.
pub data Offer { boundary: Size, start: Frame, base: Int }

pub type Window {
  waiting: Deque<Offer> = Deque(),  // those that are still too recent
  kept: Deque<Offer> = Deque(),     // of the others, those that no later one beats

  // For proofs, every offer so far, and where the window last slid to.
  pub readonly given: ProofOnly<List<Offer>> = proof_only([]),
  pub readonly starts: ProofOnly<Starts> = proof_only(Starts { first: 0, last: -max_frame }),
}
  claim are_by_start(@given), are_waiting(@given, @waiting.items())
  claim are_kept(@given, @given.size - @waiting.items().size, @starts, @kept.items())

// It's the offer within `starts` that has the lowest base, or none if there isn't one.
pub spec fn is_cheapest(cheapest: Offer?, given: [Offer], starts: Starts) -> Bool {
  best = cheapest else return every offer in given { not starts.has(offer.start) }
  given.has(best)
    and starts.has(best.start)
    and every offer in given { not starts.has(offer.start) or best.base <= offer.base }
}

pub fn Window.new() -> Window {
  claim result.given.size == 0, result.starts.first == 0, result.starts.last == -max_frame

  Window {}
}

pub inline fn Window.add(edit self, offer: Offer) {
  proved require every earlier in @given { earlier.start < offer.start }
  claim @given == old @given + [offer], @starts == old @starts

  @waiting.push_back(offer)
  @given = proof_only(@given + [offer])
}

// Returns the cheapest offer within `starts`. A tie goes to the earlier one.
pub inline fn Window.slide_to(edit self, starts: Starts) -> Offer? {
  proved require @starts.first <= starts.first, @starts.last <= starts.last
  claim is_cheapest(result, @given, starts), @given == old @given, @starts == starts

  while @waiting.first() is some(first) and first.start <= starts.last {
    // Each offer that has stopped waiting is too old, or else one that's kept is as good.
    invariant are_kept(@given, @given.size - @waiting.items().size, starts, @kept.items())

    spec earlier = @kept.items()
    offer = @waiting.pop_front() else panic("there is an offer")
    while @kept.last() is some(last) and last.base > offer.base { @kept.pop_back() }

    spec count = @given.size - @waiting.items().size
    proof offer_is_kept(@given, count, starts, earlier, @kept.items())
    @kept.push_back(offer)
  }

  while @kept.first() is some(first) and first.start < starts.first {
    proof first_is_dropped(@given, @given.size - @waiting.items().size, starts, @kept.items())
    @kept.pop_front()
  }

  @starts = proof_only(starts)
  @kept.first()
}
