// One take's shots, when a shot may be too long as well as too short. The starts that are allowed
// slide through the song, so the cheapest is replaced when it gets too old. That takes a constant
// amount of work for each start, however long shots may be.
import ./pacing { Starts }
import ./project { Frame }

// A shot that may start at a boundary, which is at frame `start`. The lower its base, the cheaper.
pub data Offer { boundary: Size, start: Frame, base: Int }

pub type Window {
  waiting: Deque<Offer> = Deque(),  // those that are still too recent
  kept: Deque<Offer> = Deque(),     // of the others, those that no later one beats

  pub readonly given: ProofOnly<List<Offer>> = proof_only([]),
  pub readonly starts: ProofOnly<Starts> = proof_only(Starts { first: 0, last: -1 }),
}

pub fn Window.new() -> Window { Window {} }

pub inline fn Window.add(edit self, offer: Offer) {
  @waiting.push_back(offer)
  @given = proof_only(@given + [offer])
}

// Returns the cheapest offer within `starts`. A tie goes to the earlier one.
pub inline fn Window.slide_to(edit self, starts: Starts) -> Offer? {
  while @waiting.first() is some(first) and first.start <= starts.last {
    offer = @waiting.pop_front() else panic("there is an offer")
    while @kept.last() is some(last) and last.base > offer.base { @kept.pop_back() }
    @kept.push_back(offer)
  }

  while @kept.first() is some(first) and first.start < starts.first { @kept.pop_front() }
  @starts = proof_only(starts)
  @kept.first()
}
