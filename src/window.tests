import random

test "it finds the offer that a look at all of them does" (seed: u32) {
  var rng = random.new(seed), window = Window(), offers = List<Offer>(), first = 0, last = -1
  for frame in 0..40 {
    if rng.chance(0.8) {
      offer = Offer { boundary: offers.size, start: frame, base: rng.below(5) }
      window.add(offer)
      offers.push(offer)
    }

    // The two ends move by themselves, so the window is sometimes empty.
    first = max(first, frame + 1 - rng.below(30))
    last = max(last, frame - rng.below(8))
    allowed = offers.filter(offer => first <= offer.start <= last)
    expect window.slide_to(Starts { first, last }) == allowed.min_by(offer => offer.base)
  }
}
