// What it means for lengths and exclusions to sum up some rules.
part of take_limits

// The rule at `at` is in the list for its kind.
spec fn is_listed(rules: [Rule], at: Int, by_take: [List<Size>], pins: [Size]) -> Bool {
  match rules.get(at) {
    some(:unusable(source, _) | :minimum(some(source), _) | :maximum(some(source), _)) => source
        < by_take.size
      and any listed in by_take[source] { listed == at }
    some(:pin(_, _)) => any listed in pins { listed == at }
    else => true
  }
}

// Exclusions

pub spec fn are_by_start(exclusions: [Span]) -> Bool {
  every j in 0..exclusions.size {
    every i in 0..j { exclusions[i].start <= exclusions[j].start }
  }
}

spec fn has_exclusion(exclusions: [Span], rule: Rule, source: Int) -> Bool {
  match rule {
    :unusable(spoiled, span) => spoiled != source or exclusions.has(span)
    :pin(pinned, span) => pinned == source or exclusions.has(span)
    :minimum(_, _) | :maximum(_, _) | :pace(_) => true
  }
}

pub spec fn has_exclusions(
  exclusions: [Span],
  rules: [Rule],
  positions: [Size],
  source: Int,
) -> Bool {
  every at in positions {
    at < rules.size and has_exclusion(exclusions, rules[at], source)
  }
}

// Lengths

// A shot of this take that's within these lengths keeps the rule, if it's a minimum or a maximum.
spec fn is_within(lengths: Lengths, rule: Rule, source: Int) -> Bool {
  match rule {
    :minimum(only, length) => (only is some(other) and other != source) or length <= lengths.minimum
    :maximum(only, length) => (only is some(other) and other != source) or length >= lengths.maximum
    :unusable(_, _) | :pin(_, _) | :pace(_) => true
  }
}

pub spec fn are_within(lengths: Lengths, rules: [Rule], positions: [Size], source: Int) -> Bool {
  lengths.minimum >= 1
    and every at in positions { at < rules.size and is_within(lengths, rules[at], source) }
}
