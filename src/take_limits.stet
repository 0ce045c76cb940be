// Sums up what some of a project's rules ask of one take: how long its shots may be, and where it
// may not be shown. That takes a look at only the rules about that take, and at the pins.
part proofs/take_limits

import ./availability { is_complete }
import ./project { Frame, Project, Rule, Span, max_frame }
import ./runs { no_take }
import ./suspects { Suspects }

// How long a shot may be.
pub data Lengths { minimum: Frame = 1, maximum: Frame = max_frame }

// The limits for all takes, and the positions of the rules that set them.
pub data CommonLengths {
  lengths: Lengths = Lengths {},
  minimum_at: Size? = none,
  maximum_at: Size? = none,
}

// A tie goes to the rule that's first in `order`.
pub fn common_lengths(rules: [Rule], order: [Size]) -> CommonLengths {
  claim are_within(result.lengths, rules, order, no_take)

  var lengths = Lengths {}, minimum_at: Size? = none, maximum_at: Size? = none
  for at in order {
    match rules[at] {
      :minimum(none, length) if length > lengths.minimum =>
        (lengths.minimum, minimum_at) = (length, at)
      :maximum(none, length) if length < lengths.maximum =>
        (lengths.maximum, maximum_at) = (length, at)
      else => {}
    }
  }

  CommonLengths { lengths, minimum_at, maximum_at }
}

// The positions of the rules, in song order, by the take that they're about.
pub type RuleIndex {
  pub readonly rules: [Rule],
  pub readonly by_take: List<List<Size>>,  // each take's unusable stretches and its own limits
  pins: List<Size>,
}
  claim every at in 0..@rules.size { is_listed(@rules, at, @by_take, @pins) }

pub fn RuleIndex.new(project: Project, order: [Size]) -> RuleIndex {
  proved require is_complete(project.rules, order)
  claim result.rules == project.rules, result.by_take.size == project.takes.size

  var by_take = List.filled(project.takes.size, List<Size>()), pins = List<Size>()
  for count, at in order {
    invariant every done in 0..count { is_listed(project.rules, order[done], by_take, pins) }

    match project.rules[at] {
      :unusable(source, _) | :minimum(some(source), _) | :maximum(some(source), _) =>
        by_take[source].push(at)
      :pin(_, _) => pins.push(at)
      :minimum(none, _) | :maximum(none, _) | :pace(_) => {}
    }
  }

  RuleIndex { rules: project.rules, by_take, pins }
}

// The number of rules that have to be looked at for this take.
pub fn RuleIndex.effort_for(self, source: Size) -> Int { @by_take[source].size + @pins.size }

// Narrows `common` by the suspects that name a take.
pub fn RuleIndex.lengths_of(self, source: Size, chosen: Suspects, common: Lengths) -> Lengths {
  proved require chosen.is_needed.size == @rules.size
  proved require are_within(common, @rules, chosen.positions(), no_take)
  claim are_within(result, @rules, chosen.positions(), source)

  var lengths = common
  for index, at in @by_take[source] {
    invariant common.minimum <= lengths.minimum, lengths.maximum <= common.maximum
    invariant every done in @by_take[source][..index] {
      not chosen.includes(done) or is_within(lengths, @rules[done], source)
    }

    if not chosen.has(at) { continue }
    match @rules[at] {
      :minimum(_, length) => lengths.minimum = max(lengths.minimum, length)
      :maximum(_, length) => lengths.maximum = min(lengths.maximum, length)
      else => {}
    }
  }

  lengths
}

// An exclusion is a span that keeps a take off screen, as its own unusable stretch or another
// take's pin does. This lists those that the suspects make, in song order.
pub fn RuleIndex.list_exclusions(
  self,
  source: Size,
  chosen: Suspects,
  edit exclusions: List<Span>,
) {
  proved require chosen.is_needed.size == @rules.size
  claim are_by_start(exclusions), has_exclusions(exclusions, @rules, chosen.positions(), source)

  exclusions.clear()
  @add_exclusions(@by_take[source], source, chosen, edit exclusions)
  @add_exclusions(@pins, source, chosen, edit exclusions)
  exclusions.sort_by(exclusion => exclusion.start)
}

inline fn RuleIndex.add_exclusions(
  self,
  positions: [Size],
  source: Size,
  chosen: Suspects,
  edit exclusions: List<Span>,
) {
  proved require chosen.is_needed.size == @rules.size
  claim every exclusion in old exclusions { exclusions.has(exclusion) }
  claim every at in positions {
    not chosen.includes(at) or has_exclusion(exclusions, @rules[at], source)
  }

  for at in positions {
    if not chosen.has(at) { continue }
    match @rules[at] {
      :unusable(_, span) => exclusions.push(span)
      :pin(pinned, span) if pinned != source => exclusions.push(span)
      else => {}
    }
  }
}
