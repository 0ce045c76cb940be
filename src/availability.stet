// Follows a set of rules through the song, and says which takes may be shown.
part proofs/availability

import cpu/simd512
import ./arrivals { Arrival, are_in_order, has_start }
import ./pacing { Pacer, Starts, bounds_keep_paces, bounds_move_on }
import ./project { Frame, Pace, Project, Rule, Shot, are_rising, max_frame, caps_length }
import ./runs { Terms, can_reach, is_keepable, is_reached, no_clash_if_keepable, no_take }
import ./validity { is_an_edit, is_honored_by, lets }

// Says whether the rules at the positions in `order` let a take run from `start` to `end`.
pub spec fn all_let(rules: [Rule], order: [Size], source: Int, start: Int, end: Int) -> Bool {
  opaque

  every at in order { at < rules.size and lets(rules[at], source, start, end) }
}

// No edit keeps all of the rules at these positions.
pub spec fn do_clash(project: Project, positions: [Size]) -> Bool {
  every shots: List<Shot> {
    if is_an_edit(project, shots) {
      any at in positions {
        at < project.rules.size and any shot in shots { not is_honored_by(project.rules[at], shot) }
      }
    }
  }
}

pub spec fn any_caps_length(rules: [Rule], order: [Size]) -> Bool {
  any at in order { at < rules.size and caps_length(rules[at]) }
}

// A limit on a shot's length is known before the song starts.
spec fn reached_at(rule: Rule) -> Int {
  match rule {
    :unusable(_, span) | :pin(_, span) => span.start
    :minimum(_, _) | :maximum(_, _) | :pace(_) => -1
  }
}

pub spec fn is_in_song_order(rules: [Rule], order: [Size]) -> Bool {
  (every at in order { at < rules.size }) and every j in 0..order.size {
    every i in 0..j { reached_at(rules[order[i]]) <= reached_at(rules[order[j]]) }
  }
}

// Returns the positions of the rules, in the order in which the song reaches them.
pub fn in_song_order(rules: [Rule]) -> List<Size> {
  claim is_in_song_order(rules, result), result.size == rules.size
  claim every at in 0..rules.size { result.has(at) }

  var order = List<Size>.filled_by(rules.size, at => at)
  order.sort_by_int(at => match rules[at] {
    :unusable(_, span) | :pin(_, span) => span.start
    :minimum(_, _) | :maximum(_, _) | :pace(_) => -1
  })

  order
}

pub type Availability {
  pub readonly rules: [Rule],
  upcoming: [Size],  // the rules that the song hasn't reached yet

  // For each take, the shortest shot and the longest, and where it was last kept off screen.
  pub readonly minimums: List<Frame>,
  pub readonly maximums: List<Frame>,
  pub readonly usable_from: List<Frame>,

  pub readonly is_capped: Bool,  // whether there's any maximum or pace
  pub readonly pacer: Pacer,

  pub readonly order: ProofOnly<List<Size>>,
  pub readonly now: ProofOnly<Frame>,
}
  claim @minimums.size == @usable_from.size, every minimum in @minimums { minimum >= 1 }
  claim has_followed(@rules, @order, @upcoming, @now, @minimums, @usable_from)
  claim @maximums.size == @minimums.size, are_maximums(@rules, @order, @maximums)
  claim @is_capped == any_caps_length(@rules, @order),
    are_paces(@rules, @order, @order.size, @pacer.paces)
  claim @pacer.now == @now

// The earliest and the latest that a shot of this take may start, if it lasts until now.
pub spec fn Availability.first_start(self, source: Int) -> Int {
  usable_from = @usable_from.get(source) else return 0
  max(max(@pacer.starts.first, usable_from), @now - (@maximums.get(source) else 0))
}

pub spec fn Availability.last_start(self, source: Int) -> Int {
  min(@pacer.starts.last, @now - (@minimums.get(source) else 1))
}

// Starts at frame 0. Only the rules in `order` count.
pub fn Availability.new(take_count: Size, rules: [Rule], order: [Size]) -> Availability {
  proved require is_in_song_order(rules, order)
  claim result.rules == rules, result.order == order, result.now == 0
  claim result.minimums.size == take_count, every first in result.usable_from { first == 0 }

  var minimums = List.filled(take_count, Frame(1)), common_minimum: Frame = 1
  var maximums = List.filled(take_count, Frame(max_frame)), common_maximum: Frame = max_frame
  var paces = List<Pace>(), is_capped = false, upcoming = order
  while upcoming is [at, ..] {
    invariant upcoming.size <= order.size, upcoming == order[order.size - upcoming.size..]
    invariant every i in 0..order.size - upcoming.size { reached_at(rules[order[i]]) < 0 }
    invariant every source, minimum in minimums {
      max(minimum, common_minimum)
        == longest_minimum(rules, order, order.size - upcoming.size, source)
    }

    invariant every source, maximum in maximums {
      min(maximum, common_maximum)
        == shortest_maximum(rules, order, order.size - upcoming.size, source)
    }

    invariant are_paces(rules, order, order.size - upcoming.size, paces)
    invariant is_capped == any i in 0..order.size - upcoming.size { caps_length(rules[order[i]]) }
    invariant common_minimum >= 1, every minimum in minimums { minimum >= 1 }

    match rules[at] {
      :minimum(some(source), length) => minimums[source] = max(minimums[source], length)
      :minimum(none, length) => common_minimum = max(common_minimum, length)
      :maximum(some(source), length) => maximums[source] = min(maximums[source], length)
      :maximum(none, length) => common_maximum = min(common_maximum, length)
      :pace(pace) => paces.push(pace)
      :unusable(_, _) | :pin(_, _) => break
    }

    if rules[at] is :maximum(_, _) | :pace(_) { is_capped = true }
    upcoming = upcoming[1..]
  }

  if common_minimum > 1 {
    for edit minimum in minimums { minimum = max(minimum, common_minimum) }
  }

  if common_maximum < max_frame {
    for edit maximum in maximums { maximum = min(maximum, common_maximum) }
  }

  proof limits_come_first(rules, order, order.size - upcoming.size, maximums, paces, is_capped)
  Availability {
    rules,
    upcoming,
    minimums,
    maximums,
    is_capped,
    pacer: Pacer(paces),
    usable_from: List.filled(take_count, Frame(0)),
    order: proof_only(order),
    now: proof_only(0),
  }
}

// Moves on to the shots that end at `end`.
pub fn Availability.advance(edit self, end: Frame) {
  proved require end >= @now
  claim @now == end, @rules == old @rules, @order == old @order, @minimums == old @minimums
  claim every source, first in @usable_from {
    first == (old @usable_from)[source] or first > max((old @usable_from)[source], old @now)
  }

  claim @is_capped == old @is_capped
  claim every source in 0..@minimums.size {
    (old self).first_start(source) <= @first_start(source)
      and (old self).last_start(source) <= @last_start(source)
  }

  proof bounds_move_on(@pacer.paces, @pacer.paces.size, @now, end)
  edit usable_from = @usable_from[..]
  rules = @rules
  var upcoming = @upcoming
  while upcoming is [at, ..] {
    match rules[at] {
      :unusable(source, span) if span.start < end =>
        usable_from[source] = max(usable_from[source], span.end)
      :pin(source, span) if span.start < end => {
        pinned = usable_from[source]
        for edit first in usable_from { first = max(first, span.end) }
        usable_from[source] = pinned
      }
      else => break
    }

    upcoming = upcoming[1..]
  }

  @upcoming = upcoming
  @pacer.advance(end)
  @now = proof_only(end)
}

// Returns where a shot of this take may start, if it lasts until now.
pub inline fn Availability.starts_for(self, source: Size, now: Frame) -> Starts {
  proved require now == @now
  claim result.first == @first_start(source), result.last == @last_start(source)

  usable = Starts { ..@pacer.starts, first: max(@pacer.starts.first, @usable_from[source]) }
  usable.narrowed(now, @minimums[source], @maximums[source])
}

pub fn Availability.has_room_for(self, shot: Shot) -> Bool {
  proved require shot.span.end == @now
  claim result == all_let(@rules, @order, shot.source, shot.span.start, shot.span.end)

  proof says_what_is_let(self)
  starts = @starts_for(shot.source, shot.span.end)
  starts.first <= shot.span.start <= starts.last
}

// Returns the boundaries that some run of shots from frame 0 can end at, beginning with 0 itself.
// If `may_repeat`, a run may have two shots in a row of the same take.
pub fn reachable(
  boundaries: [Frame],
  take availability: Availability,
  may_repeat: Bool,
) -> List<Arrival> {
  proved require are_rising(boundaries), boundaries.first() == 0, availability.now == 0
  claim are_in_order(result), result.first() == Arrival { frame: 0 }
  claim every arrival in result { boundaries.has(arrival.frame) }
  claim is_closed(old availability, boundaries, boundaries.size, result)
  claim every arrival in result {
    is_reached(terms_on(old availability, boundaries, may_repeat), arrival)
  }

  spec initial = availability
  shortest = availability.minimums.min() else panic("there is a take")
  var reached: List<Arrival> = [Arrival { frame: 0 }]
  reached.reserve(boundaries.size)
  var ripe: Size = 0  // how many of those are long enough ago for some take

  // The takes that could end at the last boundary are likely to at the next.
  var likely: Size = 0, likely_other: Size = 0
  var may_play_on = false  // whether `likely` did, and has no limit on how long it goes on
  for at in 1..boundaries.size {
    invariant every arrival in reached {
      arrival.frame <= boundaries[at - 1] and boundaries.has(arrival.frame)
    }

    invariant not may_play_on
      or (likely < initial.minimums.size and availability.can_end(likely, reached))
    invariant not may_play_on or (may_repeat and not availability.is_capped)

    // No arrival so far is missing, and none is made up.
    invariant is_closed(initial, boundaries, at, reached)
    invariant every arrival in reached {
      is_reached(terms_on(initial, boundaries, may_repeat), arrival)
    }

    (end, excluded_until) = (boundaries[at], availability.usable_from[likely])
    spec earlier = reached
    availability.advance(end)
    if may_play_on and availability.usable_from[likely] == excluded_until {
      proof uncapped_bounds(availability, likely)
      proof take_reaches(availability, boundaries, may_repeat, reached, likely)
      reached.push(Arrival { frame: end })
      continue
    }

    may_play_on = false
    latest = min(end - shortest, availability.pacer.starts.last)
    while ripe < reached.size and reached[ripe].frame <= latest { ripe += 1 }
    starts = reached[..ripe]
    proof ripe_are_enough(availability, reached, ripe)
    likely = availability.find_take(starts, end, likely, except: none) else {
      proof stays_closed(initial, availability, boundaries, at, reached, reached)
      if not availability.has_passed(reached[reached.size - 1].frame, end) { continue }
      proof closed_if_passed(initial, availability, boundaries, at, reached)
      break
    }

    proof take_reaches(availability, boundaries, may_repeat, reached, likely)
    var only: Size? = none
    if not may_repeat {
      if availability.find_take(starts, end, likely_other, except: likely) is some(other) {
        // With two takes that can end here, any take can follow one of them.
        proof take_reaches(availability, boundaries, may_repeat, reached, other)
        likely_other = other
      } else {
        only = likely
      }
    }

    may_play_on = may_repeat and not availability.is_capped
    reached.push(Arrival { frame: end, only })
    proof stays_closed(initial, availability, boundaries, at, earlier, reached)
  }

  reached
}

// Says whether it's too late for any shot from this frame, or from an earlier one.
fn Availability.has_passed(self, frame: Frame, now: Frame) -> Bool {
  proved require now == @now
  claim result == every source in 0..@usable_from.size { frame < @first_start(source) }

  for source in 0..@usable_from.size {
    if @starts_for(source, now).first <= frame { return false }
  }

  true
}

// Finds a take whose shot can run from one of `starts` to `end`.
inline fn Availability.find_take(
  self,
  starts: [Arrival],
  end: Frame,
  likely: Size,
  except: Size?,
) -> Size? {
  proved require are_in_order(starts), end == @now
  claim if result is some(source) {
    source < @usable_from.size and source != except and @can_end(source, starts)
  } else {
    every source in 0..@usable_from.size { source == except or not @can_end(source, starts) }
  }

  if likely != except and has_start(starts, likely, @starts_for(likely, end)) { return likely }
  first = @first_with_room(try starts.last()?.frame, end, except else -1)
  for source in first..@usable_from.size {
    if has_start(starts, source, @starts_for(source, end)) and source != except { return source }
  }

  none
}

// Takes are tried this many at a time.
const batch_size = 256

// Returns the first take whose limits let a shot start by frame `latest`, or else the number of
// takes. This skips nearly all of those that can't end now, much sooner than trying each one would.
simd fn Availability.first_with_room(self, latest: Frame, now: Frame, except: Int) -> Int {
  proved require now == @now
  claim 0 <= result <= @usable_from.size
  claim every source in 0..result { source == except or not @has_room_by(source, latest) }

  simd512.enable()
  size = @usable_from.size
  (usable_from, minimums, maximums) = (@usable_from[..size], @minimums[..size], @maximums[..size])
  (first, last) = (@pacer.starts.first, min(@pacer.starts.last, latest))
  var found: Int = size, done: Size = 0
  while done < size and found == size {
    invariant every each in 0..min(found, done) { each == except or not @has_room_by(each, latest) }

    until = min(done + batch_size, size)
    for source in done..until {
      invariant 0 <= found <= size

      usable = Starts { first: max(first, usable_from[source]), last }
      starts = usable.narrowed(now, minimums[source], maximums[source])
      has_room = (starts.first <= starts.last) & (source != except)
      found = min(found, if has_room { source } else { size })
    }

    done = until
  }

  found
}

// Says whether some edit keeps the rules in `order`. Prices don't matter for that.
pub fn has_edit(project: Project, order: [Size]) -> Bool {
  proved require is_in_song_order(project.rules, order)
  claim result != do_clash(project, order), not result or is_keepable(project, order)

  availability = Availability.new(project.takes.size, project.rules, order)
  spec terms = availability
  may_repeat = not availability.is_capped
  reached = reachable(project.boundaries, availability, may_repeat)
  prove if reached.last()?.frame != project.length() { do_clash(project, order) } by {
    clash_if_unreached(project, terms, reached)
  }

  prove if is_keepable(project, order) { not do_clash(project, order) } by {
    no_clash_if_keepable(project, order)
  }

  reached.last()?.frame == project.length()
}
