// Explains why a project has no edit.
//
// It goes from the last rule to the first, and drops each one that the conflict can do without. A
// conflict may take a line for every take, so most lines are judged by looking at just their take.
part proofs/conflict

import ./arrivals { Arrival, are_in_order, between, has_start }
import ./availability {
  Availability, all_let, do_clash, has_edit, in_song_order, is_complete, is_in_song_order,
  more_rules_clash, reachable, terms_on,
}
import ./pacing { Pacer, Starts }
import ./project { Frame, Pace, Project, Rule, Span, are_rising, max_frame }
import ./runs {
  Terms, can_finish, can_reach, fewer_rules_reach, has_shot, is_keepable, is_reached,
  no_clash_if_keepable, no_take, runs_join, terms_of,
}
import ./suspects { Suspects, is_suspect, suspects }
import ./take_limits {
  Lengths, RuleIndex, are_by_start, are_within, common_lengths, has_exclusions,
}
import ./validity

// Returns the positions, in rising order, of some rules that no edit can keep together. None of
// them is spare: without any one, the others could be kept. The project may have other conflicts
// too.
pub fn clashing_rules(project: Project) -> List<Size> {
  claim do_clash(project, result)
  claim every spared in result { not do_clash(project, result.filter(at => at != spared)) }

  var inquiry = Inquiry.new(project)
  if inquiry.can_keep(inquiry.unjudged) { panic("the search missed an edit") }
  while inquiry.can_keep(0) {
    inquiry.find_next_needed()
    inquiry.judge_in_turn()
  }

  spec needed = suspects(inquiry.is_needed, 0, -1)
  var clashing = List<Size>()
  for at in 0..project.rules.size {
    if inquiry.is_needed[at] { clashing.push(at) }
  }

  proof more_rules_clash(project, needed, clashing)
  prove every spared in clashing { not do_clash(project, clashing.filter(at => at != spared)) } by {
    others_can_be_kept(inquiry, spared, clashing.filter(at => at != spared))
  }

  clashing
}

// The needed rules and the first `unjudged` rules are the suspects, which can't all be kept.
type Inquiry {
  project: read Project,
  order: List<Size>,
  unjudged: Size,
  is_needed: List<Bool>,
  index: RuleIndex,
  last_dropped: Size,      // the spare rules that the latest search for a needed one went past
  unclear_count: Int = 0,  // the needed rules that took a pass through the whole song
}
  claim is_in_song_order(@project.rules, @order), is_complete(@project.rules, @order)
  claim @is_needed.size == @project.rules.size, @unjudged <= @is_needed.size
  claim @index.rules == @project.rules, @index.by_take.size == @project.takes.size

fn Inquiry.new(project: Project) -> Inquiry {
  claim identical(result.project, project), result.is_justified()

  order = in_song_order(project.rules)
  is_needed = List.filled(order.size, false)
  Inquiry {
    project,
    unjudged: order.size,
    last_dropped: order.size,
    index: RuleIndex(project, order),
    order,
    is_needed,
  }
}

// Returns the needed rules and the first `count` rules, in song order.
fn Inquiry.needed_and_first(self, count: Size) -> List<Size> {
  claim is_in_song_order(@project.rules, result)
  claim every at: Size { result.has(at) == is_suspect(@is_needed, count, at) }

  var chosen = copy @order
  chosen.retain(at => at < count or @is_needed[at])
  chosen
}

fn Inquiry.can_keep(self, count: Size) -> Bool {
  claim if result {
    can_be_kept(@project, @is_needed, count, -1)
  } else {
    do_clash(@project, suspects(@is_needed, count, -1))
  }

  order = @needed_and_first(count)
  spec same = suspects(@is_needed, count, -1)
  prove if is_keepable(@project, order) { is_keepable(@project, same) } by {
    fewer_can_be_kept(@project, order, same)
  }

  prove if do_clash(@project, order) { do_clash(@project, same) }

  has_edit(@project, order)
}

// Finds the fewest unjudged rules that still clash with the needed ones. The last of those is
// needed too. Needed rules often come at a steady distance, as with a line for each bar of music,
// so this starts by going back as far as it did last time.
fn Inquiry.find_next_needed(edit self) {
  proved require @is_justified(), can_be_kept(@project, @is_needed, 0, -1)
  claim @is_justified()

  var keepable: Size = 0, stride = @last_dropped + 1
  before = @unjudged
  while @unjudged - keepable > 1 {
    middle = max((keepable + @unjudged) / 2, @unjudged - stride)
    if @can_keep(middle) { keepable = middle } else { (@unjudged, stride) = (middle, 2 * stride) }
  }

  @last_dropped = before - @unjudged
  @unjudged -= 1
  @is_needed[@unjudged] = true
  proof verdict_is_justified(old self, self)
}

// Judges rules one at a time. It stops at a spare one that `routes` may depend on, or when so many
// in a row are spare that halving them would be quicker.
fn Inquiry.judge_in_turn(edit self) {
  proved require @is_justified()
  claim @is_justified()

  // A pace takes a pass of its own, so it's not worth the two that a `Routes` takes.
  if @project.rules.get(@unjudged - 1) is some(:pace(_)) { return }
  order = @needed_and_first(@unjudged)
  routes = Routes.new(@project, order)
  common = common_lengths(@project.rules, order)
  var effort = 0, exclusions = List<Span>()
  while @unjudged > 0 and effort <= @order.size {
    spec earlier = self
    at = @unjudged - 1
    verdict = match @project.rules[at] {
      :unusable(source, _) | :minimum(some(source), _) | :maximum(some(source), _) => {
        effort += @index.effort_for(source)
        @judge_by_take(at, source, routes, common.lengths, edit exclusions, proof_only(order))
      }
      :minimum(none, _) if at != common.minimum_at => Verdict.spare
      :maximum(none, _) if at != common.maximum_at => Verdict.spare
      else => Verdict.unclear
    }

    if verdict is :unclear and not @can_keep(at) { return }
    if verdict is not :spare { (@is_needed[at], effort) = (true, 0) }
    @unjudged = at
    proof verdict_is_justified(earlier, self)

    // `routes.to_end` falls behind as rules are dropped, which may be all that made this unclear.
    // So start afresh each time that the count doubles.
    if verdict is :unclear {
      @unclear_count += 1
      if @unclear_count.count_ones() == 1 { return }
    }
  }
}

// Judges the rule at `at`, which is about this take alone. `exclusions` is room to work in.
fn Inquiry.judge_by_take(
  self,
  at: Size,
  source: Size,
  routes: Routes,
  common: Lengths,
  edit exclusions: List<Span>,
  order: ProofOnly<List<Size>>,
) -> Verdict {
  spec others = suspects(@is_needed, at, -1)
  proved require source < @project.takes.size
  proved require routes.is_within(@project, order), every other in others { order.has(other) }
  proved require are_within(common, @project.rules, order, no_take)
  claim if result is :needed { is_keepable(@project, others) }

  whole_song = Span { start: 0, end: @project.length() }
  stretch = if @project.rules[at] is :unusable(_, span) { span } else { whole_song }
  chosen = Suspects { is_needed: @is_needed, count: at }
  lengths = @index.lengths_of(source, chosen, common)
  @index.list_exclusions(source, chosen, edit exclusions)
  verdict = routes.judge(source, stretch, exclusions, lengths)
  prove if verdict is :needed { is_keepable(@project, others) } by {
    gap_makes_edit(@project, order, others, routes, source, exclusions, lengths)
  }

  verdict
}

// Under some rules, the boundaries that shots can get to from the start of the song, and those from
// which they can get to its end.
data Routes {
  from_start: List<Arrival>,
  to_end: List<Ending>,      // here `only` is the take that has to come next
  shortfalls: List<Ending>,  // the boundaries that no more than one take gets to from the start
}

// A boundary for a shot to end at, and where the paces let that shot start.
data Ending { arrival: Arrival, paced: Starts }

fn Routes.new(project: Project, order: [Size]) -> Routes {
  proved require is_in_song_order(project.rules, order)
  claim result.is_within(project, order)

  (take_count, length) = (project.takes.size, project.length())
  forward = Availability.new(take_count, project.rules, order)
  mirrored = order.filter_map(at => mirror_rule(project.rules[at], length))
  mirrored_order = in_song_order(mirrored)
  backward = Availability.new(take_count, mirrored, mirrored_order)
  may_repeat = not forward.is_capped
  spec terms = terms_on(backward, mirror(project.boundaries, length), may_repeat)
  from_end = reachable(mirror(project.boundaries, length), backward, may_repeat)
  to_end = mirror_arrivals(from_end, length)
  proof mirrored_arrivals_finish(project, order, terms, from_end, to_end)
  pacer = copy forward.pacer
  from_start = reachable(project.boundaries, forward, may_repeat)
  Routes {
    to_end: endings(to_end, pacer),
    shortfalls: endings(shortfalls(project.boundaries, from_start), pacer),
    from_start,
  }
}

fn endings(arrivals: [Arrival], take pacer: Pacer) -> List<Ending> {
  proved require are_in_order(arrivals), pacer.now == 0
  claim are_endings_in_order(result)
  claim every end in result {
    arrivals.has(end.arrival) and keeps_paces(end, old pacer.paces)
  }

  var found = List<Ending>()
  found.reserve(arrivals.size)
  for arrival in arrivals {
    pacer.advance(arrival.frame)
    proof pacing.says_what_is_paced(pacer)
    found.push(Ending { arrival, paced: pacer.starts })
  }

  found
}

fn shortfalls(boundaries: [Frame], reached: [Arrival]) -> List<Arrival> {
  proved require are_rising(boundaries)
  claim are_in_order(result)

  var found = List<Arrival>(), rest = reached
  for at, frame in boundaries {
    invariant are_in_order(found),
      every done in found { at > 0 and done.frame <= boundaries[at - 1] }

    if rest is [arrival, ..] and arrival.frame == frame {
      if arrival.only is not none { found.push(arrival) }
      rest = rest[1..]
    } else {
      found.push(Arrival { frame })
    }
  }

  found
}

type Verdict = needed | spare | unclear

// Judges a rule that limits one take's shots in `stretch`, given the exclusions and the lengths
// that the other rules set for that take. It's needed if a shot through the stretch joins the start
// of the song to the end, and spare if no such shot gets anywhere new.
fn Routes.judge(
  self,
  source: Size,
  stretch: Span,
  exclusions: [Span],
  lengths: Lengths,
) -> Verdict {
  proved require are_by_start(exclusions), are_in_order(@from_start), are_endings_in_order(@to_end)
  proved require lengths.minimum >= 1
  claim if result is :needed { @has_gap(source, exclusions, lengths) }

  var verdict = Verdict.spare, free_from: Frame = 0
  for next in 0..=exclusions.size {
    invariant verdict is not :needed,
      every done in 0..min(next, exclusions.size) { exclusions[done].end <= free_from }

    free_until = exclusions.get(next)?.start else max_frame
    if free_from < stretch.end and stretch.start < free_until {
      starts = between(@from_start, free_from, free_until)
      if (starts.first(), starts.last()) is (some(first), some(last)) {
        soonest = max(first.frame + lengths.minimum, stretch.start + 1)
        latest = min(last.frame + lengths.maximum, free_until)
        if has_shot_to(ending_between(@to_end, soonest, latest), source, lengths, starts) {
          return :needed
        }

        if has_shot_to(ending_between(@shortfalls, soonest, latest), source, lengths, starts) {
          verdict = :unclear
        }
      }
    }

    if exclusions.get(next) is some(exclusion) { free_from = max(free_from, exclusion.end) }
  }

  verdict
}

fn ending_between(ends: [Ending], first: Int, last: Int) -> [Ending] {
  claim if are_endings_in_order(ends) {
    every end in result { end.arrival.frame <= last and ends.has(end) }
  }

  later = ends[ends.partition_point(end => end.arrival.frame < first)..]
  later[..later.partition_point(end => end.arrival.frame <= last)]
}

// Says whether a shot of this take can run from one of `starts` to one of `ends`, where neither has
// it as its only take. Exclusions are left to the caller.
fn has_shot_to(ends: [Ending], source: Size, lengths: Lengths, starts: [Arrival]) -> Bool {
  proved require are_in_order(starts), lengths.minimum >= 1
  claim if result {
    any start in starts {
      any end in ends { fits(source, lengths, start, end) }
    }
  }

  ends.any(end => {
    allowed = end.paced.narrowed(end.arrival.frame, lengths.minimum, lengths.maximum)
    end.arrival.only != source and has_start(starts, source, allowed)
  })
}

// These give the frames, the arrivals and the rules of the song played backward.
fn mirror(frames: [Frame], length: Frame) -> List<Frame> {
  claim result.size == frames.size
  claim every at, frame in result { frame == length - frames[frames.size - 1 - at] }

  List.filled_by(frames.size, at => length - frames[frames.size - 1 - at])
}

fn mirror_arrivals(arrivals: [Arrival], length: Frame) -> List<Arrival> {
  claim result.size == arrivals.size
  claim every at, arrival in result {
    given = arrivals[arrivals.size - 1 - at]
    arrival.frame == length - given.frame and arrival.only == given.only
  }

  List.filled_by(arrivals.size, at => {
    Arrival { frame, only } = arrivals[arrivals.size - 1 - at]
    Arrival { frame: length - frame, only }
  })
}

fn mirror_rule(rule: Rule, length: Frame) -> Rule? {
  claim never panics

  match rule {
    :unusable(source, span) => :unusable(source, try mirror_span(span, length))
    :pin(source, span) => :pin(source, try mirror_span(span, length))
    :minimum(_, _) | :maximum(_, _) => rule
    :pace(pace) => :pace(Pace { ..pace, span: try mirror_span(pace.span, length) })
  }
}

fn mirror_span(span: Span, length: Frame) -> Span? {
  if span.start >= length { return none }
  Span { start: length - min(span.end, length), end: length - span.start }
}
