// Explains why a project has no edit.
//
// It goes from the last rule to the first, and drops each one that the conflict can do without. A
// conflict may take a line for every take, so most lines are judged by looking at just their take.
part proofs/conflict

import ./arrivals { Arrival }
import ./availability {
  Availability, all_let, do_clash, has_edit, in_song_order, is_complete, is_in_song_order,
  more_rules_clash, reachable, terms_on,
}
import ./project { Frame, Pace, Project, Rule, Span, are_rising, max_frame }
import ./reach {
  Terms, can_finish, can_reach, fewer_rules_reach, has_shot, is_keepable, no_clash_if_keepable,
  no_take, runs_join, terms_of,
}
import ./validity

// Returns the positions, in rising order, of some rules that no edit can keep together. None of
// them is spare: without any one, the others could be kept. The project may have other conflicts
// too.
pub fn clashing_rules(project: Project) -> List<Size> {
  claim do_clash(project, result)
  claim every spared in result { not do_clash(project, result.filter(at => at != spared)) }

  var inquiry = Inquiry.new(project)
  if inquiry.can_keep(inquiry.unjudged) { panic("the search missed an edit") }
  while inquiry.can_keep(0) {
    inquiry.find_next_needed()
    inquiry.judge_in_turn()
  }

  spec needed = suspects(inquiry.is_needed, 0, -1)
  var clashing = List<Size>()
  for at in 0..project.rules.size {
    if inquiry.is_needed[at] { clashing.push(at) }
  }

  proof more_rules_clash(project, needed, clashing)
  prove every spared in clashing { not do_clash(project, clashing.filter(at => at != spared)) } by {
    others_can_be_kept(inquiry, spared, clashing.filter(at => at != spared))
  }

  clashing
}

// The needed rules and the first `unjudged` rules are the suspects, which can't all be kept.
type Inquiry {
  project: read Project,
  order: List<Size>,
  unjudged: Size,
  is_needed: List<Bool>,
  by_take: List<List<Size>>,  // each take's unusable stretches and its own limits
  pins: List<Size>,
  unclear_count: Int = 0,  // the needed rules that took a pass through the whole song
}
  claim is_in_song_order(@project.rules, @order), is_complete(@project.rules, @order)
  claim @is_needed.size == @project.rules.size, @unjudged <= @is_needed.size
  claim @by_take.size == @project.takes.size
  claim are_listed(@project.rules, @order, @order.size, @by_take, @pins)

fn Inquiry.new(project: Project) -> Inquiry {
  claim identical(result.project, project), result.is_justified()

  order = in_song_order(project.rules)
  var by_take = List.filled(project.takes.size, List<Size>()), pins = List<Size>()
  for at in order {
    match project.rules[at] {
      :unusable(source, _) | :minimum(some(source), _) | :maximum(some(source), _) =>
        by_take[source].push(at)
      :pin(_, _) => pins.push(at)
      :minimum(none, _) | :maximum(none, _) | :pace(_) => {}
    }
  }

  is_needed = List.filled(order.size, false)
  Inquiry { project, unjudged: order.size, order, is_needed, by_take, pins }
}

// Returns the needed rules and the first `count` rules, in song order.
fn Inquiry.needed_and_first(self, count: Size) -> List<Size> {
  claim is_in_song_order(@project.rules, result)
  claim every at: Size { result.has(at) == is_suspect(@is_needed, count, at) }

  @order.filter(at => at < count or @is_needed[at])
}

fn Inquiry.can_keep(self, count: Size) -> Bool {
  claim if result {
    can_be_kept(@project, @is_needed, count, -1)
  } else {
    do_clash(@project, suspects(@is_needed, count, -1))
  }

  order = @needed_and_first(count)
  spec same = suspects(@is_needed, count, -1)
  prove if is_keepable(@project, order) { is_keepable(@project, same) } by {
    fewer_can_be_kept(@project, order, same)
  }

  prove if do_clash(@project, order) { do_clash(@project, same) }

  has_edit(@project, order)
}

// Finds the fewest unjudged rules that still clash with the needed ones. The last of those is
// needed too.
fn Inquiry.find_next_needed(edit self) {
  proved require @is_justified(), can_be_kept(@project, @is_needed, 0, -1)
  claim @is_justified()

  var keepable: Size = 0
  while @unjudged - keepable > 1 {
    middle = (keepable + @unjudged) / 2
    if @can_keep(middle) { keepable = middle } else { @unjudged = middle }
  }

  @unjudged -= 1
  @is_needed[@unjudged] = true
  proof verdict_is_justified(old self, self)
}

// Judges rules one at a time. It stops at a spare one that `reach` may depend on, or when so many
// in a row are spare that halving them would be quicker.
fn Inquiry.judge_in_turn(edit self) {
  proved require @is_justified()
  claim @is_justified()

  order = @needed_and_first(@unjudged)
  reach = Reach.new(@project, order)
  common = longest_common_minimum(@project.rules, order)
  var effort = 0, bars = List<Span>()
  while @unjudged > 0 and effort <= @order.size {
    spec earlier = self
    at = @unjudged - 1
    verdict = match @project.rules[at] {
      _ if reach.is_paced => Verdict.unclear
      :unusable(source, _) | :minimum(some(source), _) => {
        effort += @by_take[source].size + @pins.size
        @judge_by_take(at, source, reach, common.length, edit bars, proof_only(order))
      }
      :minimum(none, _) if at != common.at => Verdict.spare
      else => Verdict.unclear
    }

    if verdict is :unclear and not @can_keep(at) { return }
    if verdict is not :spare { (@is_needed[at], effort) = (true, 0) }
    @unjudged = at
    proof verdict_is_justified(earlier, self)

    // `reach.to_end` falls behind as rules are dropped, which may be all that made this unclear. So
    // start afresh each time that the count doubles.
    if verdict is :unclear {
      @unclear_count += 1
      if @unclear_count.count_ones() == 1 { return }
    }
  }
}

// Judges the rule at `at`, which is about this take alone. `bars` is room to work in.
fn Inquiry.judge_by_take(
  self,
  at: Size,
  source: Size,
  reach: Reach,
  common_minimum: Frame,
  edit bars: List<Span>,
  order: ProofOnly<List<Size>>,
) -> Verdict {
  spec others = suspects(@is_needed, at, -1)
  proved require source < @project.takes.size
  proved require reach.is_within(@project, order), every other in others { order.has(other) }
  proved require meets_common_minimums(common_minimum, @project.rules, order)
  claim if result is :needed { is_keepable(@project, others) }

  whole_song = Span { start: 0, end: @project.length() }
  stretch = if @project.rules[at] is :unusable(_, span) { span } else { whole_song }
  minimum = max(common_minimum, @own_minimum(source, at))
  @list_bars(source, at, edit bars)
  verdict = reach.judge(stretch, bars, minimum)
  prove if verdict is :needed { is_keepable(@project, others) } by {
    gap_makes_edit(@project, order, others, reach, source, bars, minimum)
  }

  verdict
}

// A minimum for all takes, and the position of the rule that sets it. With no rule, it's one frame.
data CommonMinimum { length: Frame = 1, at: Size? = none }

// A tie goes to the rule that's first in `order`.
fn longest_common_minimum(rules: [Rule], order: [Size]) -> CommonMinimum {
  claim meets_common_minimums(result.length, rules, order)

  var longest = CommonMinimum {}
  for at in order {
    if rules[at] is :minimum(none, length) and length > longest.length {
      longest = CommonMinimum { length, at }
    }
  }

  longest
}

// Returns the longest minimum that names a take, among the needed rules and the first `count`
// rules.
fn Inquiry.own_minimum(self, source: Size, count: Size) -> Frame {
  claim every at in suspects(@is_needed, count, -1) {
    own_length(@project.rules[at], source) <= result
  }

  var longest: Frame = 0
  for index, at in @by_take[source] {
    invariant every done in @by_take[source][..index] {
      not is_suspect(@is_needed, count, done) or own_length(@project.rules[done], source) <= longest
    }

    if at >= count and not @is_needed[at] { continue }
    if @project.rules[at] is :minimum(_, length) { longest = max(longest, length) }
  }

  prove every at in 0..@project.rules.size {
    if is_suspect(@is_needed, count, at) { own_length(@project.rules[at], source) <= longest }
  }

  longest
}

// Lists where the needed rules and the first `count` rules keep a take off screen, in song order.
fn Inquiry.list_bars(self, source: Size, count: Size, edit bars: List<Span>) {
  claim are_by_start(bars), has_bars(bars, @project.rules, suspects(@is_needed, count, -1), source)

  bars.clear()
  @add_bars(@by_take[source], source, count, edit bars)
  @add_bars(@pins, source, count, edit bars)
  prove every at in 0..@project.rules.size {
    if is_suspect(@is_needed, count, at) { has_bar(bars, @project.rules[at], source) }
  }

  bars.sort_by(bar => bar.start)
}

inline fn Inquiry.add_bars(
  self,
  positions: [Size],
  source: Size,
  count: Size,
  edit bars: List<Span>,
) {
  claim every bar in old bars { bars.has(bar) }
  claim every at in positions {
    not is_suspect(@is_needed, count, at) or has_bar(bars, @project.rules[at], source)
  }

  for at in positions {
    if at >= count and not @is_needed[at] { continue }
    match @project.rules[at] {
      :unusable(_, span) => bars.push(span)
      :pin(pinned, span) if pinned != source => bars.push(span)
      else => {}
    }
  }
}

// Under some rules, the boundaries that shots can get to from the start of the song, and those from
// which they can get to its end.
data Reach { boundaries: [Frame], from_start: List<Frame>, to_end: List<Frame>, is_paced: Bool }

fn Reach.new(project: Project, order: [Size]) -> Reach {
  proved require is_in_song_order(project.rules, order)
  claim result.is_within(project, order)

  (take_count, length) = (project.takes.size, project.length())
  forward = Availability.new(take_count, project.rules, order)
  mirrored = order.filter_map(at => mirror_rule(project.rules[at], length))
  mirrored_order = in_song_order(mirrored)
  backward = Availability.new(take_count, mirrored, mirrored_order)
  may_repeat = not forward.is_paced
  spec terms = terms_on(backward, mirror(project.boundaries, length), may_repeat)
  from_end = reachable(mirror(project.boundaries, length), backward, may_repeat)
  prove every arrival in from_end {
    finishes_from(project, order, length - arrival.frame, no_take)
  } by {
    mirror_finishes(project, order, terms, arrival.frame, no_take)
  }

  Reach {
    boundaries: project.boundaries,
    from_start: reachable(project.boundaries, forward, may_repeat).map(arrival => arrival.frame),
    to_end: mirror(from_end.map(arrival => arrival.frame), length),
    is_paced: not may_repeat,
  }
}

type Verdict = needed | spare | unclear

// Judges a rule that limits one take's shots in `stretch`, given the bars and the minimum that the
// other rules set for that take. It's needed if a shot through the stretch joins the start of the
// song to the end, and spare if no such shot gets anywhere new.
fn Reach.judge(self, stretch: Span, bars: [Span], minimum: Frame) -> Verdict {
  proved require are_by_start(bars), are_rising(@from_start), are_rising(@to_end)
  claim if result is :needed { @has_gap(bars, minimum) }

  var verdict = Verdict.spare, free_from: Frame = 0
  for next in 0..=bars.size {
    invariant verdict is not :needed,
      every done in 0..min(next, bars.size) { bars[done].end <= free_from }

    free_until = bars.get(next)?.start else max_frame
    if free_from < stretch.end
        and stretch.start < free_until
        and between(@from_start, free_from, free_until).first() is some(start) {
      soonest = start + minimum
      if between(@to_end, soonest, free_until).first() is some(end) {
        prove @is_gap(bars, minimum, start, end)
        return :needed
      }

      ends = between(@boundaries, soonest, free_until)
      if ends.size > between(@from_start, soonest, free_until).size { verdict = :unclear }
    }

    if bars.get(next) is some(bar) { free_from = max(free_from, bar.end) }
  }

  verdict
}

// Returns the frames from `first` to `last`, both included.
fn between(frames: [Frame], first: Int, last: Int) -> [Frame] {
  claim if are_rising(frames) {
    every frame in result { first <= frame <= last and frames.has(frame) }
  }

  later = frames[frames.partition_point(frame => frame < first)..]
  later[..later.partition_point(frame => frame <= last)]
}

// These give the frames and the rules of the song played backward.
fn mirror(frames: [Frame], length: Frame) -> List<Frame> {
  claim result.size == frames.size
  claim every at, frame in result { frame == length - frames[frames.size - 1 - at] }

  List.filled_by(frames.size, at => length - frames[frames.size - 1 - at])
}

fn mirror_rule(rule: Rule, length: Frame) -> Rule? {
  claim never panics

  match rule {
    :unusable(source, span) => :unusable(source, try mirror_span(span, length))
    :pin(source, span) => :pin(source, try mirror_span(span, length))
    :minimum(_, _) | :maximum(_, _) => rule
    :pace(pace) => :pace(Pace { ..pace, span: try mirror_span(pace.span, length) })
  }
}

fn mirror_span(span: Span, length: Frame) -> Span? {
  if span.start >= length { return none }
  Span { start: length - min(span.end, length), end: length - span.start }
}
