// Explains why a project has no edit.
//
// It goes from the last rule to the first, and drops each one that the conflict can do without. A
// conflict may take a line for every take, so most lines are judged by looking at just their take:
// take_limits.stet sums up its other rules, and routes.stet says whether the line makes a
// difference.
part proofs/conflict

import ./availability {
  do_clash, has_edit, in_song_order, is_complete, is_in_song_order, more_rules_clash,
}
import ./project { Project, Rule, Span }
import ./routes { Routes, Verdict, gap_makes_edit }
import ./runs { fewer_rules_reach, is_keepable, no_clash_if_keepable, no_take }
import ./suspects { Suspects, is_suspect, suspects }
import ./take_limits { Lengths, RuleIndex, are_within, common_lengths }

// Returns the positions, in rising order, of some rules that no edit can keep together. None of
// them is spare: without any one, the others could be kept. The project may have other conflicts
// too.
pub fn clashing_rules(project: Project) -> List<Size> {
  claim do_clash(project, result)
  claim every spared in result { not do_clash(project, result.filter(at => at != spared)) }

  var inquiry = Inquiry.new(project)
  if inquiry.can_keep(inquiry.unjudged) { panic("the search missed an edit") }
  while inquiry.can_keep(0) {
    inquiry.find_next_needed()

    // A pace takes a pass through the song to judge, so it's not worth the two that routes take.
    if inquiry.next_rule() is not some(:pace(_)) { inquiry.judge_in_turn() }
  }

  spec needed = suspects(inquiry.is_needed, 0, -1)
  var clashing = List<Size>()
  for at in 0..project.rules.size {
    if inquiry.is_needed[at] { clashing.push(at) }
  }

  proof more_rules_clash(project, needed, clashing)
  prove every spared in clashing { not do_clash(project, clashing.filter(at => at != spared)) } by {
    others_can_be_kept(inquiry, spared, clashing.filter(at => at != spared))
  }

  clashing
}

// The needed rules and the first `unjudged` rules are the suspects, which can't all be kept.
type Inquiry {
  project: read Project,
  order: List<Size>,
  unjudged: Size,
  is_needed: List<Bool>,
  index: RuleIndex,
  last_dropped: Size,      // the spare rules that the latest search for a needed one went past
  unclear_count: Int = 0,  // the needed rules that took a pass through the whole song
}
  claim is_in_song_order(@project.rules, @order), is_complete(@project.rules, @order)
  claim @is_needed.size == @project.rules.size, @unjudged <= @is_needed.size
  claim @index.rules == @project.rules, @index.by_take.size == @project.takes.size

fn Inquiry.new(project: Project) -> Inquiry {
  claim identical(result.project, project), result.is_justified()

  order = in_song_order(project.rules)
  is_needed = List.filled(order.size, false)
  Inquiry {
    project,
    unjudged: order.size,
    last_dropped: order.size,
    index: RuleIndex(project, order),
    order,
    is_needed,
  }
}

// Returns the rule that's next to be judged.
fn Inquiry.next_rule(self) -> Rule? { @project.rules.get(@unjudged - 1) }

// Returns the needed rules and the first `count` rules, in song order.
fn Inquiry.needed_and_first(self, count: Size) -> List<Size> {
  claim is_in_song_order(@project.rules, result)
  claim every at: Size { result.has(at) == is_suspect(@is_needed, count, at) }

  var chosen = copy @order
  chosen.retain(at => at < count or @is_needed[at])
  chosen
}

fn Inquiry.can_keep(self, count: Size) -> Bool {
  claim if result {
    can_be_kept(@project, @is_needed, count, -1)
  } else {
    do_clash(@project, suspects(@is_needed, count, -1))
  }

  order = @needed_and_first(count)
  spec same = suspects(@is_needed, count, -1)
  prove if is_keepable(@project, order) { is_keepable(@project, same) } by {
    fewer_can_be_kept(@project, order, same)
  }

  prove if do_clash(@project, order) { do_clash(@project, same) }

  has_edit(@project, order)
}

// Finds the fewest unjudged rules that still clash with the needed ones. The last of those is
// needed too. Needed rules often come at a steady distance, as with a line for each bar of music,
// so this starts by going back as far as it did last time.
fn Inquiry.find_next_needed(edit self) {
  proved require @is_justified(), can_be_kept(@project, @is_needed, 0, -1)
  claim @is_justified()

  var keepable: Size = 0, stride = @last_dropped + 1
  before = @unjudged
  while @unjudged - keepable > 1 {
    middle = max((keepable + @unjudged) / 2, @unjudged - stride)
    if @can_keep(middle) { keepable = middle } else { (@unjudged, stride) = (middle, 2 * stride) }
  }

  @last_dropped = before - @unjudged
  @unjudged -= 1
  @is_needed[@unjudged] = true
  proof verdict_is_justified(old self, self)
}

// Judges rules one at a time, by routes that it works out once. It leaves the rest to
// `find_next_needed` as soon as one of these happens:
// 1. So many rules in a row are spare that halving them would be quicker.
// 2. An unclear rule turns out to be spare, and the routes may depend on it.
// 3. The count of unclear rules that were needed doubles. `routes.to_end` falls behind as rules are
//    dropped, which may be all that made them unclear, so it's time for new routes.
fn Inquiry.judge_in_turn(edit self) {
  proved require @is_justified()
  claim @is_justified()

  order = @needed_and_first(@unjudged)
  routes = Routes.new(@project, order)
  common = common_lengths(@project.rules, order)
  var effort = 0, exclusions = List<Span>()
  while @unjudged > 0 {
    if effort > @order.size { return }  // 1
    spec earlier = self
    at = @unjudged - 1
    verdict = match @project.rules[at] {
      :unusable(source, _) | :minimum(some(source), _) | :maximum(some(source), _) => {
        effort += @index.effort_for(source)
        @judge_by_take(at, source, routes, common.lengths, edit exclusions, proof_only(order))
      }
      :minimum(none, _) if at != common.minimum_at => Verdict.spare
      :maximum(none, _) if at != common.maximum_at => Verdict.spare
      else => Verdict.unclear
    }

    if verdict is :unclear and not @can_keep(at) { return }  // 2
    if verdict is not :spare { (@is_needed[at], effort) = (true, 0) }
    @unjudged = at
    proof verdict_is_justified(earlier, self)

    if verdict is :unclear {
      @unclear_count += 1
      if @unclear_count.count_ones() == 1 { return }  // 3
    }
  }
}

// Judges the rule at `at`, which is about this take alone. `exclusions` is room to work in.
fn Inquiry.judge_by_take(
  self,
  at: Size,
  source: Size,
  routes: Routes,
  common: Lengths,
  edit exclusions: List<Span>,
  order: ProofOnly<List<Size>>,
) -> Verdict {
  spec others = suspects(@is_needed, at, -1)
  proved require source < @project.takes.size
  proved require routes.is_within(@project, order), every other in others { order.has(other) }
  proved require are_within(common, @project.rules, order, no_take)
  claim if result is :needed { is_keepable(@project, others) }

  whole_song = Span { start: 0, end: @project.length() }
  stretch = if @project.rules[at] is :unusable(_, span) { span } else { whole_song }
  chosen = Suspects { is_needed: @is_needed, count: at }
  lengths = @index.lengths_of(source, chosen, common)
  @index.list_exclusions(source, chosen, edit exclusions)
  verdict = routes.judge(source, stretch, exclusions, lengths)
  prove if verdict is :needed { is_keepable(@project, others) } by {
    gap_makes_edit(@project, order, others, routes, source, exclusions, lengths)
  }

  verdict
}
