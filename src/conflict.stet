// Explains why a project has no edit.
//
// It goes from the last rule to the first, and drops each one that the conflict can do without. A
// conflict may take a line for every take, so most lines are judged by looking at just their take.
import ./availability {
  Availability, do_clash, has_edit, in_song_order, is_in_song_order, more_rules_clash, reachable,
}
import ./project { Frame, Project, Rule, Span, are_rising, boundaries_rise, max_frame }

// Returns the positions, in rising order, of some rules that no edit can keep together. None of
// them is spare: without any one, the others could be kept. The project may have other conflicts
// too.
pub fn clashing_rules(project: Project) -> List<Size> {
  claim do_clash(project, result)

  var inquiry = Inquiry.new(project)
  if inquiry.can_keep(inquiry.unjudged) { panic("the search missed an edit") }
  while inquiry.can_keep(0) {
    invariant identical(inquiry.project, project)

    inquiry.find_next_needed()
    inquiry.judge_by_take()
  }

  spec needed = inquiry.needed_and_first(0)
  var clashing = List<Size>()
  for at in 0..project.rules.size {
    invariant every earlier in 0..at {
      earlier < inquiry.is_needed.size and (not inquiry.is_needed[earlier] or clashing.has(earlier))
    }

    if inquiry.is_needed[at] { clashing.push(at) }
  }

  proof more_rules_clash(project, needed, clashing)
  clashing
}

// The needed rules and the first `unjudged` rules are the suspects, which can't all be kept.
type Inquiry {
  project: read Project,
  order: List<Size>,
  unjudged: Size,
  is_needed: List<Bool>,
  unusable: List<List<Size>>,  // the rules of that kind for each take
  pins: List<Size>,
}
  claim is_in_song_order(@project.rules, @order)

fn Inquiry.new(project: Project) -> Inquiry {
  order = in_song_order(project.rules)
  var unusable = List.filled(project.takes.size, List<Size>()), pins = List<Size>()
  for at in order {
    match project.rules[at] {
      :unusable(source, _) => unusable[source].push(at)
      :pin(_, _) => pins.push(at)
      :minimum(_, _) => {}
    }
  }

  is_needed = List.filled(order.size, false)
  Inquiry { project, unjudged: order.size, order, is_needed, unusable, pins }
}

// Returns the needed rules and the first `count` rules, in song order.
fn Inquiry.needed_and_first(self, count: Size) -> List<Size> {
  claim is_in_song_order(@project.rules, result)
  claim every at in result { at < count or (at < @is_needed.size and @is_needed[at]) }

  @order.filter(at => at < count or @is_needed[at])
}

fn Inquiry.can_keep(self, count: Size) -> Bool { has_edit(@project, @needed_and_first(count)) }

// Finds the fewest unjudged rules that still clash with the needed ones. The last of those is
// needed too.
fn Inquiry.find_next_needed(edit self) {
  var keepable: Size = 0
  while @unjudged - keepable > 1 {
    middle = (keepable + @unjudged) / 2
    if @can_keep(middle) { keepable = middle } else { @unjudged = middle }
  }

  @unjudged -= 1
  @is_needed[@unjudged] = true
}

// Judges unusable stretches until one is unclear, or so many in a row are spare that halving them
// would be quicker.
fn Inquiry.judge_by_take(edit self) {
  reach = Reach.new(@project, @needed_and_first(@unjudged))
  var effort = 0, bars = List<Span>()
  while @unjudged > 0 and effort <= @order.size {
    at = @unjudged - 1
    :unusable(source, span) = @project.rules[at] else return
    @list_bars(source, at, edit bars)
    match reach.judge(source, span, bars) {
      :needed => (@is_needed[at], effort) = (true, 0)
      :spare => effort += @unusable[source].size + @pins.size
      :unclear => return
    }

    @unjudged = at
  }
}

// Lists where the needed rules and the first `count` rules keep a take off screen, in song order.
fn Inquiry.list_bars(self, source: Size, count: Size, edit bars: List<Span>) {
  bars.clear()
  for positions in [@unusable[source][..], @pins[..]] {
    for at in positions {
      if at >= count and not @is_needed[at] { continue }
      match @project.rules[at] {
        :unusable(_, span) => bars.push(span)
        :pin(pinned, span) if pinned != source => bars.push(span)
        else => {}
      }
    }
  }

  bars.sort_by(bar => bar.start)
}

// Under some rules, the boundaries that shots can get to from the start of the song, and those from
// which they can get to its end.
data Reach {
  boundaries: [Frame],
  from_start: List<Frame>,
  to_end: List<Frame>,
  minimums: List<Frame>,
}

fn Reach.new(project: Project, order: [Size]) -> Reach {
  proved require is_in_song_order(project.rules, order)

  proof boundaries_rise(project)
  (take_count, length) = (project.takes.size, project.length())
  forward = Availability.new(take_count, project.rules, order)
  mirrored = order.filter_map(at => mirror_rule(project.rules[at], length))
  mirrored_order = in_song_order(mirrored)
  backward = Availability.new(take_count, mirrored, mirrored_order)
  Reach {
    boundaries: project.boundaries,
    minimums: forward.minimums,
    from_start: reachable(project.boundaries, forward),
    to_end: mirror(reachable(mirror(project.boundaries, length), backward), length),
  }
}

type Verdict = needed | spare | unclear

// Judges an unusable stretch, given the other bars on its take. It's needed if a shot through it
// joins the start of the song to the end, and spare if no such shot gets anywhere new.
fn Reach.judge(self, source: Size, stretch: Span, bars: [Span]) -> Verdict {
  var verdict = Verdict.spare, free_from: Frame = 0
  for next in 0..=bars.size {
    free_until = bars.get(next)?.start else max_frame
    if free_from < stretch.end
        and stretch.start < free_until
        and between(@from_start, free_from, free_until).first() is some(start) {
      soonest = start + @minimums[source]
      if not between(@to_end, soonest, free_until).is_empty() { return :needed }
      ends = between(@boundaries, soonest, free_until)
      if ends.size > between(@from_start, soonest, free_until).size { verdict = :unclear }
    }

    if bars.get(next) is some(bar) { free_from = max(free_from, bar.end) }
  }

  verdict
}

// Returns the frames from `first` to `last`, both included.
fn between(frames: [Frame], first: Int, last: Int) -> [Frame] {
  later = frames[frames.partition_point(frame => frame < first)..]
  later[..later.partition_point(frame => frame <= last)]
}

// These give the frames and the rules of the song played backward.
fn mirror(frames: [Frame], length: Frame) -> List<Frame> {
  claim result.size == frames.size
  claim every at, frame in result { frame == length - frames[frames.size - 1 - at] }

  List.filled_by(frames.size, at => length - frames[frames.size - 1 - at])
}

fn mirror_rule(rule: Rule, length: Frame) -> Rule? {
  match rule {
    :unusable(source, span) => :unusable(source, try mirror_span(span, length))
    :pin(source, span) => :pin(source, try mirror_span(span, length))
    :minimum(_, _) => rule
  }
}

fn mirror_span(span: Span, length: Frame) -> Span? {
  if span.start >= length { return none }
  Span { start: length - min(span.end, length), end: length - span.start }
}
