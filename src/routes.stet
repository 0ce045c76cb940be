// Finds where shots can get to under some of a project's rules, and judges by that whether a
// conflict needs a rule about one take, without another pass through the song.
part proofs/routes

import ./arrivals { Arrival, Placed, are_in_order, between, has_start }
import ./availability { Availability, is_in_song_order, reachable }
import ./mirror { arrivals_from_end, is_finishing }
import ./pacing { Pacer, Starts }
import ./project { Frame, Pace, Project, Rule, Span, are_rising, max_frame }
import ./runs { fewer_rules_reach, is_keepable, is_reached, runs_join, terms_of }
import ./take_limits { Lengths, are_by_start, are_within, has_exclusions }
import ./validity

// The boundaries that shots can get to from the start of the song, and two kinds of goal for one
// more shot.
pub type Routes {
  from_start: List<Arrival>,
  to_end: List<Goal>,      // from these, other shots can get to the end of the song
  shortfalls: List<Goal>,  // a shot to one of these would add to `from_start`
}

// A boundary that's worth getting to with any take but `except`.
data Goal {
  frame: Frame,
  except: Size?,
  paced: Starts,  // where the paces let a shot to here start
}

Goal is Placed {
  fn place(self) -> Frame { @frame }
}

// Only the rules in `order` count. This takes two passes through the song.
pub fn Routes.new(project: Project, order: [Size]) -> Routes {
  proved require is_in_song_order(project.rules, order)
  claim result.is_within(project, order)

  forward = Availability.new(project.takes.size, project.rules, order)
  may_repeat = not forward.is_capped
  from_end = arrivals_from_end(project, order, may_repeat)
  pacer = copy forward.pacer
  from_start = reachable(project.boundaries, forward, may_repeat)
  Routes {
    to_end: ways_to_end(from_end, project.length(), pacer),
    shortfalls: shortfalls(project.boundaries, from_start, pacer),
    from_start,
  }
}

// If only one take can go on from a boundary, a shot of that same take can't come before it.
fn ways_to_end(from_end: [Arrival], length: Frame, take pacer: Pacer) -> List<Goal> {
  proved require are_in_order(from_end), pacer.now == 0
  claim are_in_order(result)
  claim every goal in result {
    keeps_paces(goal, old pacer.paces) and any arrival in from_end {
      goal.frame == length - arrival.frame and goal.except == arrival.only
    }
  }

  var goals = List<Goal>()
  goals.reserve(from_end.size)
  for at, arrival in reverse from_end {
    invariant pacer.now == if at == from_end.size { 0 } else { length - from_end[at].frame }

    goals.push(goal_at(length - arrival.frame, arrival.only, edit pacer))
  }

  goals
}

// A shot adds something at a boundary that no take gets to, or that only one other take does.
fn shortfalls(boundaries: [Frame], from_start: [Arrival], take pacer: Pacer) -> List<Goal> {
  proved require are_rising(boundaries), pacer.now == 0
  claim are_in_order(result)

  var goals = List<Goal>(), rest = from_start
  for at, frame in boundaries {
    invariant are_in_order(goals), pacer.now <= if at == 0 { 0 } else { boundaries[at - 1] }
    invariant every done in goals { at > 0 and done.frame <= boundaries[at - 1] }

    if rest is [arrival, ..] and arrival.frame == frame {
      if arrival.only is not none { goals.push(goal_at(frame, arrival.only, edit pacer)) }
      rest = rest[1..]
    } else {
      goals.push(goal_at(frame, none, edit pacer))
    }
  }

  goals
}

inline fn goal_at(frame: Frame, except: Size?, edit pacer: Pacer) -> Goal {
  proved require frame >= pacer.now
  claim result.frame == frame, result.except == except, keeps_paces(result, pacer.paces)
  claim pacer.now == frame, pacer.paces == old pacer.paces

  pacer.advance(frame)
  proof pacing.says_what_is_paced(pacer)
  Goal { frame, except, paced: pacer.starts }
}

pub type Verdict = needed | spare | unclear

// Judges a rule that limits one take's shots in `stretch`, given the exclusions and the lengths
// that the other rules set for that take. It's needed if a shot through the stretch joins the start
// of the song to the end, and spare if no such shot gets anywhere new.
pub fn Routes.judge(
  self,
  source: Size,
  stretch: Span,
  exclusions: [Span],
  lengths: Lengths,
) -> Verdict {
  proved require are_by_start(exclusions), are_in_order(@from_start), are_in_order(@to_end)
  proved require lengths.minimum >= 1
  claim if result is :needed { @has_gap(source, exclusions, lengths) }

  var verdict = Verdict.spare, free_from: Frame = 0
  for next in 0..=exclusions.size {
    invariant verdict is not :needed,
      every done in 0..min(next, exclusions.size) { exclusions[done].end <= free_from }

    free_until = exclusions.get(next)?.start else max_frame
    if free_from < stretch.end and stretch.start < free_until {
      starts = between(@from_start, free_from, free_until)
      if (starts.first(), starts.last()) is (some(first), some(last)) {
        soonest = max(first.frame + lengths.minimum, stretch.start + 1)
        latest = min(last.frame + lengths.maximum, free_until)
        if has_shot_to(between(@to_end, soonest, latest), source, lengths, starts) {
          return :needed
        }

        if has_shot_to(between(@shortfalls, soonest, latest), source, lengths, starts) {
          verdict = :unclear
        }
      }
    }

    if exclusions.get(next) is some(exclusion) { free_from = max(free_from, exclusion.end) }
  }

  verdict
}

// Says whether a shot of this take can run from one of `starts` to one of `goals`, where neither
// rules it out. Exclusions are left to the caller.
fn has_shot_to(goals: [Goal], source: Size, lengths: Lengths, starts: [Arrival]) -> Bool {
  proved require are_in_order(starts), lengths.minimum >= 1
  claim if result {
    any start in starts {
      any goal in goals { fits(source, lengths, start, goal) }
    }
  }

  goals.any(goal => {
    allowed = goal.paced.narrowed(goal.frame, lengths.minimum, lengths.maximum)
    goal.except != source and has_start(starts, source, allowed)
  })
}
