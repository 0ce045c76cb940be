// Plays the song backward, to find the boundaries from which shots can get to its end.
part proofs/mirror

import ./arrivals { Arrival, are_in_order }
import ./availability { Availability, all_let, in_song_order, is_complete, reachable, terms_on }
import ./project { Frame, Pace, Project, Rule, Span }
import ./runs { Terms, can_finish, can_reach, has_shot, is_reached, terms_of }

// Returns where runs of shots get to from the end of the song, under the rules in `order`. Their
// frames count back from there.
pub fn arrivals_from_end(project: Project, order: [Size], may_repeat: Bool) -> List<Arrival> {
  proved require every at in order { at < project.rules.size }
  proved require may_repeat == terms_of(project, order).may_repeat
  claim are_in_order(result)
  claim every arrival in result {
    is_finishing(project, order, project.length() - arrival.frame, arrival.only)
  }

  length = project.length()
  boundaries = mirror(project.boundaries, length)
  rules = order.filter_map(at => mirror_rule(project.rules[at], length))
  backward_order = in_song_order(rules)
  backward = Availability.new(project.takes.size, rules, backward_order)
  spec terms = terms_on(backward, boundaries, may_repeat)
  found = reachable(boundaries, backward, may_repeat)
  proof mirrored_arrivals_finish(project, order, terms, found)
  found
}

fn mirror(frames: [Frame], length: Frame) -> List<Frame> {
  claim result.size == frames.size
  claim every at, frame in result { frame == length - frames[frames.size - 1 - at] }

  List.filled_by(frames.size, at => length - frames[frames.size - 1 - at])
}

fn mirror_rule(rule: Rule, length: Frame) -> Rule? {
  claim never panics

  match rule {
    :unusable(source, span) => :unusable(source, try mirror_span(span, length))
    :pin(source, span) => :pin(source, try mirror_span(span, length))
    :minimum(_, _) | :maximum(_, _) => rule
    :pace(pace) => :pace(Pace { ..pace, span: try mirror_span(pace.span, length) })
  }
}

fn mirror_span(span: Span, length: Frame) -> Span? {
  if span.start >= length { return none }
  Span { start: length - min(span.end, length), end: length - span.start }
}
