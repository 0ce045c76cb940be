// Why a run of shots through the mirrored song is a run to the end of the real one.
part of mirror

spec fn finishes_from(project: Project, order: [Size], frame: Int, previous: Int) -> Bool {
  length = project.boundaries[project.boundaries.size - 1]
  can_finish(terms_of(project, order), frame, length, previous)
}

// A shot of any take but `except` may end at this boundary, and be followed to the end of the song.
pub spec fn is_finishing(project: Project, order: [Size], frame: Int, except: Size?) -> Bool {
  (any boundary in project.boundaries { boundary == frame })
    and every previous in 0..project.takes.size {
      (except is some(other) and other == previous)
        or finishes_from(project, order, frame, previous)
    }
}

spec fn is_mirror(project: Project, order: [Size], terms: Terms) -> Bool {
  length = project.boundaries[project.boundaries.size - 1]
  terms.take_count == project.takes.size
    and terms.may_repeat == terms_of(project, order).may_repeat
    and is_complete(terms.rules, terms.order)
    and (every frame in terms.boundaries {
      any boundary in project.boundaries { frame == length - boundary }
    })
    and every at in order {
      at < project.rules.size
        and (mirror_rule(project.rules[at], length) is not some(rule) or terms.rules.has(rule))
    }
}

proof fn mirror_lets(
  project: Project,
  order: [Size],
  terms: Terms,
  source: Int,
  start: Int,
  end: Int,
) {
  spec length = project.boundaries[project.boundaries.size - 1]

  require is_mirror(project, order, terms),
    0 <= start < end <= length,
    all_let(terms.rules, terms.order, source, start, end)

  claim all_let(project.rules, order, source, length - end, length - start)
}

proof fn mirror_finishes(project: Project, order: [Size], terms: Terms, frame: Int, next: Int) {
  spec length = project.boundaries[project.boundaries.size - 1]

  require is_mirror(project, order, terms), can_reach(terms, frame, next)

  claim finishes_from(project, order, length - frame, next)
  claim any boundary in project.boundaries { boundary == length - frame }

  decreases frame

  prove every source in 0..terms.take_count {
    every start in 0..frame {
      if has_shot(terms, source, start, frame)
          and (terms.may_repeat or source != next)
          and can_reach(terms, start, source) {
        finishes_from(project, order, length - frame, next)
      }
    }
  } by {
    mirror_finishes(project, order, terms, start, source)
    mirror_lets(project, order, terms, source, start, frame)
  }
}

proof fn mirrored_arrivals_finish(
  project: Project,
  order: [Size],
  terms: Terms,
  from_end: [Arrival],
) {
  spec length = project.boundaries[project.boundaries.size - 1]

  require is_mirror(project, order, terms), every arrival in from_end { is_reached(terms, arrival) }

  claim every arrival in from_end {
    is_finishing(project, order, length - arrival.frame, arrival.only)
  } by {
    prove every previous in 0..project.takes.size {
      if can_reach(terms, arrival.frame, previous) {
        finishes_from(project, order, length - arrival.frame, previous)
      }
    } by {
      mirror_finishes(project, order, terms, arrival.frame, previous)
    }
  }
}
