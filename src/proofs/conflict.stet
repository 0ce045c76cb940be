// Why no line of a conflict is spare. When a rule is found to be needed, the other suspects can be
// kept without it, and from then on there are only fewer of those.
part of conflict

spec fn can_be_kept(project: Project, is_needed: [Bool], count: Int, spared: Int) -> Bool {
  is_keepable(project, suspects(is_needed, count, spared))
}

spec fn Inquiry.is_justified(self) -> Bool {
  every at, is_needed in @is_needed {
    not is_needed or (at >= @unjudged and can_be_kept(@project, @is_needed, @unjudged, at))
  }
}

proof fn fewer_can_be_kept(project: Project, more: [Size], fewer: [Size]) {
  require is_keepable(project, more), every at in fewer { more.has(at) }
  claim is_keepable(project, fewer)

  fewer_rules_reach(project, more, fewer, project.boundaries[project.boundaries.size - 1], no_take)
}

// Some rules have been judged, and the first of them may have been found to be needed.
proof fn verdict_is_justified(earlier: Inquiry, later: Inquiry) {
  spec (project, first) = (earlier.project, later.unjudged)

  require earlier.is_justified(), identical(later.project, project), first < earlier.unjudged
  require every at, is_needed in later.is_needed {
    at == first or is_needed == earlier.is_needed[at]
  }

  require not later.is_needed[first] or can_be_kept(project, earlier.is_needed, first, -1)

  claim later.is_justified()

  prove every at, is_needed in later.is_needed {
    if is_needed { can_be_kept(project, later.is_needed, first, at) }
  } by {
    more = if at == first {
      suspects(earlier.is_needed, first, -1)
    } else {
      suspects(earlier.is_needed, earlier.unjudged, at)
    }

    fewer_can_be_kept(project, more, suspects(later.is_needed, first, at))
  }
}

proof fn others_can_be_kept(inquiry: Inquiry, spared: Size, others: [Size]) {
  require inquiry.is_justified(), is_suspect(inquiry.is_needed, 0, spared)
  require every at in others { at != spared and is_suspect(inquiry.is_needed, 0, at) }
  claim not do_clash(inquiry.project, others)

  fewer_can_be_kept(inquiry.project, suspects(inquiry.is_needed, inquiry.unjudged, spared), others)
  no_clash_if_keepable(inquiry.project, others)
}
