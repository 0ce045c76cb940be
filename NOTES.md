# Notes

## Open questions
None.

## Rules that must always hold
1. Every frame of my song is in exactly one shot, and every cut is on one of my beats, unless I ask for a lead.
2. I never see a frame that I marked unusable.
3. A take that I pinned is on screen for all of the time that I pinned it.
4. No shot is shorter than my minimum or longer than my longest, not even the first or the last, nor a
   pinned one. No shot breaks the pace of a section, and two shots in a row are never of the same take.
5. No edit that keeps those rules is cheaper, and the cost is the one that a plain search finds.
6. I'm told of a conflict only when no edit exists, and I'm told which of my lines clash. None of
   those is spare.
7. Swapping in an alternative breaks none of those rules, and costs just what the list says.
8. At every beat, every outgoing shot is compared with every incoming one, even if it can't win.
9. `--lead N` changes only the times in the CMX list, where a cut may be up to N frames before its beat, but
   no more, and never after it. Rules 1 to 4 still hold for the frames that the list shows, with its
   alternatives too, and prices are still worked out on the beats. I'm warned of every cut that gets less
   than its lead, and of no other.
10. Writing my song's length as a beat, or as the end of a pin or a section, gives the same edit as writing
    `end`. A stretch that starts once the song is over never changes my edit, and one that starts any earlier
    is never shown.
11. A stretch whose TO is before its FROM, exactly as I wrote them, is refused, unless that TO is `end`.
12. Read at the nearest whole rate, each timecode names its frame.
13. A comment never swallows what my editor shows as the next line. Such a file is refused.

## Other rules
Reading the file
- An `at` time goes to the nearest frame, as does either end of a pin or a section that's before the song's
  length. A time that's halfway goes to the later frame. A `min-shot` rounds up, and an unusable stretch grows
  outward to whole frames.
- Once FROM and TO are rounded, TO has to be later. So a pin or a section that starts at the song's length is
  refused, and an unusable stretch with equal times spoils the frame that they're inside, or is refused if
  they're on a frame's edge. The one exception is a stretch that starts once the song is over, even at `end`,
  and runs to `end`.
- A time can't be more than 2^40 frames, and a frame rate's terms can't be more than a million.
- A `beats`, `pin`, `pace` or `unusable` line above the `length` line is refused.
- Beats may be in any order, and two on the same frame count as one.
- A take's `at` lines have to be in order, and at least a frame apart, and may lie after the song's end.
  Nothing is interpolated between them.
- As a limit on a shot, `end` is the song's length, and a conflict shows it in frames. So a SHORTEST that's
  longer than the song is refused if its LONGEST is `end`.
- A `max-shot` that's below a `min-shot` isn't refused. It keeps its takes out of the edit, which may be
  a conflict.
- If a penalty is set twice, or an `at` line gives a part twice, the later one counts.
- After a line break in a comment, a second `#` is text, and so is any space but the plain one, such as a
  no-break space. If the words before that comment have a fault too, theirs is the one that's reported.

Choosing the edit
- A pin keeps a take on screen, and doesn't fix its cuts. Its shot may begin earlier or end later, so a
  pin needn't lie on beats.
- With no `min-shot` line, a shot may be as short as the gap between two beats. A take costs no more
  for having been used.
- Prices are per frame, so at a higher frame rate, ratings weigh more against cuts.
- The same file always gives the same edit. Among equally cheap ones, working back from the last shot,
  the take that's declared first wins, and then the longer shot.
- If a project has several conflicts, one is reported at a time.

Writing the CMX list
- The list puts the song's first frame at 00:00:00:00 in the edit.
- If a shot is shorter than the lead, the cut out of it may come before the beat of the cut into it.
- Past 999 shots, the list's event numbers get more digits.
- There are no warnings if the list couldn't be written. A shot's number in a lead's warning has no commas.
