# Notes

## Open questions
- **Should the CMX list also warn when a timecode doesn't fit?** Here it only warns about the number of
  shots. Above 100 frames a second, a timecode's frames get a third digit, as in `00:00:00:119`, and its
  hours go on past 23. A video editor may refuse either.

## Rules that must always hold
1. Every frame of my song is in exactly one shot, and every cut is on one of my beats.
2. I never see a frame that I marked unusable. A stretch that starts once the song is over never changes
   my edit, and one that starts any earlier is never shown.
3. A take that I pinned is on screen for all of the time that I pinned it.
4. No shot is shorter than my minimum, not even the first or the last.
5. No edit that keeps those rules is cheaper, and the cost is the one that a plain search finds.
6. I'm told of a conflict only when no edit exists, and I'm told which of my lines clash.
7. Swapping in an alternative breaks none of those rules, and costs just what the list says.
8. At every beat, every outgoing shot is compared with every incoming one, even if it can't win.
9. Writing my song's length as a beat, or as a pin's end, gives the same edit as writing `end`.

## Other rules
- `at` times go to the nearest frame, as do beats and pins before the song's length, and a tie goes to
  the later one. The length and minimums round up. An unusable stretch grows outward to whole frames.
- Beats may be in any order, and two on the same frame count as one.
- An unusable stretch or an `at` may lie after the song's end.
- FROM and TO are compared after they're rounded, and TO has to be later. So a pin that starts at the
  song's length is refused, and an unusable stretch within a frame may be written backward. The one
  exception is a stretch that starts once the song is over, even at `end`, and runs to `end`.
- A `beats`, `pin` or `unusable` line above the `length` line is refused.
- A take's `at` lines have to be in order, and at least a frame apart. Nothing is interpolated between them.
- A pin keeps a take on screen, and doesn't fix its cuts. Its shot may begin earlier or end later, so a
  pin needn't lie on beats.
- With no `min-shot` line, a shot may be as short as the gap between two beats. There's no longest shot,
  and a take costs no more for having been used, so one take may play for the whole song.
- If a penalty is set twice, or an `at` line gives a part twice, the later one counts.
- Prices are per frame, so at a higher frame rate, ratings weigh more against cuts.
- The same file always gives the same edit. Among equally cheap ones, working back from the last shot,
  the take that's declared first wins, and then the longer shot.
- An alternative's price assumes that no other shot is swapped.
- If a project has several conflicts, one is reported at a time.
- The CMX list uses non-drop timecode, and puts the song's first frame at 00:00:00:00 in the edit and in
  every take.
- Past 999 shots, the list's event numbers get more digits. The warning comes after the list, and not
  at all if the list couldn't be written.
- A time can't be more than 2^40 frames, and a frame rate's terms can't be more than a million.
