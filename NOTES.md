# Notes

## Open questions
- **Should a time that equals the song's length mean `end`?** Here it's rounded as any other time is.
  At 24 fps, `length 16.01` is 385 frames, but a beat, a pin's end or an unusable stretch's start at
  16.01 is frame 384. So `pin a 0 16.01` leaves the last frame unpinned, `unusable a 16.01 20` spoils
  it, and with that beat and no `min-shot`, the edit can end on a shot of one frame.
- **What should the CMX list do past 999 shots?** The format has no room for them. Here the event
  numbers get a fourth digit, with no warning, and a video editor may refuse that. The list could be
  refused, or its numbers could start again.

## Rules that must always hold
1. Every frame of my song is in exactly one shot, and every cut is on one of my beats.
2. I never see a frame that I marked unusable.
3. A take that I pinned is on screen for all of the time that I pinned it.
4. No shot is shorter than my minimum, not even the first or the last.
5. No edit that keeps those rules is cheaper, and the cost is the one that a plain search finds.
6. I'm told of a conflict only when no edit exists, and I'm told which of my lines clash.
7. Swapping in an alternative breaks none of those rules, and costs just what the list says.
8. At every beat, every outgoing shot is compared with every incoming one, even if it can't win.

## Other rules
- Beats, pins and `at` times go to the nearest frame, and a tie goes to the later one. The song's length
  and minimums round up. An unusable stretch grows outward to whole frames.
- Beats may be in any order, and two on the same frame count as one.
- A beat or a pin after the song's end is refused. An unusable stretch or an `at` may lie there.
- FROM and TO are compared after they're rounded, and TO has to be later. So an unusable stretch that
  starts at or after the song's end can't run to `end`, and one within a frame may be written backward.
- A take's `at` lines have to be in order, and at least a frame apart. Nothing is interpolated between them.
- A pin keeps a take on screen, and doesn't fix its cuts. Its shot may begin earlier or end later, so a
  pin needn't lie on beats.
- With no `min-shot` line, a shot may be as short as the gap between two beats. There's no longest shot,
  and a take costs no more for having been used, so one take may play for the whole song.
- If a penalty is set twice, or an `at` line gives a part twice, the later one counts.
- Prices are per frame, so at a higher frame rate, ratings weigh more against cuts.
- The same file always gives the same edit. Among equally cheap ones, working back from the last shot,
  the take that's declared first wins, and then the longer shot.
- An alternative's price assumes that no other shot is swapped.
- If a project has several conflicts, one is reported at a time.
- The CMX list uses non-drop timecode, and puts the song's first frame at 00:00:00:00 in the edit and in
  every take.
- A time can't be more than 2^40 frames, and a frame rate's terms can't be more than a million.
