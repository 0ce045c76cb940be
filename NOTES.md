# Notes

## Open questions
- **May the search skip cuts that can't win?** SPEC.md says that every outgoing shot is compared with
  every incoming one, so here each pair has a lane. That's about a third of the time with 300 takes,
  and four fifths with 5,000. Most outgoing shots are too far behind to win, and leaving those out
  would change no answer.
- **Does a pin fix a shot's cuts?** Here it doesn't. The pinned take is on screen for all of the
  pinned time, and its shot may begin earlier or end later, so a pin needn't lie on beats.
- **Should shots have a longest length, or should a take that's been used cost more?** SPEC.md has
  neither, so a take that's rated best throughout plays for the whole song, and the edit may return
  to one take often.
- **What is jarring, and how much?** SPEC.md gives no prices. The ones in README.md are a guess,
  which a project can override.
- **Should a time that equals the song's length mean `end`?** Here it's rounded as any other time is.
  At 24 fps, `length 16.01` is 385 frames, but a beat, a pin's end or an unusable stretch's start at
  16.01 is frame 384. So `pin a 0 16.01` leaves the last frame unpinned, `unusable a 16.01 20` spoils
  it, and with that beat and no `min-shot`, the edit can end on a shot of one frame.
- **Should a neighbor's take be offered as an alternative?** SPEC.md wants alternatives for each shot.
  Here a swap never removes a cut, so an edit that cuts between two takes has none.
- **What should the CMX list do past 999 shots?** The format has no room for them. Here the event
  numbers get a fourth digit, with no warning, and a video editor may refuse that. The list could be
  refused, or its numbers could start again.

## Rules that must always hold
1. Every frame of my song is in exactly one shot, and every cut is on one of my beats.
2. I never see a frame that I marked unusable.
3. A take that I pinned is on screen for all of the time that I pinned it.
4. No shot is shorter than my minimum, not even the first or the last.
5. No edit that keeps those rules is cheaper, and the cost is the one that a plain search finds.
6. I'm told of a conflict only when no edit exists, and I'm told which of my lines clash.
7. Swapping in an alternative breaks none of those rules, and costs just what the list says.

## Other rules
- Beats, pins and `at` times go to the nearest frame, and a tie goes to the later one. The song's length
  and minimums round up. An unusable stretch grows outward to whole frames.
- Beats may be in any order, and two on the same frame count as one.
- A beat or a pin after the song's end is refused. An unusable stretch or an `at` may lie there.
- FROM and TO are compared after they're rounded, and TO has to be later. So an unusable stretch that
  starts at or after the song's end can't run to `end`, and one within a frame may be written backward.
- A take's `at` lines have to be in order, and at least a frame apart. Nothing is interpolated between them.
- With no `min-shot` line, a shot may be as short as the gap between two beats.
- If a penalty is set twice, or an `at` line gives a part twice, the later one counts.
- Prices are per frame, so at a higher frame rate, ratings weigh more against cuts.
- The same file always gives the same edit. Among equally cheap ones, working back from the last shot,
  the take that's declared first wins, and then the longer shot.
- An alternative is never the take of the shot before or after, since that would remove a cut. Its price
  assumes that no other shot is swapped.
- If a project has several conflicts, one is reported at a time.
- The CMX list uses non-drop timecode, and puts the song's first frame at 00:00:00:00 in the edit and in
  every take.
- A time can't be more than 2^40 frames, and a frame rate's terms can't be more than a million.
