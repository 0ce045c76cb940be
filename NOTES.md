# Notes

## Open questions
- **Does a pin fix a shot's cuts?** Here it doesn't. The pinned take is on screen for all of the
  pinned time, and its shot may begin earlier or end later, so a pin needn't lie on beats.
- **Should shots have a longest length, or should a take that's been used cost more?** SPEC.md has
  neither, so a take that's rated best throughout plays for the whole song, and the edit may return
  to one take often.
- **What is jarring, and how much?** SPEC.md gives no prices. The ones in README.md are a guess,
  which a project can override.

## Rules that must always hold
1. Every frame of my song is in exactly one shot, and every cut is on one of my beats.
2. I never see a frame that I marked unusable.
3. A take that I pinned is on screen for all of the time that I pinned it.
4. No shot is shorter than my minimum, not even the first or the last.
5. No edit that keeps those rules is cheaper, and the cost is the one that a plain search finds.
6. I'm told of a conflict only when no edit exists, and I'm told which of my lines clash.
7. Swapping in an alternative breaks none of those rules, and costs just what the list says.
