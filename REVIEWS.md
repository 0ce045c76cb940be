# Reviews

## 2027-01-09, at 34094a7
I found one bug, in the CMX list's timecodes at an unusual frame rate. I found no wrong edit, price,
conflict or lead in frames, and no panic.

### Bug: just above a whole frame rate, the CMX list counts an extra frame in every second
Footage from a phone can average 30.01 frames a second. `fps 30.01` is refused with a message that suggests
a fraction, and the fraction is accepted. Run `roughcut --edl` on this:

    fps 3001/100
    length 4:00
    beats 3:00
    take a
    at 0 rating 9 framing wide subject 50 50
    take b
    at 0 rating 8 framing medium subject 50 50
    unusable a 3:01 end

- **The right answer.** The table rightly has the cut at 3:00.007, which is frame 5402 of 7203. Timecode at
  this rate has 30 frames to a second, as it does at 29.97, so the cut is at `00:03:00:02` and the end is at
  `00:04:00:03`. A refusal or a warning would do too. README.md names only rates above 100 and songs past
  24 hours as beyond the format.
- **What it did.** It put the cut at `00:02:54:08` and the end at `00:03:52:11`, with no warning and exit
  code 0. That's 31 frames to a second, and with `beats 5393f` it writes `00:02:53:30`. Read at 30, the cut
  is 5.8 s before its beat, and the last 7.7 s of the song have no picture, against rule 1 in NOTES.md.
- `30001/1000`, `90000/2999` and `24001/1000` go wrong in the same way. Whole rates, 23.976, 29.97 and 59.94
  are right. I had no video editor to import the list into.

### For the owner to decide
Each of these follows README.md or NOTES.md, but could hurt. Takes `a` and `b` are the two above.
1. **`--lead` can move no cut at all, and say nothing.** With `fps 24`, `length 12`, `beats 2 4 6 8 10` and
   `max-shot 2`, `--lead 2` leaves all five cuts on their beats. The last shot is at its longest, and each
   shot holds back the one before it. On bench/load.py's shoot with 100 takes, 4 of 90 cuts don't move. She
   has to find those herself. Should the list or a warning name them?
2. **A take that isn't in the edit can hold a cut back.** With `fps 24`, `length 4`, `beats 2`, a third take
   `c` rated 1, `unusable a 3 end` and `unusable c 0 2`, `--lead 2` leaves the cut at `00:00:02:00`, and
   `-a 0` moves it to `00:00:01:22`. On that shoot with `--lead 12`, 6 cuts are held back with `-a 3`, and 34
   with `-a 100`. The ticket asks for each cut to move.
3. **A limit that equals the gap between beats can be a conflict.** Limits round up, but beats go to the
   nearest frame, so some gaps come out a frame short. "Cut every bar", as `pace 0 end 2 2` with a beat every
   2 s of a minute at 29.97, has no edit. Nor has `pace 0 end 0.5 0.5` with a beat every 0.5 s at 25.
   `min-shot` rules those gaps out too. README.md warns only of the last shot's being a frame too long,
   which I saw as well.
4. **A lead shows frames that weren't priced.** If the incoming take is rated 0 until the beat, `--lead 12`
   shows 12 of those frames, at the same cost. Only `unusable` keeps them out.
5. **Above 100 frames a second, the list is malformed with no warning.** At 120 it has `00:00:01:118`.
   Hours go past 23 in the same way.
6. **A file that's cut short is often still a project.** 112 of the 635 ways to cut examples/rooftop.txt
   short give an edit, without whatever rules were lost. The format has no last line to look for.
7. **Paced projects of 5,000 takes can be slow.** My worst conflict took 14 s, and an edit with equal ratings
   and `penalty jump 0` took 10 s. With 300 takes, nothing took more than 0.4 s.

### What I tried
- 12,000 projects with tight rules and many ties, against a plain search of my own: the cost, each
  alternative's price, conflicts with no spare line, and every rule under a lead. Also 4,000 new seeds of
  test/random_projects.py.
- 30,000 damaged files, each with and without the shortcut for `at` lines, and again cut short. About 4,000
  were still valid. The two readings always agreed.
- 4,000 large layouts of rules with 300 takes and 700 with 5,000, most of them conflicts, of up to a million
  lines. A lead with up to 5,000 alternatives for each shot took a second at most.
- Without `--lead`, the big shoot prints the same as before the ticket, paced or not, and is no slower.
- Odd values of `--lead` and `-a`, songs of 2^40 frames, lists around 999 shots, odd names, other encodings
  and line endings, input a byte at a time, a link, the same file twice, its own output as input, and a full
  or closed output.

## 2027-01-09, a second look, at 28860d4
I looked where the review above didn't, and found no new bug. Its bug at `fps 3001/100` is still there.

### For the owner to decide
Takes `a` and `b` are the two above. The numbers go on from that list.

8. **An unusable stretch that ends on a beat can keep its take out until the next beat.** With `fps 23.976`,
   `length 60`, `beats 10 20 30 40 50` and `unusable a 0 30`, the better take comes in at 0:39.998, with no
   warning. At 24 it comes in at 0:30. The beat is frame 719, and the stretch grows outward to 720. For the same
   reason, `pin b 0 10` with `unusable b 10 end` is a conflict. That follows NOTES.md, but a beat's own time is
   the natural thing to write. Should a stretch's edge that's written as a beat's time mean that beat?
9. **In a long set with a `pace` line for every bar, a conflict can take minutes.** This one took 3 to 4 minutes:

       { echo fps 24; echo length 3600; echo beats $(seq 0.5 0.5 3600); echo min-shot 2
         for t in a b c; do echo take $t; echo at 0 rating 9 framing wide subject 50 50; done
         for s in $(seq 0 2 3598); do echo pace $s $((s + 2)) 0 2; done
         echo pin a 3595 3597; } | roughcut

   Without the pin, it gets an edit in 0.08 s. The same conflict takes 0.09 s in a song of 5 minutes, 0.7 s in 10
   and 25 s in 30. I don't count it as a bug, since SPEC.md is about one song, and it took lines that force
   every shot's length. One `pace 0 end 0 2` is answered at once, and paces that vary by the bar in a second.
   It's a bug if whole concerts are meant to work.
10. **`--lead` is slow on a long list with very many rules.** For 90 minutes, 12,638 shots and 300,000 `unusable`
    lines, `--lead 2` took 37 s, and `--edl` alone 0.4 s. For a song with 167,000 lines, it's 0.5 s against 0.1 s.
11. **A comment can swallow a rule, with no warning.** If a file's last line has a comment and no newline, then
    README.md's `(cat FILE; echo 'pin singer 7 9') | roughcut` gives an edit without the pin. A rule is also
    lost after a comment that ends in a lone carriage return, or in U+2028, which some editors show as a new line.
12. **A take that starts late may be out of sync in the CMX list.** README.md says to write `unusable a 0 4` for
    it, and the list then asks for its source from `00:00:04:00`. If the clip's own timecode starts at zero,
    that's 4 s off. NOTES.md has the assumption, README.md doesn't, and no line gives a take an offset.

### What I tried
- 9,000 projects against a plain search of my own, for the cost and for which edit wins a tie. They had up to
  400 beats, or up to 2,049 takes, on each side of the counts where the vector code changes. Four more had about
  65,536 takes.
- 900 of those again under valgrind, which has no AVX-512. They printed the same, with no memory error.
- 60,000 timed projects with a `pace` or a pin for every bar, a beat on every frame, `unusable` lines by the
  frame, songs of up to 90 minutes, or up to 5,000 takes. None panicked. One ran past a minute, for 4 minutes in
  all, and led to point 9. A five-minute song with 300 takes took 13 s at worst, with 166,000 `unusable` lines.
- 600 files with thousands of `at` lines, in many spacings and among long runs of blank lines and comments.
  A fault or a conflict that I planted always got the right line numbers.
- A comment line of 64 MB, pipes that don't block, a terminal, input that fails partway, a closed input, odd file
  names, repeated flags, and takes named in Chinese or by emoji.
