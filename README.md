# roughcut

roughcut makes the first edit of a music video. You have many takes of one song, all in sync with it. In a text
file, you say where the beats are, how good each take is as it goes on, and what must or mustn't be shown.
roughcut chooses which take to show between the beats, favoring good footage and avoiding jarring cuts. It
prints the shots with alternatives for each, as a table or as a list that a video editor can import. It never
opens the footage itself.

It's proved that no edit which keeps your rules is cheaper, by the [prices](#prices) below, and every edit is
checked against your rules before it's printed. Reading your file and printing the answer are mostly only tested.
[The last section](#whats-proved-and-whats-tested) says just which is which.

## Your first project
Build the program with Stet, from the top of this repository.

    $ stet build -o tmp/roughcut

A project is a text file. This one has three takes of an eight-second song, which may be cut every two seconds.

    $ cat examples/first.txt
    fps 24
    length 8
    beats 2 4 6
    take band
      at 0 rating 8 framing medium subject 50 50
    take singer
      at 0 rating 6 framing close subject 50 40
      at 4 rating 10
    take drums
      at 0 rating 5 framing full subject 40 50
    unusable singer 6.5 end   # the camera stopped early

Each `at` line describes the take above it from that time on: a rating out of 10, the size of the picture, and
where the subject is. The singer gets better at 4 seconds, but her take can't be used after 6.5. Give the file
to roughcut, and it shows her from the beat at 4 to the beat at 6.

    $ tmp/roughcut examples/first.txt
    shot      time   in  out  take    cut  footage  alternatives
       1  0:00.000    0   96  band      0      192  drums +298
       2  0:04.000   96  144  singer   30        0  drums +240
       3  0:06.000  144  192  band     30       96  drums +154
    3 shots, 192 frames, cost 348

A shot runs from frame `in` up to, but not including, frame `out`. `cut` is the price of the cut into it, and
`footage` is the price of its frames. The edit is the one whose prices add up to the least.

An alternative shows what swapping that one shot would add, and `-a N` offers up to N of them in place of three.
The take of the shot before or after is never an alternative, since that would remove a cut. So a shot can have
none, and it then shows `-`.

To make your own project, copy this file and change its lines. When you like the edit, add `--edl` to
[take it to a video editor](#taking-the-edit-to-a-video-editor).

## The project file
Begin with `fps` and `length`, and declare a take before naming it. A word that starts with `#` begins a
comment, which runs to the next newline.

| Line | Meaning |
|-|-|
| `fps RATE` | A whole number, a fraction such as `24000/1001`, or `23.976`, `29.97` or `59.94`. |
| `length TIME` | How long the song is. |
| `beats TIME...` | Where a cut may fall. Use as many lines as you like. |
| `take NAME` | Starts a take. Its name is one word. |
| `at TIME rating R framing SIZE subject X Y` | Describes that take from TIME on. The first is at 0 and has all three parts, and later ones need only what changes. |
| `unusable TAKE FROM TO` | Keeps a stretch out of the edit. Use it too where a take starts late or stops early. |
| `pin TAKE FROM TO` | Keeps a take on screen. |
| `min-shot TIME [TAKE]` | The shortest shot, of all takes or of one. Every such line holds. |
| `max-shot TIME [TAKE]` | The longest shot, of all takes or of one. Every such line holds. |
| `pace FROM TO SHORTEST LONGEST` | Sets the pace of a section, for all takes. Write `0` or `end` for no limit. |
| `penalty KIND POINTS` | Changes one of the [prices](#prices). |

A time is a place in the song: `83.25`, `1:23.25`, a frame such as `1998f`, or `end`. A rating goes from
0 to 10, which is the best. The sizes are `wide`, `full`, `medium`, `close` and `detail`. X and Y are
whole percents of the picture, from the left and from the top.

[examples/rooftop.txt](examples/rooftop.txt) is a larger project, with a pin and a shortest shot.

    $ tmp/roughcut examples/rooftop.txt
    shot      time   in  out  take    cut  footage  alternatives
       1  0:00.000    0   48  roof      0      144  (pinned)
       2  0:02.000   48  144  singer   97       96  singer-2 +104, drums +534
       3  0:06.000  144  180  band     28       72  drums +138, roof +174, singer-2 +396
       4  0:07.500  180  216  singer   28       36  singer-2 +48, roof +76
       5  0:09.000  216  288  drums    43        0  band +124, singer-2 +386
       6  0:12.000  288  384  roof     40        0  singer-2 +201, band +387, singer +409
    6 shots, 384 frames, cost 584

## Prices
Each frame costs 10 minus its rating. A cut compares the frame before it with the frame after it.

| Kind | Points | At most | Charged for |
|-|-:|-:|-|
| `cut` | 20 | 5000 | every cut |
| `shift` | 1 | 50 | each percent that the subject moves, across plus down |
| `jump` | 200 | 5000 | keeping the same size while the subject moves by 20 or less |
| `leap` | 60 | 5000 | each step in size beyond two, so once from wide to close |

## When your lines conflict
If no edit can keep all of your lines, roughcut prints some that clash. Removing any one of them settles that
conflict. Here a pin is added to the rooftop project, on footage that's unusable.

    $ (cat examples/rooftop.txt; echo; echo 'pin singer 7 9') | tmp/roughcut
    roughcut: no edit that cuts on the beats can keep all of these lines:
      line 22: unusable singer 6.2 7.4 (148f to 178f)
      line 26: pin singer 7 9 (168f to 216f)

As in this example, roughcut reads standard input if you name no file. To append a line, put a bare `echo` first.
Otherwise, if the file ends in a comment with no newline, your line becomes part of that comment, and is lost
with no warning.

The exit code is 0 for an edit, 1 for a conflict, 2 for bad input and 3 if the list couldn't be written.

## Where to take care
Beats go to the nearest frame, and other times may round another way, so take care where they meet.
- A shortest shot that equals the gap between beats may rule that gap out, so leave a frame of slack. At 25
  frames a second, beats half a second apart are 12 or 13 frames apart, and `min-shot 0.5` asks for 13. Write
  `min-shot 12f`. The same goes for a pace's SHORTEST.
- An unusable stretch whose edge is a beat's time may spill over that beat, so write the beat's frame. At
  `23.976`, a beat at 30 is frame 719, and `unusable a 0 30` runs to 720, which keeps `a` out until the next
  beat. Write `unusable a 0 719f`.

A song seldom ends on a whole frame, so times are compared with its length exactly as both are written.
A beat, or either end of a pin or a section, that's at or after the length means `end`, and is refused if its nearest
frame is beyond that. An unusable stretch that starts at or after the length keeps nothing out. One
that starts any earlier, however slightly, spoils the last frame if it reaches that far. A stretch whose
TO is before its FROM, however slightly, is refused, even after the song's end, unless that TO is `end`.

A text editor may start a new line at a lone carriage return, a vertical tab, a form feed, U+0085, U+2028 or
U+2029. So a comment that has text after one of those is refused. Spaces, tabs and more of those characters
aren't text, so Windows files work.

A project has no last line to mark its end. So a file that was cut short may still get an edit, without the
rules that were lost.

## Setting the pace
Left alone, a good take plays for as long as it stays good. `max-shot` limits that, and `pace` gives a
section its own shortest and longest shots. Here the second half of the song is faster than the first.

    $ (cat examples/rooftop.txt; echo; echo 'pace 0 8 2 4'; echo 'pace 8 end 1.5 2') | tmp/roughcut
    shot      time   in  out  take    cut  footage  alternatives
       1  0:00.000    0   48  roof      0      144  (pinned)
       2  0:02.000   48  144  singer   97       96  singer-2 +104, drums +534
       3  0:06.000  144  192  band     28       96  drums +174, roof +186, singer-2 +396
       4  0:08.000  192  240  singer   28       48  singer-2 +60, roof +100
       5  0:10.000  240  288  drums    43        0  band +76, singer-2 +338
       6  0:12.000  288  336  roof     40        0  singer-2 +104, singer +232
       7  0:14.000  336  384  band     35       96  singer-2 +64, singer +176
    7 shots, 384 frames, cost 751

- A shot that shows any frame of a section is no longer than its LONGEST, and its whole length counts.
- A shot that lies wholly inside a section, even from edge to edge, is no shorter than its SHORTEST. One
  that crosses an edge is free of that, so a section needn't lie on beats.
- Every line holds, for pinned shots and alternatives too. Sections may overlap, and come in any order.
- A cut always changes the take, so a take can't get around a limit by cutting to itself.
- These lengths round up to whole frames. A longest of 0 frames is refused, and so is a SHORTEST that's
  above its own LONGEST.
- Beats go to the nearest frame, but the song's length rounds up, so the last shot can come out a frame
  over its longest. At 24 frames a second, a shot from a beat at 14.01 to the end of a song of 16.01 lasts
  49 frames, and doesn't fit `max-shot 2`. Between any two other beats, it would.

## Taking the edit to a video editor
`--edl` writes a CMX 3600 list in place of the table. It hasn't been tried in a video editor yet.

    $ tmp/roughcut --edl examples/first.txt
    TITLE: ROUGH CUT
    FCM: NON-DROP FRAME

    001  AX       V     C        00:00:00:00 00:00:04:00 00:00:00:00 00:00:04:00
    * FROM CLIP NAME: band
    * ALTERNATIVES: drums +298

    002  AX       V     C        00:00:04:00 00:00:06:00 00:00:04:00 00:00:06:00
    * FROM CLIP NAME: singer
    * ALTERNATIVES: drums +240

    003  AX       V     C        00:00:06:00 00:00:08:00 00:00:06:00 00:00:08:00
    * FROM CLIP NAME: band
    * ALTERNATIVES: drums +154

The list assumes that every take's timecode is zero at the song's first frame, even if the take starts late.
A clip whose own timecode starts anywhere else will be out of sync until you set it to match.

The format allows 999 shots, so a longer list is written with a warning on standard error, and the exit code is
still 0.

The list uses non-drop timecode. A timecode's second has the whole number of frames that's nearest to the
frame rate, and a half goes up, so it has 30 at `29.97` and at `3001/100`, and 13 at `25/2`. Timecodes outgrow
the format above 100 frames to a second, or past 24 hours, and there's no warning about that.

## Cutting ahead of the beat
A cut that's exactly on the beat can feel late. `--edl --lead N` puts each cut in the CMX list N frames
before its beat, where N is from 0 to 12 at any frame rate. Source and record times move together, and the
list still runs from the song's first frame to its end. The takes, the comments and the prices are those of
the edit on the beats. Any other N is refused, and so is `--lead` without `--edl`.

    $ tmp/roughcut --edl --lead 2 -a 1 examples/rooftop.txt 2>&1 | grep -e AX -e warning
    001  AX       V     C        00:00:00:00 00:00:02:00 00:00:00:00 00:00:02:00
    002  AX       V     C        00:00:02:00 00:00:05:22 00:00:02:00 00:00:05:22
    003  AX       V     C        00:00:05:22 00:00:07:10 00:00:05:22 00:00:07:10
    004  AX       V     C        00:00:07:10 00:00:08:22 00:00:07:10 00:00:08:22
    005  AX       V     C        00:00:08:22 00:00:11:22 00:00:08:22 00:00:11:22
    006  AX       V     C        00:00:11:22 00:00:16:00 00:00:11:22 00:00:16:00
    roughcut: warning: the cut into shot 2 got 0f of its 2f lead

Your rules come first, so a cut moves only as far as they let it. Each cut that gets less than its whole lead
has a warning on standard error, after the list and any warning about its length, and the exit code is still 0.
Here the first cut stays on its beat, since `roof` is pinned until then. To free it, end the pin two frames sooner.
- A shot never shows an unusable frame, or one where another take is pinned.
- Every shot keeps at least a frame, and its `min-shot`, `max-shot` and `pace` lines. So a first shot that's
  at its shortest, or a last one that's at its longest, keeps its cut on the beat.
- A shot whose one cut is held back may need its other cut held back too, to keep its length.
- The alternatives in the list have to fit the moved shots as well. With `-a 0`, only the chosen takes count.

A lead shows frames that weren't priced. If the incoming take is rated 0 until the beat, you see those frames at
no extra cost, so mark them `unusable` to keep them out.

## How long it takes
These times are from one x86-64 core, for a five-minute song of 1,200 beats and an `at` line every two seconds.
The paced edit adds `max-shot 8` and a dozen sections. [bench/load.py](bench/load.py) times a build.

| Takes | File | An edit | A paced edit | A conflict among all the takes | Memory |
|-:|-:|-:|-:|-:|-:|
| 300 | 2 MB | 8 ms | 22 ms | 5 ms | 2 MB, or 3 MB paced |
| 5,000 | 37 MB | 0.5 s | 0.9 s | 0.05 s | 10 MB, or 36 MB paced |

- An edit takes up to twice as long on a processor without AVX-512. It takes two or three times as long if `shift`
  isn't 1, if `jump` is below 60, or if every `at` line ends with a comment.
- Cheap jump cuts slow down an edit that has a `max-shot` or a `pace`. With `penalty jump 0` it takes 40 ms for
  300 takes and 4 s for 5,000, and up to 0.2 s and 30 s if every take has the same rating too.
- The most tangled conflicts that were tried among 5,000 takes took 3 s, or 14 s with a pace. In an hour-long
  set with lines for every bar, the slowest took 2 s.
- A lead adds too little time to measure, unless the list is very long. With 12,000 shots it took 2 s for as
  many rules, and 37 s for 300,000.

## What's proved, and what's tested
The proofs start from the project as it was read, in frames, and end at the shots or the conflict, before
they're printed. Of the reading, only the arithmetic on times is proved, and of the printing, only the
arithmetic on timecodes. The proofs are about the runs that give an answer: nothing proves that the program
never stops with an internal error, or that it finishes.

**Proved, for every project,** with `max-shot` and `pace` lines or without. An edit here has its cuts on the
beats, and every price is for that edit, before any lead.
- No edit that keeps your rules is cheaper, and the cost equals that of a plain search by dynamic
  programming (src/plain_search.stet). The prices are those above, stated a frame at a time in
  src/prices.stet. That covers the vector code, which prices the cut from every take to every other at each
  beat, for any number of takes.
- A conflict is reported only when there's no edit. Without any one of its lines, some edit keeps the
  others.
- Swapping in one alternative gives an edit that keeps every rule, and adds just the price that's given,
  which is never below 0. The cheapest come first. Apart from the takes of the shots before and after,
  a valid swap is only left out if the list is full of ones that cost no more.
- A lead keeps the same takes in the same order, and every frame in exactly one shot. Each shot still keeps
  your rules, and so does each of its listed alternatives.
- No cut is after its beat, or more than the lead before it. Within that, each cut is as early as your rules
  and the listed alternatives allow, which may be on the beat. That the lead is the N you gave is only tested.
- The cuts that are picked out for a warning are just those that got less than the lead, in order, each with
  the frames that it got. Printing the warnings is only tested.
- Once an `at` line has been read, its time, rating, framing and subject are stored without loss.
- A time such as `83.25` or `1:23.25` is rounded to a frame exactly, and two such times are compared exactly,
  however many digits they have. That leaves out most `at` lines, whose times are read by a shortcut.
  Times that are frames apart are compared by those frames, which is only tested.
- Read at the nearest whole rate, a timecode's hours, minutes, seconds and frames name its frame.

**Checked on every run, by checks that are proved.** The code that finds these answers isn't all proved,
so if it went wrong, the program would stop and print none.
- The shots are in order, every frame is in exactly one, cuts are on beats, no unusable frame is shown,
  pins hold, no shot is shorter than its minimum or longer than its longest, none breaks a section's
  pace, two in a row are never of the same take, and the shots add up to that lowest cost. The check
  (src/validity.stet) accepts every edit that keeps your rules and no other, and sees it before a lead moves
  its cuts. Working out the shots from the lowest cost isn't proved.
- No edit keeps all of a conflict's lines. Deciding which lines to leave out of it isn't proved.

**Only tested.** [test/random_projects.py](test/random_projects.py) compares all that's printed for 2,000
random files, half of them with a `max-shot` or a `pace`, with a model that shares no code with the program.
Each is run with a lead and without, and the tests in src/ try the edges.
- A valid file gets an answer, and doesn't stop the program.
- A conflict among thousands of takes is explained in seconds at most, however its lines are laid out
  ([test/big_conflicts.py](test/big_conflicts.py)). With a pace, that's tested for 300 takes, which get
  an edit or a conflict within half a second.
- A conflict in an hour-long set, with lines for every bar, is explained in seconds, and one with three
  takes and a `pace` line for every bar within five ([test/long_sets.py](test/long_sets.py)).
- Among equally cheap edits or alternatives, and among several conflicts, the one chosen is a plain
  version's.
- Reading the file: the frame rate, what each line means, which way its times are rounded, and what's
  refused. The shortcut for `at` lines reads what the general code does.
- The song's length, as a beat or a pin's end, gives the same edit as `end`. A stretch that starts once
  the song is over changes nothing, and one that starts any earlier counts. One that runs backward is refused.
- A comment is refused just if it has text after a line break.
- Reading `--lead` and `-a`.
- Writing a timecode's four numbers as text, and which frames the list gives timecodes for.
- Printing: the table and its `cut` and `footage` columns, `(pinned)`, and the text and number of each
  line of a conflict, and the warnings about a lead or a long list ([test/long_lists.py](test/long_lists.py)).
  The CMX list hasn't been tried in a video editor.

`stet prove --list-claims` lists the claims. The longer proofs are in src/proofs/, and
`stet doc FILE --code` prints a source file without its proofs.
