# roughcut

Assembles a first edit of a music video from synchronized takes. At every beat it prices the cut from
every take to every other, up to 64 at a time in vector lanes, and finds the cheapest sequence through the
song. It prints an edit list with alternatives for each shot, or the lines that make an edit impossible.

    $ stet build -o tmp/roughcut
    $ tmp/roughcut examples/rooftop.txt
    shot      time   in  out  take    cut  footage  alternatives
       1  0:00.000    0   48  roof      0      144  (pinned)
       2  0:02.000   48  144  singer   97       96  singer-2 +104, drums +534
       3  0:06.000  144  180  band     28       72  drums +138, roof +174, singer-2 +396
       4  0:07.500  180  216  singer   28       36  singer-2 +48, roof +76
       5  0:09.000  216  288  drums    43        0  band +124, singer-2 +386
       6  0:12.000  288  384  roof     40        0  singer-2 +201, band +387, singer +409
    6 shots, 384 frames, cost 584

A shot runs from frame `in` up to, but not including, frame `out`. `cut` is the price of the cut into
it, and `footage` that of its frames. An alternative shows what swapping that one shot would add.
`-a N` offers up to N of them, and `--edl` writes a CMX 3600 list for a video editor in place of the
table. With no file, it reads standard input.

    $ (cat examples/rooftop.txt; echo 'pin singer 7 9') | tmp/roughcut
    roughcut: no edit that cuts on the beats can keep all of these lines:
      line 22: unusable singer 6.2 7.4 (148f to 178f)
      line 25: pin singer 7 9 (168f to 216f)

Removing any one of the lines settles that conflict. The exit code is 1 for a conflict, 2 for bad input
and 3 if the list couldn't be written.

On one recent x86-64 core, with a five-minute song of 1,200 beats and an `at` line every two seconds:

| Takes | File | An edit | A conflict among all the takes | Memory |
|-:|-:|-:|-:|-:|
| 300 | 2 MB | 4 ms | 3 ms | 1.6 MB |
| 5,000 | 37 MB | 0.18 s | 0.03 s | 9 MB |

Without AVX-512, an edit takes up to twice as long. With 300 takes it takes about 9 ms if `shift`
isn't 1 or `jump` is below 60, since the cuts then need wider lanes, and about 12 ms if every `at`
line ends with a comment. [bench/load.py](bench/load.py) times a build.

## The project file
[examples/rooftop.txt](examples/rooftop.txt) is a small one. Begin with `fps` and `length`, and declare
a take before naming it. A word that starts with `#` begins a comment.

| Line | Meaning |
|-|-|
| `fps RATE` | A whole number, a fraction such as `24000/1001`, or `23.976`, `29.97` or `59.94`. |
| `length TIME` | How long the song is. |
| `beats TIME...` | Where a cut may fall. Use as many lines as you like. |
| `take NAME` | Starts a take. Its name is one word. |
| `at TIME rating R framing SIZE subject X Y` | Describes that take from TIME on. The first is at 0 and has all three parts, and later ones need only what changes. |
| `unusable TAKE FROM TO` | Keeps a stretch out of the edit. Use it too where a take starts late or stops early. |
| `pin TAKE FROM TO` | Keeps a take on screen. |
| `min-shot TIME [TAKE]` | The shortest shot, of all takes or of one. Every such line holds. |
| `penalty KIND POINTS` | Changes one of the prices below. |

A time is a place in the song: `83.25`, `1:23.25`, a frame such as `1998f`, or `end`. A rating goes from
0 to 10, which is the best. The sizes are `wide`, `full`, `medium`, `close` and `detail`. X and Y are
whole percents of the picture, from the left and from the top.

## Prices
Each frame costs 10 minus its rating. A cut compares the frame before it with the frame after it.

| Kind | Points | At most | Charged for |
|-|-:|-:|-|
| `cut` | 20 | 5000 | every cut |
| `shift` | 1 | 50 | each percent that the subject moves, across plus down |
| `jump` | 200 | 5000 | keeping the same size while the subject moves by 20 or less |
| `leap` | 60 | 5000 | each step in size beyond two, so once from wide to close |

## What's proved, and what's tested
**Checked on every run, by a check that's proved** (src/validity.stet). Every frame is in exactly one
shot, cuts are on beats, no unusable frame is shown, pins hold, and no shot is shorter than its minimum.
Each alternative keeps the last three too. The search itself isn't proved, so if it broke one of these,
the program would stop and print no edit. The total is also checked on every run, by pricing the shots
again.

**Only tested.**
- The cost is the lowest, and equals that of a plain search by dynamic programming. That's tried on
  random small projects and on one of full size. The smallest are also compared with every possible edit.
- The vector loops that price the cuts give the same answers as a plain loop.
- Among equally cheap edits, and among several conflicts, the one chosen is a plain version's.
- A conflict is reported only when there's no edit, its lines do clash, and each of them is needed.
- The alternatives are the cheapest ones, and their prices are right.
- The shortcuts for `at` lines and for short times read what the general code does.
- The prices above, packing the `at` lines into memory, reading the file, rounding its times to frames,
  and printing the lists. The CMX list hasn't been tried in a video editor.
