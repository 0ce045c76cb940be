import random
import ./samples { pace, span }

const opening = "fps 10\nlength 4\nbeats 1\ntake a\nat 0 rating 5 framing wide subject 50 50\n"

fn read_project(contents: [u8]) -> ProjectFile {
  var reader = Reader()
  reader.add_lines(contents)
  reader.finish()
}

fn with_lines(lines: Str) -> Project { read_project(opening + lines).project }

// A project with its marks unpacked, so that it can be compared.
data Unpacked {
  boundaries: List<Frame>,
  takes: List<(Text, List<Mark>)>,
  rules: List<Rule>,
  penalties: Penalties,
}

fn unpacked(project: Project) -> Unpacked {
  takes = project.takes.map(footage => (footage.name, footage.marks.list()))
  Unpacked {
    boundaries: project.boundaries,
    takes,
    rules: project.rules,
    penalties: project.penalties,
  }
}

fn fault(contents: [u8]) -> Text {
  _ = read_project(contents) catch e { return "{e.line else 0}: {e.message}" }
  "no fault"
}

test "every kind of line" {
  file = read_project("""
    # A comment
    fps 10
    length 3.91
    beats 1 2
    penalty jump 7

    take cam#1  # another comment
      at 0 rating 5 framing wide subject 40 60
      at 1.5 subject 0 100 rating 10
      at 20f framing detail
    unusable   cam#1 3 end
    pin cam#1 0 1
    min-shot 0.51
    min-shot 2 cam#1
    """)
  marks: List<Mark> = [
    Mark { start: 0, rating: 5, look: Look { framing: :wide, x: 40, y: 60 } },
    Mark { start: 15, rating: 10, look: Look { framing: :wide, x: 0, y: 100 } },
    Mark { start: 20, rating: 10, look: Look { framing: :detail, x: 0, y: 100 } },
  ]

  expect unpacked(file.project) == Unpacked {
    boundaries: [0, 10, 20, 40],
    takes: [("cam#1", marks)],
    rules: [:unusable(0, span(30, 40)), :pin(0, span(0, 10)), :minimum(none, 6), :minimum(0, 20)],
    penalties: Penalties { jump: 7 },
  }

  expect List.filled_by(4, rule => file.rule_lines.get(rule).number) == [11, 12, 13, 14]
  expect file.rule_lines.get(0).text == "unusable cam#1 3 end"
  expect file.rule_lines.get(3).text == "min-shot 2 cam#1"
}

test "beats may be out of order, repeated, or at either end of the song" {
  expect with_lines("beats 3 0 1.04 end\r\nbeats 2.05").boundaries == [0, 10, 21, 30, 40]
}

test "an unusable stretch grows to whole frames, and a pin goes to the nearest ones" {
  expect with_lines("unusable a 1.09 2.01\npin a 1.09 2.01").rules
    == [:unusable(0, span(10, 21)), :pin(0, span(11, 20))]
}

// At 10 frames a second, these are on frame 10, and from just after it to just before frame 11.
test "each time in each kind of line is rounded its own way" {
  (part, nearest, up) =
    each((".0", 10, 10), (".001", 10, 11), (".049", 10, 11), (".05", 11, 11), (".099", 11, 11))
  (time, later) = ("1{part}", "2{part}")

  expect read_project(opening.replace("length 4", "length {time}")).project.length() == up
  expect with_lines("beats {later}").boundaries == [0, 10, nearest + 10, 40]
  expect with_lines("min-shot {time}\nmin-shot {time} a").rules
    == [:minimum(none, up), :minimum(0, up)]
  expect with_lines("unusable a {time} {later}\npin a {time} {later}").rules
    == [:unusable(0, span(10, up + 10)), :pin(0, span(nearest, nearest + 10))]
  expect with_lines("max-shot {time}\nmax-shot {time} a").rules
    == [:maximum(none, up), :maximum(0, up)]
  expect with_lines("pace {time} {later} {time} {later}").rules
    == [pace(nearest, nearest + 10, up, up + 10)]
  for ending in ["", "\n{padding}", " # a comment\n{padding}"] {
    expect with_lines("at {time} rating 1{ending}").takes[0].marks.last_start == nearest
  }
}

test "a pin may last to the song's end, and a stretch or a mark may lie beyond it" {
  expect with_lines("pin a 3 end\nunusable a 3 6\nunusable a 5 6").rules
    == [:pin(0, span(30, 40)), :unusable(0, span(30, 60))]
  expect with_lines("at 5 rating 1").takes[0].marks.last_start == 50
}

// A time as it's written, and as a number of hundredths of a second.
data Written { word: Text, hundredths: Int }

// Each way to write each of these times, where a frame lasts 8 hundredths.
fn spellings(first: Int, last: Int) -> List<Written> {
  var spelled = List<Written>()
  for hundredths in first..=last {
    plain = "{hundredths / 100}.{(hundredths % 100).zero_pad(2)}"
    var words: List<Text> = [plain.without_trailing_zeros(), "0:0{plain}000"]
    if hundredths % 8 == 0 { words.push("{hundredths / 8}f") }
    for word in words { spelled.push(Written { word, hundredths }) }
  }

  spelled
}

// The boundaries and the rules of a song with this one line, or none if it's refused.
fn meaning(length: Written, line: Str) -> (List<Frame>, List<Rule>)? {
  song = opening.replace("fps 10\nlength 4", "fps 25/2\nlength {length.word}")
  file = read_project(song + line) catch _ { return none }
  (file.project.boundaries, file.project.rules)
}

// These songs end all through frame 62, which runs from 4.96 to 5.04.
test "a beat, a pin or a section at or after the length means `end`, and any other its nearest frame" {
  length = each(spellings(496, 504))
  end = length.hundredths.ceil_div(8)
  for time in spellings(484, 516) {
    nearest = (time.hundredths + 4) / 8
    for line in [
      "beats TIME", "pin a 0 TIME", "pin a TIME end", "pace 0 TIME 1 2", "pace TIME end 1 2",
    ] {
      expect meaning(length, line.replace("TIME", time.word))
        == if nearest > end {
          none
        } else if time.hundredths >= length.hundredths {
          meaning(length, line.replace("TIME", "end"))
        } else {
          meaning(length, line.replace("TIME", "{nearest}f"))
        }
    }
  }
}

test "a stretch counts just if it starts before the song's length" {
  length = each(spellings(496, 504))
  end = length.hundredths.ceil_div(8)
  (boundaries, _) = meaning(length, "") else panic("the song is valid")
  for from in spellings(484, 516) + [Written { word: "end", hundredths: 8 * end }] {
    (start, is_over) = (from.hundredths / 8, from.hundredths >= length.hundredths)
    for (to, until) in [
      ("end", 8 * end),
      ("4.96", 496),
      ("4.97", 497),
      ("63f", 504),
      ("20", 2000),
    ] {
      (read, last) = (meaning(length, "unusable a {from.word} {to}"), until.ceil_div(8))
      if until < from.hundredths and to != "end" {
        expect read is none
      } else if is_over and (start < last or to == "end") {
        expect read == (boundaries, [])
      } else if start < last {
        expect read == (boundaries, [:unusable(0, span(start, last))])
      } else {
        expect read is none
      }
    }
  }
}

// These times run from two frames before the song's end to two frames after it.
test "no line may run backward, however its times are written" {
  (length, from) = (Written { word: "5", hundredths: 500 }, each(spellings(488, 520)))
  for to in spellings(488, 520) {
    times = "{from.word} {to.word}"
    if to.hundredths < from.hundredths {
      for line in ["unusable a {times}", "pin a {times}", "pace {times} 1 2"] {
        expect meaning(length, line) is none
      }
    } else {
      // Any other stretch only has to touch a frame.
      is_empty = from.hundredths == to.hundredths and to.hundredths % 8 == 0
      expect (meaning(length, "unusable a {times}") is none) == is_empty
    }
  }
}

test "a stretch's times are compared by all of their digits" {
  (sooner, later) = ("1.01", "0:01.010000000000000000000000001")
  expect fault(opening + "unusable a {later} {sooner}") == "6: TO can't be before FROM"
  expect with_lines("unusable a {sooner} {later}").rules == [:unusable(0, span(10, 11))]
}

test "the song's length is no different from any other time in an `at` or a `min-shot` line" {
  song = opening.replace("length 4", "length 4.01")
  file = read_project(song + "at 4.01 rating 1\nmin-shot 4.01\nmin-shot 5")
  expect file.project.takes[0].marks.last_start == 40
  expect file.project.rules == [:minimum(none, 41), :minimum(none, 50)]
}

test "a pace may have no limits, or two that round to the same" {
  expect with_lines("pace 0 end 0 end\npace 1 2 1.09 1.01\nmax-shot 0.001\nmax-shot 99").rules
    == [pace(0, 40, 0, 40), pace(10, 20, 11, 11), :maximum(none, 1), :maximum(none, 990)]
}

test "a pace needs the song's length above it, and a maximum doesn't" {
  expect fault(opening.replace("length", "max-shot 2\nlength")) == "no fault"
  expect fault("fps 10\npace 0 1 0 1") == "2: `length` has to come before this line"
}

test "each penalty has its own name" {
  expect with_lines("penalty cut 1\npenalty jump 2\npenalty leap 5000\npenalty shift 50").penalties
    == Penalties { cut: 1, jump: 2, leap: 5000, shift: 50 }
}

test "a bad line is refused, by its number" {
  (line, message) = each(
    (
      "pim a 1 2",
      "`pim` isn't one of fps, length, beats, take, at, unusable, pin, min-shot, max-shot, pace, penalty",
    ),
    ("fps 25", "the frame rate was already given"),
    ("length 5", "the song's length was already given"),
    ("beats 4.05", "the beat at 4.05 is after the song ends"),
    ("beats -1", "`-1` isn't a time, such as 83.25, 1:23.25 or 1998f, or is too large"),
    ("take a", "there is already a take named `a`"),
    ("take b c", "expected `take NAME`"),
    ("take b", "this take has no `at` line"),
    ("take \u{1b}[2J", "a take's name can't have a control character"),
    ("at 0.04 rating 1", "this has to be at least a frame later than the `at` before it"),
    ("at 1 rating 11", "a rating is a whole number from 0 to 10, not `11`"),
    ("at 1 subject 1 101", "a position is a whole number from 0 to 100, not `101`"),
    ("at 1 subject 1", "expected `at TIME [rating 0-10] [framing SIZE] [subject X Y]`"),
    ("at 1 framing huge", "`huge` isn't one of wide, full, medium, close, detail"),
    ("unusable b 1 2", "no take above this line is named `b`"),
    ("unusable a 2 1", "TO has to be at least a frame later than FROM"),
    ("pin a 1 1.04", "TO has to be at least a frame later than FROM"),
    ("pin a 3 5", "the pin goes on after the song ends"),
    ("max-shot", "expected `max-shot TIME [TAKE]`"),
    ("max-shot 1 b", "no take above this line is named `b`"),
    ("max-shot 0", "the longest shot has to last at least a frame"),
    ("max-shot 0f a", "the longest shot has to last at least a frame"),
    ("pace 0 1 2", "expected `pace FROM TO SHORTEST LONGEST`"),
    ("pace 1 1.04 0 1", "TO has to be at least a frame later than FROM"),
    ("pace 3 5 0 1", "the section goes on after the song ends"),
    ("pace 0 1 0 0", "the longest shot has to last at least a frame"),
    ("pace 0 1 1.01 1", "SHORTEST can't be above LONGEST"),
    ("pace 0 1 4.01 end", "SHORTEST can't be above LONGEST"),
    ("penalty cut 5001", "this penalty is a whole number from 0 to 5000, not `5001`"),
    ("penalty shift 51", "this penalty is a whole number from 0 to 50, not `51`"),
    ("penalty wipe 1", "expected `penalty cut|jump|leap|shift POINTS`"),
  )

  expect fault(opening + line) == "6: {message}"
}

test "what's missing or out of order is refused" {
  expect fault("") == "0: there is no `fps` line"
  expect fault("fps 10") == "0: there is no `length` line"
  expect fault("fps 10\nlength 4") == "0: there is no `beats` line"
  expect fault("fps 10\nlength 4\nbeats 1") == "0: there is no `take` line"
  expect fault("fps 0") == "1: `0` isn't a frame rate, such as 25, 29.97 or 24000/1001"
  expect fault("length 4") == "1: `fps` has to come before any time"
  expect fault("fps 10\nlength 0") == "2: the song has to last at least a frame"
  expect fault("fps 10\nbeats 1") == "2: `length` has to come before this line"
  expect fault("fps 10\nat 0 rating 1") == "2: `at` has to follow a `take` line"
  expect fault(opening + "take b\nat 1 rating 1") == "7: a take's first `at` has to be at 0"
  expect fault(opening + "take b\nat 0 rating 1")
    == "7: a take's first `at` needs a rating, a framing and a subject"
}

test "the first fault is reported, unless the file isn't text" {
  expect fault("fps\nlength") == "1: expected `fps RATE`"
  expect fault(opening + "take b\ntake c") == "6: this take has no `at` line"
  expect fault(opening + "take b\ntake c\nfps") == "8: expected `fps RATE`"
  expect fault(concat(["fps\n# ", [0xff], "\nlength"])) == "0: the project isn't UTF-8 text"
}

test "a byte order mark is dropped, but only at the start of the file" {
  expect fault("\u{feff}" + opening) == "no fault"
  expect fault(opening + "\u{feff}take b").starts_with("6: `\u{feff}take` isn't one of")
}

// An editor may start a new line at any of these.
const editors_breaks: [Str] = ["\r", "\u{b}", "\u{c}", "\u{85}", "\u{2028}", "\u{2029}"]

// Apart from the first two, these are text. Some are next to a break in Unicode, or end in its
// byte.
const comment_pieces: [Str] = [
  " ",
  "\t",
  "pin a 0 1",
  "#",
  "\u{e}",
  "\u{84}",
  "\u{a0}",
  "Å",
  "è",
  "é",
  "\u{2027}",
  "\u{202a}",
]

test "a comment is refused just if an editor may show some of it as another line" (seed: u32) {
  code = each("", "  ", "at 1 rating 7 ", "at 1 rating 7\r", "pin a 0 1\t", "beats 2\u{c}")
  var rng = random.new(seed), comment = "#" + "-".repeat(rng.below(3) * rng.below(50))
  for _ in 0..rng.below(6) {
    pieces = [editors_breaks, comment_pieces[..2], comment_pieces][rng.below(3)]
    comment.add(pieces[rng.below(pieces.size)])
  }

  var shown = copy comment
  for line_break in editors_breaks { shown = shown.replace(line_break, "\n") }
  has_other_line = shown.lines()[1..].any(line => not line.trim().is_empty())

  // With the padding, the shortcut for `at` lines sees the line first.
  for ending in ["", "\n{padding}"] {
    if has_other_line {
      expect fault(opening + code + comment + ending).starts_with("6: this comment")
    } else {
      expect unpacked(with_lines(code + comment + ending)) == unpacked(with_lines(code))
    }
  }
}

test "only a comment's own line breaks count" {
  expect fault(opening + "take cam#1\r# note\nat 0 rating 1\rframing wide subject 1 2")
    == "no fault"
  expect fault(opening + "take cam#1 # note\rx").starts_with("6: this comment")
  expect fault("\u{feff}# note\r" + opening).starts_with("1: this comment")
}

// Each list begins with `usual` choices that are valid.
fn pick(edit rng: random.Rng, usual: Int, choices: [Str]) -> Text {
  choices[rng.below(if rng.chance(0.02) { choices.size } else { usual })]
}

fn random_time(edit rng: random.Rng, second: Int) -> Text {
  if second == 0 {
    return pick(edit rng, 4, ["0", "0.00", "0:00.001", "0f", "1", "end"])
  }

  whole = match rng.below(8) {
    0 => return "{second * 30}f"
    1 | 2 => "{second / 60}:{(second % 60).zero_pad(2)}"
    3 => second.zero_pad(rng.below(7))
    else => "{second}"
  }

  fraction = pick(edit rng, 8, [
    "", ".0", ".5", ".02", ".125", ".0167", ".01668", ".500000001", ".", ":60", ":5", "f", ".1.1",
  ])
  whole + fraction
}

fn random_mark_line(edit rng: random.Rng, second: Int, is_first: Bool) -> List<u8> {
  var line = pick(edit rng, 5, ["", "  ", "  ", "\t", "            ", "# "])
  line.add("at {random_time(edit rng, second)}")
  percents = ["0", "7", "10", "45", "99", "100", "07", "007", "0100", "101", "200", "1100", ""]
  framings = ["wide", "full", "medium", "close", "detail", "wider", "Wide", "clos", "x"]
  parts = [
    " rating " + pick(edit rng, 5, ["0", "3", "9", "10", "05", "11", "100", "010", "", "-1"]),
    " framing " + pick(edit rng, 5, framings),
    " subject {pick(edit rng, 7, percents)} {pick(edit rng, 7, percents)}",
  ]
  for part in parts {
    if rng.chance(if is_first { 0.98 } else { 0.85 }) { line.add(part) }
  }

  line.add(pick(edit rng, 2, [
    "", "\r", " ", " # note", "#", " rating 2", " subject 1 2", " framing full", "\r\r",
  ]))
  var bytes = line.into_bytes()
  if rng.chance(0.03) {
    bytes[rng.below(bytes.size)] = concat([" 09:./\n\r\t", [0, 0xb0]])[rng.below(11)]
  }

  bytes + ['\n']
}

fn outcome(take reader: Reader) -> (Unpacked?, ReadError?) {
  file = reader.finish() catch e { return (none, e) }
  (unpacked(file.project), none)
}

// The shortcut starts out knowing the shape of the line `known`.
fn expect_shortcut_agrees(contents: [u8], known: Str = "") {
  var quick = Reader(), plain = Reader()
  quick.scanner.scan(known + padding)
  quick.add_lines(contents)
  for line in contents.split('\n') { plain.add_line(line) }
  expect outcome(quick) == outcome(plain)
}

// The shortcut leaves the last few lines of a piece to the reader, so these files end with this.
const padding = "#".repeat(128)

test "the shortcut for `at` lines changes no mark and no fault" (seed: u32) {
  var rng = random.new(seed)
  rate = pick(edit rng, 5, ["23.976", "25", "29.97", "30", "1000000/33334"])
  var contents = concat(["fps {rate}\nlength 4\nbeats 1\n"])
  for source in 0..2 {
    contents.extend("take t{source}\n")
    var second = 0
    for index in 0..4 {
      if index > 0 { second += [2, 3, 59, 700, 9990][rng.below(5)] }
      contents.extend(random_mark_line(edit rng, second, index == 0))
    }
  }

  expect_shortcut_agrees(concat([contents, padding]))
}

test "the shortcut agrees when any one byte of a line is changed" {
  line = each("  at 1:23.25 rating 10 framing medium subject 100 5\n", "at 7 subject 12 34\r\n")
  for at in 0..line.size {
    for byte in concat([" 016:./fw\n", [0, 0xb0]]) {
      var changed = copy line.bytes
      changed[at] = byte
      expect_shortcut_agrees(concat([opening, changed, padding]))
      expect_shortcut_agrees(concat([opening, changed, "\n", padding]), known: line)
    }
  }
}

test "the shortcut agrees about every edge of what a time is" {
  whole = each(
    "",
    "1",
    "9999",
    "10000",
    "1:00",
    "1:59",
    "1:60",
    "1:5",
    "11:5",
    "1:005",
    ":10",
    "9999:59",
    "1:1:10",
  )
  fraction = each("", ".", ".5", ".0499", ".04999", "f", ".5f")
  expect_shortcut_agrees(opening + "at {whole}{fraction} rating 1\n" + padding)
}

test "the shortcut agrees about every edge of a rating and a position" {
  number = each("0", "10", "11", "100", "101", "128", "256", "0010", "00010", "1010", "10010")
  parts = each("rating {number}", "subject {number} 1", "subject 1 {number}")
  expect_shortcut_agrees(opening + "at 1 {parts}\n" + padding)
}

test "the shortcut takes the usual forms of a line" {
  time = each("3", "2.5", "83.2575", "1:23.25", "50f", "1.23456789")
  parts = each("rating 10 framing detail subject 100 0", "rating 0", "subject 7  45\trating 1\r")
  text = "  at {time} {parts}\n{padding}"
  var marks = copy with_lines("").takes[0].marks, scanner = Scanner()
  scanner.scan(text)
  expect scanner.add_marks(text, 0, FrameRate { frames: 10 }, edit marks) == 1
}

// A line's shape includes its spaces.
test "the shortcut agrees when there are more shapes than it has room for" {
  var contents: Text = opening
  for n in 0..1300 {
    (first, second, third) =
      (" ".repeat(1 + n % 12), " ".repeat(1 + n / 12 % 12), " ".repeat(1 + n / 144))
    contents.add("at{first}{n + 1}f{second}rating{third}{n % 11}\n")
  }

  expect_shortcut_agrees(contents + padding)
}

// Shapes that differ only in their tabs want the same slot.
test "the shortcut agrees when more shapes want a slot than it will try" {
  var contents: Text = opening
  for n in 0..24 {
    gaps = [n % 2, n / 2 % 2, n / 4 % 2].map(bit => [" ", "\t"][bit])
    contents.add("at{gaps[0]}{n + 10}{gaps[1]}rating{gaps[2]}{n % 10}\n")
  }

  expect_shortcut_agrees(contents + padding)
}

test "a batch has room for a vector of newlines, however full it already is" {
  for lead in 0..64 {
    expect_shortcut_agrees(opening + "#".repeat(lead) + "\n".repeat(300) + "at 1 rating 11")
  }
}

test "the shortcut counts lines, however short or long they are" {
  filler = each("\n", "#\n", "# a line of some twenty\n").repeat(each(63, 96, 97, 200))
  longest = "at 1 rating 1".pad_end(each(62, 63, 64, 65)) + each("", "1")
  expect_shortcut_agrees(opening + filler + longest + "\nat 2 rating 11\n" + padding)
}
