// Reads a project file, whose format README.md describes.
import ./marks { Cue, Marks }
import ./project { Frame, Framing, Look, Mark, Penalties, Project, Rule, Span, Take }
import ./times { FrameRate, Rounding }

// `rule_lines` has the line that each of the project's rules came from.
pub data ProjectFile { project: Project, rate: FrameRate, rule_lines: List<Line> }

pub data Line { number: Int, text: Text }

// `line` is none if the fault is something that the whole file lacks.
pub data ReadError { line: Int?, message: Text }

// A fault in the line that's being read.
data BadLine { message: Text }

pub fn read_project(contents: Str) -> ProjectFile {
  var reader = Reader {}
  for index, line in contents.lines() {
    var words = line.words().list()
    if words.find_where(word => word.starts_with("#")) is some(comment) { words.truncate(comment) }
    if words.is_empty() { continue }
    reader.read_line(index + 1, words) catch BadLine(fault) {
      fail ReadError { line: index + 1, message: fault.message }
    }
  }

  reader.finish()
}

// A take whose marks are still being read.
data Draft { line: Int, marks: Marks = Marks() }

type Reader {
  rate: FrameRate? = none,
  length: Frame? = none,
  beats: List<Frame> = [],
  drafts: List<Draft> = [],
  sources: Map<Text, Size> = Map(),  // each take's name, and its position in `drafts`
  rules: List<Rule> = [],
  rule_lines: List<Line> = [],
  penalties: Penalties = Penalties {},
}

table Keyword | word: Str  | usage: Str {
  fps         | "fps"      | "fps RATE"
  length      | "length"   | "length TIME"
  beats       | "beats"    | "beats TIME..."
  new_take    | "take"     | "take NAME"
  at          | "at"       | "at TIME [rating 0-10] [framing SIZE] [subject X Y]"
  unusable    | "unusable" | "unusable TAKE FROM TO"
  pin         | "pin"      | "pin TAKE FROM TO"
  min_shot    | "min-shot" | "min-shot TIME [TAKE]"
  penalty     | "penalty"  | "penalty cut|jump|leap|shift POINTS"
}

fn Reader.read_line(edit self, number: Int, words: [Str]) {
  keyword = Keyword.all.first_where(known => known.word == words[0]) else {
    known = Keyword.all.map(known => known.word).join(", ")
    fail BadLine { message: "`{words[0]}` isn't one of {known}" }
  }

  match (keyword, words[1..]) {
    (:fps, [rate]) => @set_rate(rate)
    (:length, [length]) => @set_length(length)
    (:beats, [_, ..]) => for beat in words[1..] { @add_beat(beat) }
    (:new_take, [name]) => @add_take(name, number)
    (:at, [start, _, ..]) => @add_mark(start, words[2..])
    (:unusable, [name, from, to]) => @rules.push(:unusable(@source(name), @unusable_span(from, to)))
    (:pin, [name, from, to]) => @rules.push(:pin(@source(name), @pinned_span(from, to)))
    (:min_shot, [length]) => @rules.push(:minimum(none, @time(length, :up)))
    (:min_shot, [length, name]) => @rules.push(:minimum(@source(name), @time(length, :up)))
    (:penalty, [kind, points]) => @set_penalty(kind, points)
    else => fail expected(keyword)
  }

  if @rules.size > @rule_lines.size { @rule_lines.push(Line { number, text: words.join(" ") }) }
}

fn expected(keyword: Keyword) -> BadLine { BadLine { message: "expected `{keyword.usage}`" } }

fn Reader.set_rate(edit self, word: Str) {
  if @rate is not none { fail BadLine { message: "the frame rate was already given" } }
  @rate = FrameRate.parse(word)
    else fail BadLine { message: "`{word}` isn't a frame rate, such as 25, 29.97 or 24000/1001" }
}

fn Reader.set_length(edit self, word: Str) {
  if @length is not none {
    fail BadLine { message: "the song's length was already given" }
  }

  length = @time(word, :up)
  if length == 0 {
    fail BadLine { message: "the song has to last at least a frame" }
  }

  @length = length
}

fn Reader.add_beat(edit self, word: Str) {
  beat = @time(word, :nearest)
  if beat > @song_end() {
    fail BadLine { message: "the beat at {word} is after the song ends" }
  }

  @beats.push(beat)
}

fn Reader.add_take(edit self, name: Str, line: Int) {
  if name.chars.any(char => char.is_unsafe_to_print()) {
    fail BadLine { message: "a take's name can't have a control character" }
  }

  if @sources.has(name) {
    fail BadLine { message: "there is already a take named `{name}`" }
  }

  @sources[name] = @drafts.size
  @drafts.push(Draft { line })
}

fn Reader.add_mark(edit self, time: Str, details: [Str]) {
  start = @time(time, :nearest)
  edit draft = @drafts.last() else fail BadLine { message: "`at` has to follow a `take` line" }
  previous = draft.marks.last()
  if previous is some(mark) and start <= mark.start {
    fail BadLine { message: "this has to be at least a frame later than the `at` before it" }
  }

  if previous is none and start > 0 {
    fail BadLine { message: "a take's first `at` has to be at 0" }
  }

  mark = read_mark(start, details, previous)
  draft.marks.push(start, Cue(mark.rating, mark.look))
}

// Whatever a mark leaves out stays as it was.
fn read_mark(start: Frame, details: [Str], previous: Mark?) -> Mark {
  var rating = previous?.rating, framing = previous?.look.framing
  var x = previous?.look.x, y = previous?.look.y
  var rest = details
  while not rest.is_empty() {
    match rest {
      ["rating", word, ..] =>
        (rating, rest) = (number(word, "a rating", project.best_rating), rest[2..])
      ["framing", word, ..] => (framing, rest) = (read_framing(word), rest[2..])
      ["subject", across, down, ..] => {
        (x, y, rest) =
          (number(across, "a position", 100), number(down, "a position", 100), rest[3..])
      }
      else => fail expected(:at)
    }
  }

  (some(known_rating), some(known_framing), some(known_x), some(known_y)) = (rating, framing, x, y)
    else fail BadLine { message: "a take's first `at` needs a rating, a framing and a subject" }

  Mark {
    start,
    rating: known_rating,
    look: Look { framing: known_framing, x: known_x, y: known_y },
  }
}

fn read_framing(word: Str) -> Framing {
  Framing.from_name(word) else {
    known = Framing.all.map(framing => framing.name).join(", ")
    fail BadLine { message: "`{word}` isn't one of {known}" }
  }
}

fn Reader.set_penalty(edit self, kind: Str, word: Str) {
  match kind {
    "cut" => @penalties.cut = number(word, "this penalty", project.max_penalty)
    "jump" => @penalties.jump = number(word, "this penalty", project.max_penalty)
    "leap" => @penalties.leap = number(word, "this penalty", project.max_penalty)
    "shift" => @penalties.shift = number(word, "this penalty", project.max_shift_penalty)
    else => fail expected(:penalty)
  }
}

fn number(word: Str, meaning: Str, highest: Int) -> Int {
  if word.parse_digits(10) is some(n) and n <= highest { return n }
  fail BadLine { message: "{meaning} is a whole number from 0 to {highest}, not `{word}`" }
}

// A frame that's even partly spoiled is unusable.
fn Reader.unusable_span(self, from: Str, to: Str) -> Span {
  span(@time(from, :down), @time(to, :up))
}

// These times are rounded as beats are, so that a pin from one beat to another doesn't spill over.
fn Reader.pinned_span(self, from: Str, to: Str) -> Span {
  pinned = span(@time(from, :nearest), @time(to, :nearest))
  if pinned.end > @song_end() {
    fail BadLine { message: "the pin goes on after the song ends" }
  }

  pinned
}

fn span(start: Frame, end: Frame) -> Span {
  if end <= start {
    fail BadLine { message: "TO has to be at least a frame later than FROM" }
  }

  Span { start, end }
}

fn Reader.time(self, word: Str, rounding: Rounding) -> Frame {
  rate = @rate else fail BadLine { message: "`fps` has to come before any time" }
  if word == "end" { return @song_end() }
  rate.parse_time(word, rounding) else fail BadLine {
    message: "`{word}` isn't a time, such as 83.25, 1:23.25 or 1998f, or is too large",
  }
}

fn Reader.song_end(self) -> Frame {
  @length else fail BadLine { message: "`length` has to come before this line" }
}

fn Reader.source(self, name: Str) -> Size {
  @sources.get(name) else fail BadLine { message: "no take above this line is named `{name}`" }
}

fn Reader.finish(take self) -> ProjectFile {
  rate = @rate else fail lacks(:fps)
  length = @length else fail lacks(:length)
  if @beats.is_empty() { fail lacks(:beats) }
  if @drafts.is_empty() { fail lacks(:new_take) }

  var takes = List<Take>()
  for name, source in @sources {
    draft = @drafts[source]
    if draft.marks.cues.is_empty() {
      fail ReadError { line: draft.line, message: "this take has no `at` line" }
    }

    takes.push(Take { name, marks: draft.marks })
  }

  var boundaries = @beats + [0, length]
  boundaries.sort()
  boundaries.dedup()
  ProjectFile {
    project: Project { boundaries, takes, rules: @rules, penalties: @penalties },
    rate,
    rule_lines: @rule_lines,
  }
}

fn lacks(keyword: Keyword) -> ReadError {
  ReadError { line: none, message: "there is no `{keyword.word}` line" }
}
