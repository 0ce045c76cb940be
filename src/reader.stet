// Reads a project file, whose format README.md describes.
import ./comments { comment_start, hides_a_line }
import ./mark_lines { Scanner }
import ./marks { Cue, Marks }
import ./project { Frame, Framing, Look, Mark, Pace, Penalties, Project, Rule, Take }
import ./timeline { Timeline }
import ./times { FrameRate }

pub data ProjectFile { project: Project, rate: FrameRate, rule_lines: RuleLines }

// The line that each of the project's rules came from. Their texts are stored end to end.
pub type RuleLines { texts: Text = "", lines: List<StoredLine> = [] }

data StoredLine { number: Int, text_end: Size }

pub data Line { number: Int, text: Str }

pub fn RuleLines.get(self, rule: Size) -> Line {
  start = @lines.get(rule - 1)?.text_end else 0
  Line { number: @lines[rule].number, text: @texts[start..@lines[rule].text_end] }
}

fn RuleLines.push(edit self, number: Int, words: [Str]) {
  for at, word in words {
    if at > 0 { @texts.push(' ') }
    @texts.add(word)
  }

  @lines.push(StoredLine { number, text_end: @texts.size })
}

// `line` is none if the fault is something that the whole file lacks.
pub data ReadError { line: Int?, message: Text }

// A fault in the line that's being read.
pub data BadLine { message: Text }

// Takes a file a piece at a time, so that it's never all in memory.
pub type Reader {
  line_number: Int = 0,
  fault: ReadError? = none,
  scanner: Scanner = Scanner(),
  timeline: Timeline = Timeline(),
  beats: List<Frame> = [],
  takes: List<Take> = [],
  draft: Draft? = none,
  marks: Marks = Marks(),            // the draft's
  bare_take_line: Int? = none,       // the first take that had no marks
  sources: Map<Text, Size> = Map(),  // each take's name, and its position
  rules: List<Rule> = [],
  rule_lines: RuleLines = RuleLines {},
  penalties: Penalties = Penalties {},
}

// The take whose marks are being read.
data Draft { line: Int, name: Text }

pub fn Reader.new() -> Reader { Reader {} }

// Reads some more whole lines. A fault is kept for `finish` to report.
pub fn Reader.add_lines(edit self, lines: [u8]) {
  var rest = lines
  loop {
    @scanner.scan(rest)
    if @scanner.count == 0 { break }
    @add_batch(rest)
    rest = rest[@scanner.start_of(@scanner.count)..]
  }

  while not rest.is_empty() {
    (line, after) = rest.cut('\n')
    @add_line(line)
    rest = after else return
  }
}

fn Reader.add_batch(edit self, text: [u8]) {
  var line: Size = 0
  while line < @scanner.count {
    if @fault is none and @draft is not none and @timeline.rate is some(rate) {
      next = @scanner.add_marks(text, line, rate, edit @marks)
      (@line_number, line) = (@line_number + next - line, next)
      if line == @scanner.count { return }
    }

    @add_line(text[@scanner.start_of(line)..@scanner.start_of(line + 1) - 1])
    line += 1
  }
}

fn Reader.add_line(edit self, line: [u8]) {
  @line_number += 1

  // This outranks a fault in an earlier line, since the file may not be a project at all.
  text = line.utf8() else {
    @fault = ReadError { line: none, message: "the project isn't UTF-8 text" }
    return
  }

  if @fault is not none { return }
  written = if @line_number == 1 { text.trim_prefix("\u{feff}") } else { text }
  @read_line(written) catch BadLine(fault) {
    @fault = ReadError { line: @line_number, message: fault.message }
  }
}

fn Reader.read_line(edit self, line: Str) {
  comment_at = comment_start(line)
  if comment_at > 0 {
    var words = List<Str>()
    words.reserve(8)
    for word in line[..comment_at].words() { words.push(word) }
    if not words.is_empty() { @read_words(words) }
  }

  if comment_at < line.size and hides_a_line(line[comment_at..]) {
    fail BadLine { message: "this comment has text after a line break that isn't a newline" }
  }
}

table Keyword | word: Str  | usage: Str {
  fps         | "fps"      | "fps RATE"
  length      | "length"   | "length TIME"
  beats       | "beats"    | "beats TIME..."
  new_take    | "take"     | "take NAME"
  at          | "at"       | "at TIME [rating 0-10] [framing SIZE] [subject X Y]"
  unusable    | "unusable" | "unusable TAKE FROM TO"
  pin         | "pin"      | "pin TAKE FROM TO"
  min_shot    | "min-shot" | "min-shot TIME [TAKE]"
  max_shot    | "max-shot" | "max-shot TIME [TAKE]"
  pace        | "pace"     | "pace FROM TO SHORTEST LONGEST"
  penalty     | "penalty"  | "penalty cut|jump|leap|shift POINTS"
}

fn Reader.read_words(edit self, words: [Str]) {
  keyword = Keyword.all.first_where(known => known.word == words[0]) else {
    known = Keyword.all.map(known => known.word).join(", ")
    fail BadLine { message: "`{words[0]}` isn't one of {known}" }
  }

  match (keyword, words[1..]) {
    (:fps, [rate]) => @timeline.set_rate(rate)
    (:length, [length]) => @timeline.set_length(length)
    (:beats, [_, ..]) => for beat in words[1..] { @beats.push(@timeline.beat(beat)) }
    (:new_take, [name]) => @add_take(name)
    (:at, [start, _, ..]) => @add_mark(start, words[2..])
    (:unusable, [name, from, to]) => {
      source = @source(name)
      if @timeline.stretch(from, to) is some(spoiled) {
        @add_rule(words, :unusable(source, spoiled))
      }
    }
    (:pin, [name, from, to]) =>
      @add_rule(words, :pin(@source(name), @timeline.beat_span("pin", from, to)))
    (:min_shot, [length]) => @add_rule(words, :minimum(none, @timeline.shortest(length)))
    (:min_shot, [length, name]) =>
      @add_rule(words, :minimum(@source(name), @timeline.shortest(length)))
    (:max_shot, [length]) => @add_rule(words, :maximum(none, @timeline.longest(length)))
    (:max_shot, [length, name]) =>
      @add_rule(words, :maximum(@source(name), @timeline.longest(length)))
    (:pace, [from, to, shortest, longest]) =>
      @add_rule(words, :pace(@pace(from, to, shortest, longest)))
    (:penalty, [kind, points]) => @set_penalty(kind, points)
    else => fail expected(keyword)
  }
}

fn Reader.add_rule(edit self, words: [Str], rule: Rule) {
  @rules.push(rule)
  @rule_lines.push(@line_number, words)
}

fn expected(keyword: Keyword) -> BadLine { BadLine { message: "expected `{keyword.usage}`" } }

fn Reader.add_take(edit self, name: Str) {
  if name.chars.any(char => char.is_unsafe_to_print()) {
    fail BadLine { message: "a take's name can't have a control character" }
  }

  if @sources.has(name) {
    fail BadLine { message: "there is already a take named `{name}`" }
  }

  @finish_take()
  source = @sources.size
  @sources[name] = source
  @draft = Draft { line: @line_number, name }
}

fn Reader.finish_take(edit self) {
  Draft { line, name } = @draft.take() else return
  if @marks.cues.is_empty() {
    @bare_take_line = @bare_take_line else line
  } else {
    @takes.push(Take { name, marks: @marks })  // A copy has no spare room.
    @marks.clear()
  }
}

fn Reader.add_mark(edit self, time: Str, details: [Str]) {
  start = @timeline.nearest(time)
  if @draft is none { fail BadLine { message: "`at` has to follow a `take` line" } }
  previous = @marks.last()
  if previous is some(mark) and start <= mark.start {
    fail BadLine { message: "this has to be at least a frame later than the `at` before it" }
  }

  if previous is none and start > 0 {
    fail BadLine { message: "a take's first `at` has to be at 0" }
  }

  mark = read_mark(start, details, previous)
  @marks.push(start, Cue(mark.rating, mark.look))
}

// Whatever a mark leaves out stays as it was.
fn read_mark(start: Frame, details: [Str], previous: Mark?) -> Mark {
  var rating = previous?.rating, framing = previous?.look.framing
  var x = previous?.look.x, y = previous?.look.y
  var rest = details
  while not rest.is_empty() {
    match rest {
      ["rating", word, ..] =>
        (rating, rest) = (number(word, "a rating", project.best_rating), rest[2..])
      ["framing", word, ..] => (framing, rest) = (read_framing(word), rest[2..])
      ["subject", across, down, ..] => {
        (x, y, rest) =
          (number(across, "a position", 100), number(down, "a position", 100), rest[3..])
      }
      else => fail expected(:at)
    }
  }

  (some(known_rating), some(known_framing), some(known_x), some(known_y)) = (rating, framing, x, y)
    else fail BadLine { message: "a take's first `at` needs a rating, a framing and a subject" }

  Mark {
    start,
    rating: known_rating,
    look: Look { framing: known_framing, x: known_x, y: known_y },
  }
}

fn read_framing(word: Str) -> Framing {
  Framing.from_name(word) else {
    known = Framing.all.map(framing => framing.name).join(", ")
    fail BadLine { message: "`{word}` isn't one of {known}" }
  }
}

fn Reader.set_penalty(edit self, kind: Str, word: Str) {
  match kind {
    "cut" => @penalties.cut = number(word, "this penalty", project.max_penalty)
    "jump" => @penalties.jump = number(word, "this penalty", project.max_penalty)
    "leap" => @penalties.leap = number(word, "this penalty", project.max_penalty)
    "shift" => @penalties.shift = number(word, "this penalty", project.max_shift_penalty)
    else => fail expected(:penalty)
  }
}

fn number(word: Str, meaning: Str, highest: Int) -> Int {
  if word.parse_digits(10) is some(n) and n <= highest { return n }
  fail BadLine { message: "{meaning} is a whole number from 0 to {highest}, not `{word}`" }
}

fn Reader.pace(self, from: Str, to: Str, shortest: Str, longest: Str) -> Pace {
  pace = Pace {
    span: @timeline.beat_span("section", from, to),
    shortest: @timeline.shortest(shortest),
    longest: @timeline.longest(longest),
  }

  if pace.shortest > pace.longest { fail BadLine { message: "SHORTEST can't be above LONGEST" } }
  pace
}

fn Reader.source(self, name: Str) -> Size {
  @sources.get(name) else fail BadLine { message: "no take above this line is named `{name}`" }
}

pub fn Reader.finish(take self) -> ProjectFile {
  claim if succeeds {
    every frame: Frame {
      result.project.boundaries.has(frame)
        == (frame == 0 or (old @beats).has(frame) or frame == (old @timeline.length)?.end)
    }
  }

  if @fault is some(fault) { fail fault }
  rate = @timeline.rate else fail lacks(:fps)
  length = @timeline.length?.end else fail lacks(:length)
  if @beats.is_empty() { fail lacks(:beats) }
  if @sources.is_empty() { fail lacks(:new_take) }
  @finish_take()
  if @bare_take_line is some(line) {
    fail ReadError { line, message: "this take has no `at` line" }
  }

  var boundaries = [0] + @beats + [length]
  boundaries.sort()
  boundaries.dedup()
  ProjectFile {
    // allow(slow-guard): it goes over the beats once in a run
    project: Project { boundaries, takes: @takes, rules: @rules, penalties: @penalties },
    rate,
    rule_lines: @rule_lines,
  }
}

fn lacks(keyword: Keyword) -> ReadError {
  ReadError { line: none, message: "there is no `{keyword.word}` line" }
}
