// Turns the times in a project file into frames, each in the way that its kind of line needs.
//
// A song seldom ends on a whole frame, so its last frame lasts beyond its length. Whether a time is
// at or after that length, or before another time, is decided by `is_before` and not by rounding.
import ./project { Frame, Span }
import ./reader { BadLine }
import ./times { FrameRate, Rounding, is_backward }

// The frame rate and the song's length, once their lines have been read.
pub type Timeline { pub readonly rate: FrameRate? = none, pub readonly length: Length? = none }

// The song's length as it was written, and rounded up. That frame is what `end` means.
pub data Length { word: Text, end: Frame }

// A time as it was written, and the frame that it was rounded to.
data Time { word: Str, frame: Frame }

pub fn Timeline.new() -> Timeline { Timeline {} }

pub fn Timeline.set_rate(edit self, word: Str) {
  if @rate is not none { fail BadLine { message: "the frame rate was already given" } }
  @rate = FrameRate.parse(word)
    else fail BadLine { message: "`{word}` isn't a frame rate, such as 25, 29.97 or 24000/1001" }
}

pub fn Timeline.set_length(edit self, word: Str) {
  if @length is not none {
    fail BadLine { message: "the song's length was already given" }
  }

  end = @frame(word, :up)
  if end == 0 {
    fail BadLine { message: "the song has to last at least a frame" }
  }

  @length = Length { word, end }
}

// Reads the time of an `at` line, which may be after the song's end.
pub fn Timeline.nearest(self, word: Str) -> Frame { @frame(word, :nearest) }

pub fn Timeline.shortest(self, word: Str) -> Frame { @frame(word, :up) }

pub fn Timeline.longest(self, word: Str) -> Frame {
  length = @frame(word, :up)
  if length == 0 {
    fail BadLine { message: "the longest shot has to last at least a frame" }
  }

  length
}

pub fn Timeline.beat(self, word: Str) -> Frame {
  beat = @as_beat(word)
  if beat > @song_length().frame {
    fail BadLine { message: "the beat at {word} is after the song ends" }
  }

  beat
}

// These times are rounded as beats are, so that a pin or a section from one beat to another doesn't
// spill over.
pub fn Timeline.beat_span(self, noun: Str, from: Str, to: Str) -> Span {
  frames = span(@as_beat(from), @as_beat(to))
  if frames.end > @song_length().frame {
    fail BadLine { message: "the {noun} goes on after the song ends" }
  }

  frames
}

// A time before the song's length goes to its nearest frame. One at or after it means `end`, unless
// its nearest frame is beyond that, which is returned for the callers to refuse.
inline fn Timeline.as_beat(self, word: Str) -> Frame {
  (time, length) = (@time(word, :nearest), @song_length())
  if time.frame >= length.frame or @is_before(time, length) { time.frame } else { length.frame }
}

// Returns the frames that an unusable stretch spoils, even partly. There are none if it starts once
// the song is over, and it may then run to `end`.
pub fn Timeline.stretch(self, from: Str, to: Str) -> Span? {
  start = @time(from, :down)
  is_in_song = @is_before(start, @song_length())
  if not is_in_song and to == "end" { return none }
  end = @time(to, :up)
  spoiled = span(start.frame, end.frame)
  if @is_before(end, start) { fail BadLine { message: "TO can't be before FROM" } }
  if is_in_song { spoiled } else { none }
}

fn span(start: Frame, end: Frame) -> Span {
  if end <= start {
    fail BadLine { message: "TO has to be at least a frame later than FROM" }
  }

  Span { start, end }
}

// Compares two times exactly as they were written, whichever way each was rounded.
inline fn Timeline.is_before(self, time: Time, other: Time) -> Bool {
  // Rounding moves a time by less than a frame, so only close ones need a second look.
  if (time.frame - other.frame).abs() > 1 { return time.frame < other.frame }
  match (time.is_in_seconds(), other.is_in_seconds()) {
    (true, true) => time.word != other.word and is_backward(from: other.word, to: time.word)
    (true, false) => @frame(time.word, :down) < other.frame
    (false, true) => time.frame < @frame(other.word, :up)
    (false, false) => time.frame < other.frame
  }
}

// The other times, such as `1998f` and `end`, are whole frames, which rounding doesn't change.
fn Time.is_in_seconds(self) -> Bool { @word[@word.size - 1].is_digit() }

fn Timeline.song_length(self) -> Time {
  length = @length else fail BadLine { message: "`length` has to come before this line" }
  Time { word: length.word, frame: length.end }
}

fn Timeline.time(self, word: Str, rounding: Rounding) -> Time {
  Time { word, frame: @frame(word, rounding) }
}

fn Timeline.frame(self, word: Str, rounding: Rounding) -> Frame {
  rate = @rate else fail BadLine { message: "`fps` has to come before any time" }
  if word == "end" { return @song_length().frame }
  rate.parse_time(word, rounding) else fail BadLine {
    message: "`{word}` isn't a time, such as 83.25, 1:23.25 or 1998f, or is too large",
  }
}
