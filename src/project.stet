// What the director supplies: the beats, the takes and her rules. All times are in frames.
import ./marks { Cue, Marks, describes }

// This is centuries of video, and keeps every sum of costs far inside an Int.
pub const max_frame = 1 << 40

// Frames are counted from the start of the song, which is frame 0.
pub type Frame = Int where 0 <= it <= max_frame

// The frames from `start` up to, but not including, `end`.
pub data Span { start: Frame, end: Frame } where start < end

pub fn Span.length(self) -> Int { @end - @start }

pub fn Span.overlaps(self, other: Span) -> Bool { @start < other.end and other.start < @end }

pub fn Span.contains(self, other: Span) -> Bool { @start <= other.start and other.end <= @end }

pub const best_rating = 10

pub type Rating = Int where 0 <= it <= best_rating

// Shot sizes, from the widest to the tightest.
pub type Framing = wide | full | medium | close | detail

pub type Percent = Int where 0 <= it <= 100

// How a picture is composed. The subject's position is measured from the left and from the top.
pub data Look { framing: Framing, x: Percent, y: Percent }

// Describes a take from frame `start` until its next mark.
pub data Mark { start: Frame, rating: Rating, look: Look }

pub data Take { name: Text, marks: Marks } where marks.cues.size > 0

// The latest mark that starts by this frame.
pub spec fn Take.mark_at(self, frame: Int) -> Mark {
  opaque

  claim every index in 0..@marks.given.size {
    if describes(@marks.given, index, frame) { result == @marks.given[index] }
  }

  @marks.given[@marks.given.find_last_where(mark => mark.start <= frame) else 0]
}

pub fn Take.cue_at(self, frame: Frame) -> Cue {
  claim result.holds(@mark_at(frame))

  @marks.cues[@marks.place_of(frame).index]
}

pub fn Take.look_at(self, frame: Frame) -> Look {
  claim result == @mark_at(frame).look

  @cue_at(frame).look()
}

// A shot that lies wholly inside the span is no shorter than `shortest`, and one that shows any of
// its frames is no longer than `longest`.
pub data Pace { span: Span, shortest: Frame, longest: Frame }

// Everything that an edit has to obey. A `source` is a position in the project's list of takes, and
// a minimum or a maximum that has none applies to every take.
pub type Rule =
  | unusable(source: Size, span: Span)
  | pin(source: Size, span: Span)
  | minimum(source: Size?, length: Frame)
  | maximum(source: Size?, length: Frame)
  | pace(Pace)

// A project is capped if it has a rule that says how long a shot may be at most. Otherwise a take
// may always play on, so two of its shots in a row are as good as one.
pub spec fn caps_length(rule: Rule) -> Bool { rule is :maximum(_, _) | :pace(_) }

// With these limits, the price of any cut fits in 15 bits, so the search can use narrow lanes.
pub const max_penalty = 5000
pub const max_shift_penalty = 50

pub type Penalty = Int where 0 <= it <= max_penalty
pub type ShiftPenalty = Int where 0 <= it <= max_shift_penalty

pub data Penalties {
  cut: Penalty = 20,        // for any cut
  jump: Penalty = 200,      // for a cut between pictures that are nearly the same
  leap: Penalty = 60,       // for each step in framing beyond a comfortable change
  shift: ShiftPenalty = 1,  // for each percent that the subject moves
}

// `boundaries` are the frames where a shot may start or end, in rising order: frame 0, the beats
// and the end of the song. Interval n is the frames from boundary n to boundary n + 1.
pub data Project {
  boundaries: List<Frame>,
  takes: List<Take>,
  rules: List<Rule> = [],
  penalties: Penalties = Penalties {},
}
  where boundaries.size >= 2
    and takes.size >= 1
    and boundaries[0] == 0
    and every i in 1..boundaries.size { boundaries[i - 1] < boundaries[i] }

pub spec fn are_rising(frames: [Frame]) -> Bool {
  every j in 0..frames.size {
    every i in 0..j { frames[i] < frames[j] }
  }
}

pub proof fn boundaries_rise(project: Project) { claim are_rising(project.boundaries) }

pub fn Project.length(self) -> Frame { @boundaries[@boundaries.size - 1] }

// A spec function needs a value for every input, so a take that doesn't exist is the first.
pub spec fn Project.footage(self, source: Int) -> Take {
  @takes[if 0 <= source < @takes.size { source } else { 0 }]
}

pub fn Project.interval_count(self) -> Size { @boundaries.size - 1 }

// One take, on screen for a span of the song. Takes are synchronized, so the span is the same in
// both.
pub data Shot { source: Size, span: Span }

pub data Edit { shots: List<Shot>, cost: Int }
