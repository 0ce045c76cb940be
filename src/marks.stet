// A take's marks, at a little over four bytes each. They're most of a project's memory.
import ./project { Frame, Framing, Look, Mark, Rating, best_rating }

// From the lowest bit up, a cue holds a mark's x and y (7 bits each), its framing (3), its rating
// (4) and how many frames it lasts (11). That length is 0 if it's too long, or has no end.
pub data Cue { bits: u32 }

const length_shift = 21
const max_length = (1 << (32 - length_shift)) - 1

pub inline fn Cue.new(rating: Rating, look: Look) -> Cue {
  Cue { bits: u32(look.x) | u32(look.y) << 7 | u32(Int(look.framing)) << 14 | u32(rating) << 17 }
}

pub inline fn Cue.x(self) -> u32 { @bits & 127 }
pub inline fn Cue.y(self) -> u32 { @bits >> 7 & 127 }
pub inline fn Cue.framing(self) -> u32 { @bits >> 14 & 7 }
pub inline fn Cue.rating(self) -> u32 { @bits >> 17 & 15 }
pub inline fn Cue.length(self) -> u32 { @bits >> length_shift }

pub inline fn Cue.frame_cost(self) -> i32 { best_rating - i32(@rating()) }

pub fn Cue.look(self) -> Look {
  Look { framing: Framing.all[Int(@framing())], x: Int(@x()), y: Int(@y()) }
}

// A mark's position in its take, and the frame where it starts.
pub data Place { index: Size, start: Frame }

// Where the last mark of a take ends.
pub const endless = 1 << 41

const signpost_spacing = 32

// A mark's start is found by adding up lengths from a signpost. There's one at every 32nd mark, and
// after each mark that's too long for its cue.
pub type Marks {
  pub readonly cues: List<Cue> = [],
  pub readonly last_start: Frame = 0,
  signposts: List<Place> = [],
}

pub fn Marks.new() -> Marks { Marks {} }

pub fn Marks.of(list: [Mark]) -> Marks {
  var marks = Marks {}
  for mark in list { marks.push(mark.start, Cue(mark.rating, mark.look)) }
  marks
}

// The first mark is at frame 0, and each of the others is later than the one before it.
pub inline fn Marks.accepts(self, start: Frame) -> Bool {
  if @cues.is_empty() { start == 0 } else { start > @last_start }
}

pub inline fn Marks.push(edit self, start: Frame, cue: Cue) {
  require @accepts(start), cue.length() == 0

  (index, length) = (@cues.size, start - @last_start)
  if index > 0 and length <= max_length { @cues[index - 1].bits |= u32(length) << length_shift }
  if index % signpost_spacing == 0 or length > max_length {
    @signposts.push(Place { index, start })
  }

  @cues.push(cue)
  @last_start = start
}

pub fn Marks.clear(edit self) {
  @cues.clear()
  @signposts.clear()
  @last_start = 0
}

pub fn Marks.last(self) -> Mark? {
  cue = try @cues.last()
  Mark { start: @last_start, rating: Int(cue.rating()), look: cue.look() }
}

// Returns the frame after the last one that this mark describes.
pub inline fn Marks.end_of(self, place: Place) -> Int {
  length = @cues[place.index].length()
  if length > 0 { place.start + length } else { @end_of_long(place.index) }
}

pub fn Marks.end_of_long(self, index: Size) -> Int {
  @signposts.get(@signposts.partition_point(post => post.index <= index))?.start else endless
}

// Finds the mark that describes this frame.
pub fn Marks.place_of(self, frame: Frame) -> Place {
  var place = @signposts[@signposts.partition_point(post => post.start <= frame) - 1]
  loop {
    length = Int(@cues[place.index].length())
    if length == 0 or frame < place.start + length { return place }
    place = Place { index: place.index + 1, start: place.start + length }
  }
}

pub fn Marks.list(self) -> List<Mark> {
  var start = 0
  List.filled_by(@cues.size, index => {
    mark = Mark { start, rating: Int(@cues[index].rating()), look: @cues[index].look() }
    start = @end_of(Place { index, start })
    mark
  })
}
