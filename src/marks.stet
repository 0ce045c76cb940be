// A take's marks, at a little over four bytes each. They're most of a project's memory.
import ./project { Frame, Framing, Look, Mark, Rating, best_rating }

// From the lowest bit up, a cue holds a mark's x and y (7 bits each), its framing (3), its rating
// (4) and how many frames it lasts (11). That length is 0 if it's too long, or has no end.
pub type Cue { bits: u32 }
  claim @bits & 127 <= 100, @bits >> 7 & 127 <= 100
  claim @bits >> 14 & 7 <= 4, @bits >> 17 & 15 <= best_rating

const length_shift = 21
const max_length = (1 << (32 - length_shift)) - 1

pub inline fn Cue.new(rating: Rating, look: Look) -> Cue {
  claim result.rating() == rating, result.shows(look), result.length() == 0

  Cue { bits: u32(look.x) | u32(look.y) << 7 | u32(Int(look.framing)) << 14 | u32(rating) << 17 }
}

// Fills a place whose value won't matter.
pub inline fn Cue.blank() -> Cue { Cue { bits: 0 } }

// This chooses between the numbers, which vector code can do.
pub inline fn Cue.either(is_first: Bool, first: Cue, second: Cue) -> Cue {
  claim result == if is_first { first } else { second }

  Cue { bits: if is_first { first.bits } else { second.bits } }
}

pub inline fn Cue.x(self) -> u32 { @bits & 127 }
pub inline fn Cue.y(self) -> u32 { @bits >> 7 & 127 }
pub inline fn Cue.framing(self) -> u32 { @bits >> 14 & 7 }
pub inline fn Cue.rating(self) -> u32 { @bits >> 17 & 15 }
pub inline fn Cue.length(self) -> u32 { @bits >> length_shift }

pub inline fn Cue.frame_cost(self) -> i32 { best_rating - i32(@rating()) }

pub spec fn Cue.shows(self, look: Look) -> Bool {
  @framing() == Int(look.framing) and @x() == look.x and @y() == look.y
}

pub spec fn Cue.holds(self, mark: Mark) -> Bool { @rating() == mark.rating and @shows(mark.look) }

pub fn Cue.look(self) -> Look {
  claim @shows(result)
  claim never panics

  Look { framing: Framing.all[Int(@framing())], x: Int(@x()), y: Int(@y()) }
}

inline fn Cue.lasting(self, length: Int) -> Cue {
  require 0 <= length <= max_length
  proved require @length() == 0
  claim result.length() == length, result.rating() == @rating()
  claim result.framing() == @framing(), result.x() == @x(), result.y() == @y()

  Cue { bits: @bits | u32(length) << length_shift }
}

// A mark's position in its take, and the frame where it starts.
pub data Place { index: Size, start: Frame }

// Where the last mark of a take ends.
pub const endless = 1 << 41

const signpost_spacing = 32

// A mark's start is found by adding up lengths from a signpost. There's one at every 32nd mark, and
// after each mark that's too long for its cue.
pub type Marks {
  pub readonly cues: List<Cue> = [],
  pub readonly last_start: Frame = 0,
  signposts: List<Place> = [],

  // The marks as they were given. Claims are about these, so they don't depend on the packing.
  pub readonly given: ProofOnly<List<Mark>> = proof_only([]),
}
  claim are_in_order(@given), are_packed(@given, @cues), are_signposted(@given, @signposts)
  claim @last_start == (@given.last()?.start else 0)

// The first mark is at frame 0, and each of the others is later than those before it.
pub spec fn are_in_order(list: [Mark]) -> Bool {
  (list.size == 0 or list[0].start == 0) and every j in 0..list.size {
    every i in 0..j { list[i].start < list[j].start }
  }
}

pub spec fn end_in(list: [Mark], index: Int) -> Int {
  if 0 <= index + 1 < list.size { list[index + 1].start } else { endless }
}

pub spec fn describes(list: [Mark], index: Int, frame: Int) -> Bool {
  0 <= index < list.size and list[index].start <= frame < end_in(list, index)
}

pub spec fn are_packed(list: [Mark], cues: [Cue]) -> Bool {
  cues.size == list.size and every i in 0..list.size {
    length = end_in(list, i) - list[i].start
    cues[i].holds(list[i]) and cues[i].length() == if length <= max_length { length } else { 0 }
  }
}

spec fn are_signposted(list: [Mark], posts: [Place]) -> Bool {
  (every post in posts {
    post.index < list.size and list[post.index].start == post.start
  })
    and (every j in 0..posts.size {
      every i in 0..j { posts[i].index < posts[j].index }
    })
    and every i in 0..list.size {
      if i == 0 or list[i].start - list[i - 1].start > max_length {
        any post in posts { post.index == i }
      }
    }
}

pub fn Marks.new() -> Marks {
  claim result.given.size == 0

  Marks {}
}

pub fn Marks.of(list: [Mark]) -> Marks {
  claim result.given == list

  var marks = Marks {}
  for mark in list { marks.push(mark.start, Cue(mark.rating, mark.look)) }

  marks
}

// The first mark is at frame 0, and each of the others is later than the one before it.
pub inline fn Marks.accepts(self, start: Frame) -> Bool {
  if @cues.is_empty() { start == 0 } else { start > @last_start }
}

pub inline fn Marks.push(edit self, start: Frame, cue: Cue) {
  require @accepts(start), cue.length() == 0
  claim @given == old @given + [Mark { start, rating: Int(cue.rating()), look: cue.look() }]

  (index, length) = (@cues.size, start - @last_start)
  if index > 0 and length <= max_length { @cues[index - 1] = @cues[index - 1].lasting(length) }
  if index % signpost_spacing == 0 or length > max_length {
    @signposts.push(Place { index, start })
  }

  @cues.push(cue)
  @last_start = start
  @given = proof_only(@given + [Mark { start, rating: Int(cue.rating()), look: cue.look() }])
}

pub fn Marks.clear(edit self) {
  claim @given.size == 0

  @cues.clear()
  @signposts.clear()
  @last_start = 0
  @given = proof_only([])
}

pub fn Marks.last(self) -> Mark? {
  claim result == @given.last()

  cue = try @cues.last()
  Mark { start: @last_start, rating: Int(cue.rating()), look: cue.look() }
}

// Returns the frame after the last one that this mark describes.
pub inline fn Marks.end_of(self, place: Place) -> Int {
  claim if place.index < @given.size and place.start == @given[place.index].start {
    result == end_in(@given, place.index)
  }

  length = @cues[place.index].length()
  if length > 0 { place.start + length } else { @end_of_long(place.index) }
}

pub fn Marks.end_of_long(self, index: Size) -> Int {
  claim if index < @cues.size and @cues[index].length() == 0 { result == end_in(@given, index) }

  @signposts.get(@signposts.partition_point(post => post.index <= index))?.start else endless
}

// Finds the mark that describes this frame.
pub fn Marks.place_of(self, frame: Frame) -> Place {
  claim describes(@given, result.index, frame), result.start == @given[result.index].start

  post = @signposts.partition_point(post => post.start <= frame) - 1
  var place = @signposts[post]
  loop {
    invariant place.start == @given[place.index].start, place.start <= frame

    length = Int(@cues[place.index].length())
    if length == 0 or frame < place.start + length { return place }
    place = Place { index: place.index + 1, start: place.start + length }
  }
}

pub fn Marks.list(self) -> List<Mark> {
  claim result == @given

  var list = List<Mark>(), start = 0
  for index, cue in @cues {
    invariant list == @given[..index], index == @given.size or start == @given[index].start

    list.push(Mark { start, rating: Int(cue.rating()), look: cue.look() })
    start = @end_of(Place { index, start })
  }

  list
}
