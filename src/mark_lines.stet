// A shortcut for `at` lines, which make up nearly all of a big project. Apart from their digits,
// they come in a few hundred shapes. Each shape is taken apart once, and from then on, one
// comparison recognizes a line and one shuffle picks out its numbers. Any other line, and any line
// with a fault, is left to the reader.
import masks
import cpu/simd512
import ./marks { Cue, Marks }
import ./project { Frame, Framing, Look, Percent, Rating }
import ./times { FrameRate, ticks_per_second }

// A line that has a shape fits in one vector, along with its newline.
const width = 64
type Column = u8 where it < width

// The numbers in a line. Each has up to four digits, and one that's left out is 0.
type Field = minutes | whole | fraction | rating | x | y
type Numbers = [u32; 8]

// A time in any other form has no fields, and is read from its text.
type TimeForm = seconds | clock | frames | other(start: Column, end: Column)

data Shape {
  text: [u8; width] = [0; width],  // with 0 for each digit

  // The column of each digit of each field. Column 0 never has a digit, so it stands for a zero.
  columns: [Column; 32] = [0; 32],
  time: TimeForm = :seconds,
  has_rating: Bool = false,
  framing: Framing? = none,
  has_subject: Bool = false,
}

// Returns none unless this is a short `at` line that names each part at most once, and has no
// comment.
fn Shape.of(line: [u8]) -> Shape? {
  if line.size >= width { return none }
  var words = Words { line }
  if words.next() != "at".bytes { return none }
  var shape = Shape {}
  time = words.next()
  shape.time =
    shape.place_time(time, words.end) else :other(u8(words.end - time.size), u8(words.end))
  var part = words.next()
  loop {
    if part == "rating".bytes and not shape.has_rating {
      try shape.place(:rating, words.next(), words.end)
      shape.has_rating = true
    } else if part == "framing".bytes and shape.framing is none {
      shape.framing = try Framing.from_name(try words.next().utf8())
    } else if part == "subject".bytes and not shape.has_subject {
      try shape.place(:x, words.next(), words.end)
      try shape.place(:y, words.next(), words.end)
      shape.has_subject = true
    } else {
      return none
    }

    part = words.next()
    if part.is_empty() { break }
  }

  for column, byte in line {
    shape.text[column] = if byte.is_digit() { '0' } else { byte }
  }

  shape.text[line.size] = '\n'
  shape
}

// `end` is the column after the last word that was returned.
type Words { line: [u8], end: Size = 0 }

// Returns an empty word at the end of the line.
fn Words.next(edit self) -> [u8] {
  from self

  while @end < @line.size and @line[@end].is_space() { @end += 1 }
  start = @end
  while @end < @line.size and not @line[@end].is_space() { @end += 1 }
  @line[start..@end]
}

fn Shape.place_time(edit self, time: [u8], end: Size) -> TimeForm? {
  if time.strip_suffix("f") is some(count) {
    try @place(:whole, count, end - 1)
    return :frames
  }

  (before, fraction) = time.cut('.')
  whole_end = end - time.size + before.size
  if fraction is some(digits) {
    try @place(:fraction, digits, end)
    @columns[4 * Int(Field.fraction)..][..4].rotate_right(digits.size)
  }

  (minutes, some(seconds)) = before.cut(':') else {
    try @place(:whole, before, whole_end)
    return :seconds
  }

  if seconds.size != 2 { return none }
  try @place(:minutes, minutes, whole_end - 3)
  try @place(:whole, seconds, whole_end)
  :clock
}

// Notes the columns of a field, which come just before `end`. Returns none if it isn't a number
// that fits.
fn Shape.place(edit self, field: Field, digits: [u8], end: Size) -> ()? {
  if not (1 <= digits.size <= 4) or not digits.all(byte => byte.is_digit()) { return none }
  for back in 1..=digits.size { @columns[4 * Int(field) + 4 - back] = u8(end - back) }
  some(())
}

// With more shapes than this, the others take the reader's slower way. So do shapes that find this
// many slots taken.
const max_shapes = 1024
const max_probes = 4
const slot_bits = 12

// A position in the list of shapes. The first is a blank, which stands for none.
type ShapeIndex = u16

// A batch is small enough to stay in the nearest cache. Its last vector may add `width` more lines.
const batch_lines = 96
const max_lines = batch_lines + width

// Holds the shapes that have been seen, and what was found in the latest batch of lines.
pub type Scanner {
  slots: List<ShapeIndex> = List.filled(1 << slot_bits, 0),  // a hash table
  shapes: List<Shape> = [Shape {}],
  pub readonly count: Size = 0,
  starts: [Size; max_lines + 1] = [0; max_lines + 1],
  line_shapes: [ShapeIndex; max_lines] = [0; max_lines],
  numbers: [Numbers; max_lines] = [[0; 8]; max_lines],
} where count <= max_lines and slots.size == 1 << slot_bits

pub fn Scanner.new() -> Scanner { Scanner {} }

// Says where a line of the batch starts. Line `count` is the one after the batch.
pub fn Scanner.start_of(self, line: Size) -> Size { @starts[line] }

// Takes a batch of lines from the start of `text`. It stays two vectors short of the end.
pub fn Scanner.scan(edit self, text: [u8]) {
  var misses = [u8(0); max_lines + 1]
  miss_count = @try_first_slots(text, edit misses)
  for line in misses[..miss_count] { @line_shapes[line] = @look_up(text, line) }
}

// Nearly every line has the shape in its first slot, which this tries without a branch. It lists
// the other lines, and returns how many there are.
simd fn Scanner.try_first_slots(edit self, text: [u8], edit misses: [u8; max_lines + 1]) -> Size {
  simd512.enable()
  @find_lines(text)
  (slots, shapes) = (@slots[..1 << slot_bits], @shapes[..])
  var miss_count = 0
  for line in 0..@count {
    (window, in_line) = @window(text, line)
    index = slots[first_slot(window, in_line)]
    (fits, numbers) = shapes[Int(index)].read(window, in_line)
    (@line_shapes[line], @numbers[line]) = (index, numbers)
    misses[miss_count] = u8(line)
    miss_count += Int(not fits)
  }

  miss_count
}

inline fn Scanner.find_lines(edit self, text: [u8]) {
  var count = 0, at = 0
  while count <= batch_lines and at + 2 * width <= text.size {
    block = text[at..][..width]
    var newlines = masks.bitmask_x64(k => block[k] == '\n')
    found = newlines.count_ones()

    // A block seldom has more than two, and storing two regardless saves a branch.
    for nth in 1..=2 {
      @starts[count + nth] = at + masks.first_set_bit(newlines) + 1
      newlines = masks.clear_first_set_bit(newlines)
    }

    for nth in 3..=found {
      @starts[count + nth] = at + masks.first_set_bit(newlines) + 1
      newlines = masks.clear_first_set_bit(newlines)
    }

    (count, at) = (count + found, at + width)
  }

  @count = count
}

// Returns the vector that a line begins, and a bit for each byte of it that's in the line.
inline fn Scanner.window(self, text: [u8], line: Size) -> ([u8], u64) {
  from text

  window = text[@starts[line]..][..width]
  newlines = masks.bitmask_x64(k => window[k] == '\n')
  (window, newlines ^ (newlines -% 1))
}

inline fn first_slot(window: [u8], in_line: u64) -> Size {
  require window.size == width

  // This bit is set in every digit and in no space, and it tells `wide` from `full`.
  outline = masks.bitmask_x64(k => window[k] & 16 == 0) & in_line
  Int((outline *% 0x9e37_79b9_7f4a_7c15) >> (64 - slot_bits))
}

// Says whether a line has this shape, and returns its numbers if it does.
inline fn Shape.read(self, window: [u8], in_line: u64) -> (Bool, Numbers) {
  require window.size == width

  var digits = [u8(0); width], picked = [u8(0); 32], pairs = [u16(0); 16], numbers = [u32(0); 8]
  for k in 0..width { digits[k] = window[k] -% @text[k] }
  misfits = masks.bitmask_x64(k => digits[k] > if @text[k] == '0' { 9 } else { 0 })
  for k in 0..32 { picked[k] = digits[@columns[k]] }
  for k in 0..16 { pairs[k] = u16(picked[2 * k]) * 10 + u16(picked[2 * k + 1]) }
  for k in 0..8 { numbers[k] = u32(pairs[2 * k]) * 100 + u32(pairs[2 * k + 1]) }
  (misfits & in_line == 0, numbers)
}

// Returns a line's shape, which may be a new one, and stores its numbers.
fn Scanner.look_up(edit self, text: [u8], line: Size) -> ShapeIndex {
  written = text[@starts[line]..@starts[line + 1] - 1]

  // Such a line never has a shape, and a file may have a comment on every line.
  if written.size >= width or written.has('#') { return 0 }
  loop {
    match @probe(text, line) {
      :found(index) => return index
      :crowded => return 0
      :free(slot) => {
        if @shapes.size == max_shapes { return 0 }
        shape = Shape.of(written) else return 0
        @slots[slot] = u16(@shapes.size)
        @shapes.push(shape)
      }
    }
  }
}

type Probe = found(ShapeIndex) | free(slot: Size) | crowded

simd fn Scanner.probe(edit self, text: [u8], line: Size) -> Probe {
  simd512.enable()
  (window, in_line) = @window(text, line)
  for step in 0..max_probes {
    slot = (first_slot(window, in_line) + step) % (1 << slot_bits)
    index = @slots[slot]
    if index == 0 { return :free(slot) }
    (fits, numbers) = @shapes[Int(index)].read(window, in_line)
    if fits {
      @numbers[line] = numbers
      return :found(index)
    }
  }

  :crowded
}

// Adds the marks of the batch from line `first` on, and returns the first line that it can't take.
pub fn Scanner.add_marks(
  self,
  text: [u8],
  first: Size,
  rate: FrameRate,
  edit marks: Marks,
) -> Size {
  var cue = marks.cues.last()
  for line in first..@count {
    index = @line_shapes[line]
    if index == 0 { return line }
    (shape, numbers) = (@shapes[Int(index)], @numbers[line])
    time = match shape.time {
      :other(from, to) => parse_time(text[@starts[line]..][from..to], rate)
      else => time_of(shape.time, numbers, rate)
    }

    start = time else return line
    next = shape.cue_after(cue, numbers) else return line
    if not marks.accepts(start) { return line }
    marks.push(start, next)
    cue = next
  }

  @count
}

fn parse_time(word: [u8], rate: FrameRate) -> Frame? { rate.parse_time(try word.utf8(), :nearest) }

inline fn time_of(form: TimeForm, numbers: Numbers, rate: FrameRate) -> Frame? {
  var whole = Int(numbers[Int(Field.whole)])
  if form is :frames { return whole }
  if form is :clock {
    if whole >= 60 { return none }
    whole += 60 * Int(numbers[Int(Field.minutes)])
  }

  rate.frame_at(whole * ticks_per_second + Int(numbers[Int(Field.fraction)]), :nearest)
}

// Whatever a line leaves out stays as it was.
inline fn Shape.cue_after(self, previous: Cue?, numbers: Numbers) -> Cue? {
  rating = try Rating.of(Int(numbers[Int(Field.rating)]))
  x = try Percent.of(Int(numbers[Int(Field.x)]))
  y = try Percent.of(Int(numbers[Int(Field.y)]))
  if @has_rating and @has_subject and @framing is some(framing) {
    return Cue(rating, Look { framing, x, y })
  }

  before = try previous
  var look = before.look()
  if @framing is some(framing) { look.framing = framing }
  if @has_subject { (look.x, look.y) = (x, y) }
  Cue(if @has_rating { rating } else { Int(before.rating()) }, look)
}
