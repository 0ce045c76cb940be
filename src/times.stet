// Converts between frames and times as people write them. Nothing here uses floats, whose error
// could move a time that's exactly on a frame to the frame beside it.
part proofs/times

import ./project { Frame, max_frame }

type RateTerm = Int where 1 <= it <= 1_000_000

// This many frames take this many seconds.
pub data FrameRate { frames: RateTerm, seconds: RateTerm = 1 } where frames >= seconds

// Reads a whole number, a fraction such as 30000/1001, or the usual name of such a fraction.
pub fn FrameRate.parse(text: Str) -> FrameRate? {
  (top, bottom) = fraction_named(text).cut('/')
  frames = try RateTerm.of(try top.parse_digits(10))
  seconds = try RateTerm.of(try (bottom else "1").parse_digits(10))
  if frames < seconds { none } else { FrameRate { frames, seconds } }
}

fn fraction_named(text: Str) -> Str {
  match text {
    "23.976" | "23.98" => "24000/1001"
    "29.97" => "30000/1001"
    "59.94" => "60000/1001"
    else => text
  }
}

// A time that's halfway between two frames is nearest to the later one.
pub type Rounding = down | nearest | up

pub spec fn rounded(top: Int, bottom: Int, rounding: Rounding) -> Int {
  opaque

  if bottom <= 0 { return 0 }
  match rounding {
    :down => top / bottom
    :nearest => (2 * top + bottom) / (2 * bottom)
    :up => (top + bottom - 1) / bottom
  }
}

spec fn number_in(digits: [u8]) -> Int? {
  if digits.size == 0 or any byte in digits { digit_of(byte) >= 10 } { return none }
  value_of_digits(digits, 10)
}

spec fn whole_seconds_in(text: [u8]) -> Int? {
  (minutes, some(digits)) = text.cut(':') else return number_in(text)
  seconds = try number_in(digits)
  if digits.size != 2 or seconds >= 60 { return none }
  60 * (try number_in(minutes)) + seconds
}

// The frame that a time names, by exact arithmetic on numbers of any size.
pub spec fn frame_named(rate: FrameRate, text: [u8], rounding: Rounding) -> Int? {
  if text.last() == 'f' { return number_in(text[..text.size - 1]) }
  (whole, fraction) = text.cut('.')
  digits = fraction else ['0']
  unit = pow10(digits.size)
  seconds = (try whole_seconds_in(whole)) * unit + (try number_in(digits))
  rounded(seconds * rate.frames, unit * rate.seconds, rounding)
}

pub spec fn is_frame_named(frame: Frame?, rate: FrameRate, text: [u8], rounding: Rounding) -> Bool {
  if frame_named(rate, text, rounding) is some(named) and named <= max_frame {
    frame is some(found) and found == named
  } else {
    frame is none
  }
}

// Reads seconds (83.25), minutes and seconds (1:23.25) or a number of frames (1998f). Returns none
// if the text is none of those, or the time is too large.
pub fn FrameRate.parse_time(self, text: Str, rounding: Rounding) -> Frame? {
  claim is_frame_named(result, self, text, rounding)
  claim same as FrameRate.parse_any_time

  ticks = short_seconds(text) else return @parse_any_time(text, rounding)
  proof ticks_name_the_frame(self, text, ticks, rounding)
  @frame_at(ticks, rounding)
}

// Reads the usual kind of time, which is seconds with up to four digits on each side of the point.
fn short_seconds(text: Str) -> Ticks? {
  claim if result is some(ticks) { are_ticks_of(text, ticks) }

  var ticks = 0, at = 0
  while at < min(text.size, 4) and text[at].is_digit() {
    invariant ticks == ticks_per_second * value_of_digits(text.bytes[..at], 10)

    (ticks, at) = (10 * ticks + ticks_per_second * Int(text[at] - '0'), at + 1)
  }

  if at == 0 { return none }
  proof whole_part_is_cut(text, at)
  if at == text.size { return ticks }
  if text[at] != '.' or not (1 < text.size - at <= 5) { return none }
  spec whole = ticks
  digits = text.bytes[at + 1..]
  for place, byte in digits {
    invariant ticks == whole + ticks_of_digits(value_of_digits(digits[..place], 10), place)

    ticks += [1000, 100, 10, 1][place] * try byte.to_digit(10)
  }

  ticks
}

fn FrameRate.parse_any_time(self, text: Str, rounding: Rounding) -> Frame? {
  claim is_frame_named(result, self, text, rounding)

  if text.strip_suffix("f") is some(count) { return Frame.of(try count.parse_digits(10)) }

  (whole, fraction) = text.cut('.')

  // Counting in half frames lets one division serve for all three roundings.
  scale = 2 * @frames
  digits = fraction else "0"
  (carry, is_whole) = try scale_fraction(digits, scale)
  prove if whole_seconds_in(whole) is some(seconds) {
    frame_named(self, text, rounding)
      == some(frame_of_halves(seconds * scale + carry, is_whole, @seconds, rounding))
  } by {
    halves_name_the_frame(
      self,
      whole_seconds_in(whole) else 0,
      value_of_digits(digits, 10),
      pow10(digits.size),
      carry,
      is_whole,
      rounding,
    )
  }

  prove if whole_seconds_in(whole) is some(seconds) and seconds * scale + carry > Int.max_value() {
    frame_of_halves(seconds * scale + carry, is_whole, @seconds, rounding) > max_frame
  }

  scaled = try (try (try whole_seconds(whole)).checked_mul(scale)).checked_add(carry)
  halves = scaled / @seconds
  is_on_frame = is_whole and scaled % (2 * @seconds) == 0
  Frame.of(
    halves / 2 + match rounding {
      :down => 0
      :nearest => halves % 2
      :up => Int(not is_on_frame)
    }
  )
}

// A time in ten-thousandths of a second. The limit keeps it from overflowing as it's converted.
pub const ticks_per_second = 10_000
pub type Ticks = Int where 0 <= it < 1 << 42

pub inline fn FrameRate.frame_at(self, ticks: Ticks, rounding: Rounding) -> Frame? {
  spec frame = rounded(ticks * @frames, @seconds * ticks_per_second, rounding)
  claim if result is some(found) { found == frame } else { frame > max_frame }

  unit = @seconds * ticks_per_second
  nudge = match rounding {
    :down => 0
    :nearest => unit / 2
    :up => unit - 1
  }

  Frame.of(Int(u64(ticks * @frames + nudge) / u64(unit)))
}

fn whole_seconds(text: Str) -> Int? {
  claim if whole_seconds_in(text) is some(seconds) and seconds <= Int.max_value() {
    result is some(found) and found == seconds
  } else {
    result is none
  }

  (before, after) = text.cut(':')
  first = try before.parse_digits(10)
  digits = after else return first
  seconds = try digits.parse_digits(10)
  if digits.size != 2 or seconds >= 60 { return none }
  (try first.checked_mul(60)).checked_add(seconds)
}

// Multiplies 0.DIGITS by `scale` as on paper, so there may be any number of digits. Returns the
// whole part of the product, and whether that's all of it.
fn scale_fraction(digits: Str, scale: Int) -> (Int, Bool)? {
  proved require 0 < scale <= 2_000_000
  claim (result is none) == (number_in(digits) is none)
  claim if result is some((carry, is_whole)) {
    is_product(value_of_digits(digits, 10) * scale, pow10(digits.size), carry, is_whole)
  }

  if digits.is_empty() { return none }
  var carry = 0, is_whole = true
  for at, byte in reverse digits.bytes {
    proof first_digit_counts(digits.bytes[at..])
    proof product_takes_digit(
      digit_of(byte),
      value_of_digits(digits.bytes[at + 1..], 10),
      pow10(digits.size - at - 1),
      scale,
      carry,
      is_whole,
    )
    product = Int(try byte.to_digit(10)) * scale + carry
    (carry, is_whole) = (product / 10, is_whole and product % 10 == 0)
  }

  (carry, is_whole)
}

// A time with all of its digits. Zeros at the end are dropped, so fractions sort as their texts do.
type Seconds { whole: Int, fraction: Str }
  claim is_trimmed_fraction(@fraction)

// A time is `top` / `bottom` seconds.
spec data Ratio { top: Int, bottom: Int }

spec fn ratio_of(whole: Int, digits: [u8]) -> Ratio {
  Ratio {
    top: whole * pow10(digits.size) + value_of_digits(digits, 10),
    bottom: pow10(digits.size),
  }
}

spec fn is_less(a: Ratio, b: Ratio) -> Bool { a.top * b.bottom < b.top * a.bottom }

spec fn is_equal(a: Ratio, b: Ratio) -> Bool { a.top * b.bottom == b.top * a.bottom }

// The time that a text names, by exact arithmetic on all of its digits.
spec fn seconds_named(text: [u8]) -> Ratio? {
  (whole, fraction) = text.cut('.')
  digits = fraction else ['0']
  seconds = try whole_seconds_in(whole)
  if number_in(digits) is none or seconds > Int.max_value() { return none }
  ratio_of(seconds, digits)
}

// Reads a time such as 83.25 or 1:23.25. Returns none for anything else, even a number of frames.
fn Seconds.parse(text: Str) -> Seconds? {
  claim if seconds_named(text) is some(named) {
    result is some(found) and is_equal(ratio_of(found.whole, found.fraction), named)
  } else {
    result is none
  }

  (whole, fraction) = text.cut('.')
  digits = fraction else "0"
  if digits.is_empty() or not digits.bytes.all(byte => byte.is_digit()) { return none }
  trimmed = digits.trim_end_chars("0")
  proof zeros_add_nothing(digits, trimmed.size)
  Seconds { whole: try whole_seconds(whole), fraction: trimmed }
}

fn Seconds.is_before(self, other: Seconds) -> Bool {
  claim result == is_less(ratio_of(@whole, @fraction), ratio_of(other.whole, other.fraction))

  proof times_sort_by_parts(@whole, @fraction, other.whole, other.fraction)
  if @whole == other.whole { @fraction < other.fraction } else { @whole < other.whole }
}

// Says whether these are both times such as 83.25 or 1:23.25, and `to` is the earlier.
pub fn is_backward(from: Str, to: Str) -> Bool {
  claim result
    == (seconds_named(from) is some(start)
      and seconds_named(to) is some(end)
      and is_less(end, start))

  if short_seconds(from) is some(start) and short_seconds(to) is some(end) { return end < start }

  (some(start), some(end)) = (Seconds.parse(from), Seconds.parse(to)) else return false
  end.is_before(start)
}

// Says when a frame starts, to the nearest millisecond, as in 1:23.250.
pub fn FrameRate.clock(self, frame: Frame) -> Text {
  ms = frame.mul_div(1000 * @seconds, @frames, :half_up) else panic("a frame is a second at most")
  "{ms / 60_000}:{(ms / 1000 % 60).zero_pad(2)}.{(ms % 1000).zero_pad(3)}"
}

// Names a frame in non-drop timecode, which counts 29.97 or 30.01 frames a second as 30.
pub fn FrameRate.timecode(self, frame: Frame) -> Text {
  @timecode_parts(frame).map(part => part.zero_pad(2)).join(":")
}

// Returns the hours, the minutes, the seconds and the frames.
fn FrameRate.timecode_parts(self, frame: Frame) -> [Int; 4] {
  // A video editor that reads them at the nearest whole rate finds this frame.
  spec whole_rate = rounded(@frames, @seconds, :nearest)
  claim (3600 * result[0] + 60 * result[1] + result[2]) * whole_rate + result[3] == frame
  claim 0 <= result[0], 0 <= result[1] < 60, 0 <= result[2] < 60, 0 <= result[3] < whole_rate

  nominal = (2 * @frames + @seconds) / (2 * @seconds)
  seconds = frame / nominal
  [seconds / 3600, seconds / 60 % 60, seconds % 60, frame % nominal]
}
