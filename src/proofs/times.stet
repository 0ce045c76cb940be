part of times

// Rounding, without division

spec fn is_rounded(frame: Int, top: Int, bottom: Int, rounding: Rounding) -> Bool {
  match rounding {
    :down => frame * bottom <= top < frame * bottom + bottom
    :nearest => 2 * frame * bottom - bottom <= 2 * top < 2 * frame * bottom + bottom
    :up => frame * bottom - bottom < top <= frame * bottom
  }
}

proof fn rounds_once(frame: Int, top: Int, bottom: Int, rounding: Rounding) {
  require top >= 0, bottom > 0
  claim is_rounded(frame, top, bottom, rounding) == (rounded(top, bottom, rounding) == frame)
}

proof fn rounds_alike(top: Int, bottom: Int, factor: Int, rounding: Rounding) {
  require top >= 0, bottom > 0, factor > 0
  claim rounded(top * factor, bottom * factor, rounding) == rounded(top, bottom, rounding)

  frame = rounded(top, bottom, rounding)
  rounds_once(frame, top, bottom, rounding)
  prove is_rounded(frame, top * factor, bottom * factor, rounding)
}

// Any time

// `whole` is the whole part of top / unit, and `is_whole` says whether that's all of it.
spec fn is_product(top: Int, unit: Int, whole: Int, is_whole: Bool) -> Bool {
  whole >= 0 and whole * unit <= top < whole * unit + unit and is_whole == (top == whole * unit)
}

proof fn first_digit_counts(digits: [u8]) {
  require digits.size > 0
  claim value_of_digits(digits, 10)
    == digit_of(digits[0]) * pow10(digits.size - 1) + value_of_digits(digits[1..], 10)
  decreases digits.size

  if digits.size > 1 { first_digit_counts(digits[..digits.size - 1]) }
}

proof fn product_takes_digit(
  digit: Int,
  rest: Int,
  unit: Int,
  scale: Int,
  carry: Int,
  is_whole: Bool,
) {
  require digit >= 0, unit > 0, scale > 0, is_product(rest * scale, unit, carry, is_whole)

  spec product = digit * scale + carry
  claim is_product(
    (digit * unit + rest) * scale,
    10 * unit,
    product / 10,
    is_whole and product % 10 == 0,
  )
}

// `scaled` is the time in half frames, times the rate's `seconds`, and rounded down.
spec fn frame_of_halves(scaled: Int, is_whole: Bool, seconds: RateTerm, rounding: Rounding) -> Int {
  halves = scaled / seconds
  halves / 2 + match rounding {
    :down => 0
    :nearest => halves % 2
    :up => if is_whole and scaled % (2 * seconds) == 0 { 0 } else { 1 }
  }
}

proof fn halves_are_rounded(
  top: Int,
  unit: Int,
  scaled: Int,
  is_whole: Bool,
  seconds: RateTerm,
  rounding: Rounding,
) {
  require unit > 0, is_product(2 * top, unit, scaled, is_whole)
  claim rounded(top, unit * seconds, rounding)
    == frame_of_halves(scaled, is_whole, seconds, rounding)

  (halves, bottom) = (scaled / seconds, unit * seconds)
  prove (scaled % (2 * seconds) == 0) == (scaled % seconds == 0 and halves % 2 == 0)
  rounds_once(frame_of_halves(scaled, is_whole, seconds, rounding), top, bottom, rounding)
}

proof fn halves_name_the_frame(
  rate: FrameRate,
  whole: Int,
  fraction: Int,
  unit: Int,
  carry: Int,
  is_whole: Bool,
  rounding: Rounding,
) {
  require whole >= 0, unit > 0, is_product(fraction * (2 * rate.frames), unit, carry, is_whole)

  spec top = (whole * unit + fraction) * rate.frames
  spec scaled = whole * (2 * rate.frames) + carry
  claim rounded(top, unit * rate.seconds, rounding)
    == frame_of_halves(scaled, is_whole, rate.seconds, rounding)

  halves_are_rounded(top, unit, scaled, is_whole, rate.seconds, rounding)
}

// Short times

// What the first `count` digits after the point come to.
spec fn ticks_of_digits(value: Int, count: Int) -> Int {
  match count {
    1 => 1000 * value
    2 => 100 * value
    3 => 10 * value
    else => value
  }
}

spec fn are_ticks_of(text: [u8], ticks: Int) -> Bool {
  (whole, fraction) = text.cut('.')
  digits = fraction else ['0']
  seconds = whole_seconds_in(whole) else return false
  part = number_in(digits) else return false
  text.last() != 'f'
    and digits.size <= 4
    and ticks == ticks_per_second * seconds + ticks_of_digits(part, digits.size)
}

proof fn whole_part_is_cut(text: [u8], at: Int) {
  require 0 < at <= text.size, every byte in text[..at] { digit_of(byte) < 10 }
  claim whole_seconds_in(text[..at]) == some(value_of_digits(text[..at], 10))
  claim if at == text.size { text.cut('.') == (text, none) }
  claim if at < text.size and text[at] == '.' {
    text.cut('.') == (text[..at], some(text[at + 1..]))
  }
}

proof fn ticks_name_the_frame(rate: FrameRate, text: [u8], ticks: Int, rounding: Rounding) {
  require are_ticks_of(text, ticks)
  claim frame_named(rate, text, rounding)
    == some(rounded(ticks * rate.frames, rate.seconds * ticks_per_second, rounding))

  (whole, fraction) = text.cut('.')
  digits = fraction else ['0']
  (unit, factor) = (pow10(digits.size), ticks_of_digits(1, digits.size))
  seconds = (whole_seconds_in(whole) else 0) * unit + value_of_digits(digits, 10)
  prove unit * factor == ticks_per_second and seconds * factor == ticks
  rounds_alike(seconds * rate.frames, unit * rate.seconds, factor, rounding)
}

// Comparing times

spec fn is_trimmed_fraction(digits: [u8]) -> Bool {
  (every byte in digits { digit_of(byte) < 10 }) and digits.last() != '0'
}

proof fn zeros_add_nothing(digits: [u8], kept: Int) {
  require 0 <= kept <= digits.size, every at in kept..digits.size { digits[at] == '0' }
  claim is_equal(ratio_of(0, digits[..kept]), ratio_of(0, digits))
  decreases digits.size

  if kept < digits.size { zeros_add_nothing(digits[..digits.size - 1], kept) }
}

proof fn fraction_is_proper(digits: [u8]) {
  require every byte in digits { digit_of(byte) < 10 }
  claim value_of_digits(digits, 10) < pow10(digits.size)
  decreases digits.size

  if digits.size > 0 { fraction_is_proper(digits[..digits.size - 1]) }
}

proof fn whole_part_decides(
  whole: Int,
  top: Int,
  unit: Int,
  other: Int,
  other_top: Int,
  other_unit: Int,
) {
  require 0 <= top < unit, 0 <= other_top < other_unit
  claim ((whole * unit + top) * other_unit < (other * other_unit + other_top) * unit)
    == if whole == other { top * other_unit < other_top * unit } else { whole < other }
}

proof fn fractions_sort_as_texts(a: [u8], b: [u8]) {
  require is_trimmed_fraction(a), is_trimmed_fraction(b)
  claim a.less(b) == is_less(ratio_of(0, a), ratio_of(0, b))
  decreases a.size

  if a.size > 0 and b.size > 0 {
    first_digit_counts(a)
    first_digit_counts(b)
    fractions_sort_as_texts(a[1..], b[1..])
    fraction_is_proper(a[1..])
    fraction_is_proper(b[1..])  // On both sides, the rest is worth less than a first digit of 1.
    whole_part_decides(
      digit_of(a[0]),
      value_of_digits(a[1..], 10),
      pow10(a.size - 1),
      digit_of(b[0]),
      value_of_digits(b[1..], 10),
      pow10(b.size - 1),
    )
  }
}

proof fn times_sort_by_parts(whole: Int, a: [u8], other: Int, b: [u8]) {
  require is_trimmed_fraction(a), is_trimmed_fraction(b)
  claim is_less(ratio_of(whole, a), ratio_of(other, b))
    == if whole == other { a.less(b) } else { whole < other }

  fractions_sort_as_texts(a, b)
  fraction_is_proper(a)
  fraction_is_proper(b)  // Neither fraction can make up a whole second.
  whole_part_decides(
    whole,
    value_of_digits(a, 10),
    pow10(a.size),
    other,
    value_of_digits(b, 10),
    pow10(b.size),
  )
}
