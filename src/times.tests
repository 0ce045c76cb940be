const pal = FrameRate { frames: 25 }
const ntsc = FrameRate { frames: 30_000, seconds: 1001 }

fn roundings(rate: FrameRate, text: Str) -> List<Int> {
  Rounding.all.filter_map(rounding => rate.parse_time(text, rounding)).map(frame => Int(frame))
}

test "frame rates" {
  expect FrameRate.parse("25") == pal
  expect FrameRate.parse(each("29.97", "30000/1001")) == ntsc
  expect FrameRate.parse(each("23.976", "23.98")) == FrameRate { frames: 24_000, seconds: 1001 }
  expect FrameRate.parse("59.94") == FrameRate { frames: 60_000, seconds: 1001 }
  expect FrameRate.parse("1000000/1000000") == FrameRate { frames: 1_000_000, seconds: 1_000_000 }
  expect FrameRate.parse("1000001") is none
  expect FrameRate.parse(each("", "0", "-24", "24/0", "24/", "1/2", "24.5", "9999999")) is none
}

test "a time that's exactly on a frame isn't rounded" {
  expect roundings(pal, each("0.28", "0:00.280", "7f")) == [7, 7, 7]  // As floats, 0.28 * 25 > 7.
  expect roundings(pal, "1:23") == [2075, 2075, 2075]
  expect roundings(ntsc, "1.001") == [30, 30, 30]
}

test "any other time is rounded by all of its digits" {
  expect roundings(pal, "0.2800000000000000000000000000000000000000001") == [7, 7, 8]
  expect roundings(pal, "0.2999999999999999999999999999999999999999999") == [7, 7, 8]
  expect roundings(pal, "0.3") == [7, 8, 8]
}

test "what isn't a time is refused" {
  text =
    each("", ".", "1.", ".5", "-1", "1e3", "1.2.3", "1:5", "1:60", "1:00:00", "f", "1.5f", "1,5")
  expect roundings(pal, text).is_empty()
  expect Seconds.parse(text) is none
}

test "times in seconds are compared by all of their digits" {
  rising = ["0", "0.09", "0.1", "9.5", "16", "16.009999999999999999999", "16.01", "1:00", "60.1"]
  (first, second) = (each(0..rising.size), each(0..rising.size))
  (some(time), some(other)) =
    (Seconds.parse(rising[first]), Seconds.parse(rising[second])) else panic("these are times")
  expect time.is_before(other) == (first < second)
}

expect Seconds.parse(each("016.01", "16.010", "0:16.01")) == Seconds { whole: 16, fraction: "01" }

test "a time that's too large is refused" {
  text = each("1099511627777f", "99999999999", "9223372036854775807", "9223372036854775807:00")
  expect roundings(pal, text).is_empty()
}

test "rounding agrees with exact division" (rate: FrameRate, ms: u16) {
  (top, bottom) = (Int(ms) * rate.frames, 1000 * rate.seconds)
  expect roundings(rate, "{ms / 1000}.{(ms % 1000).zero_pad(3)}")
    == [top / bottom, (2 * top + bottom) / (2 * bottom), top.ceil_div(bottom)]
}

test "a printed time is nearest to its frame" (frame: Frame) {
  rate = each(pal, ntsc, FrameRate { frames: 1 })
  expect rate.parse_time(rate.clock(frame), :nearest) == frame
}

expect ntsc.clock(2500) == "1:23.417"
expect pal.timecode(24) == "00:00:00:24"
expect pal.timecode(25 * 3723 + 4) == "01:02:03:04"
expect ntsc.timecode(1800) == "00:01:00:00"

test "short times are read as any other is" (
  rate: FrameRate,
  whole: u16,
  fraction: u16,
  rounding: Rounding,
) {
  (before, after) = ("{whole}", fraction.zero_pad(5))
  for whole_size in 0..=before.size {
    for size in 0..=after.size {
      text = "{before[..whole_size]}.{after[..size]}"
      expect rate.parse_time(text, rounding) == rate.parse_any_time(text, rounding)
    }
  }

  expect rate.parse_time(before, rounding) == rate.parse_any_time(before, rounding)
}
