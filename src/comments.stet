// Finds the comment in a line of a project file, and checks that it doesn't hide another line.

// Finds the first word that starts with `#`, or else the end of the line.
pub fn comment_start(line: Str) -> Size {
  var at = line.find_or_end('#')
  while 0 < at < line.size and not line[at - 1].is_space() {
    at += 1 + line[at + 1..].find_or_end('#')
  }

  at
}

// An editor may show what follows one of these breaks as a line of its own.
pub fn hides_a_line(comment: Str) -> Bool {
  var is_past_break = false
  for char in comment[skip_to_break(comment)..].chars {
    match char {
      '\r' | '\u{b}' | '\u{c}' | '\u{85}' | '\u{2028}' | '\u{2029}' => is_past_break = true
      ' ' | '\t' => {}
      else => if is_past_break { return true }
    }
  }

  false
}

// Finds the first byte that may begin such a break, much sooner than decoding the text would.
simd fn skip_to_break(comment: [u8]) -> Size {
  comment.find_where(byte => byte is 0x0b..=0x0d | 0xc2 | 0xe2) else comment.size
}
