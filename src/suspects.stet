// The rules that a conflict may yet include, while it's being narrowed down.

// They're the rules that are known to be needed, and the first `count` rules.
pub data Suspects { is_needed: [Bool], count: Size }

pub inline fn Suspects.has(self, at: Size) -> Bool { at < @count or @is_needed[at] }

// For proofs, the same for any position, and as a list.
pub spec fn Suspects.includes(self, at: Int) -> Bool { is_suspect(@is_needed, @count, at) }

pub spec fn Suspects.positions(self) -> [Size] { suspects(@is_needed, @count, -1) }

pub spec fn is_suspect(is_needed: [Bool], count: Int, at: Int) -> Bool {
  0 <= at < is_needed.size and (at < count or is_needed[at])
}

// The needed rules and the first `count` rules, without the one at `spared`.
pub spec fn suspects(is_needed: [Bool], count: Int, spared: Int) -> [Size] {
  opaque

  claim every at: Size {
    result.has(at) == (at != spared and is_suspect(is_needed, count, at))
  }

  if is_needed.size == 0 { return [] }
  last = is_needed.size - 1
  earlier = suspects(is_needed[..last], count, spared)
  if last != spared and is_suspect(is_needed, count, last) and Size.of(last) is some(at) {
    earlier + [at]
  } else {
    earlier
  }
}
