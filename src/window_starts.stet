// Where a capped search's shots started: for each take and each boundary, the start of its cheapest
// shot that ends there. That's four bytes for each take at each boundary.
pub type WindowStarts { take_count: Size, starts: List<u32> }

pub fn WindowStarts.new(boundary_count: Size, take_count: Size) -> WindowStarts {
  WindowStarts { take_count, starts: List.filled(boundary_count * take_count, u32(0)) }
}

pub inline fn WindowStarts.set(edit self, source: Size, end: Size, start: Size) {
  @starts[end * @take_count + source] = u32(start)
}

pub fn WindowStarts.get(self, source: Size, end: Size) -> Size {
  @starts[end * @take_count + source]
}
