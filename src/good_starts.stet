// Where an uncapped search's shots started. A take's cheapest shot only changes when a later start
// beats it, so this needs just a bit for each take at each boundary.
pub type GoodStarts {
  pub readonly size: Size,  // the number of takes, with their padding

  // A take's bit is set if a shot from this boundary beat all of that take's earlier starts.
  bits: List<u16>,
}

pub fn GoodStarts.new(boundary_count: Size, size: Size) -> GoodStarts {
  require size % 16 == 0

  GoodStarts { size, bits: List.filled(boundary_count * size / 16, u16(0)) }
}

// Returns one boundary's bits, for 16 takes in each word.
pub fn GoodStarts.row(self, boundary: Size) -> edit [u16] { @bits.chunk(boundary, @size / 16) }

pub inline fn GoodStarts.add(edit self, source: Size, boundary: Size) {
  @row(boundary)[source / 16] |= u16(1) << (source % 16)
}

// Returns the start of a take's cheapest shot, among those that start no later than `boundary`.
pub fn GoodStarts.best(self, source: Size, boundary: Size) -> Size {
  var start = boundary
  while (@row(start)[source / 16] >> (source % 16)) & 1 == 0 { start -= 1 }
  start
}
