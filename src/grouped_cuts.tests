import random
import ./byte_cuts
import ./samples { random_look }

test "groups give the prices that single shots do" (seed: u32) {
  var rng = random.new(seed)
  (least, range) = ([0, 0, 100, 230][rng.below(4)], [1, 40, 300][rng.below(3)])
  present = [0.05, 0.3, 1.0][rng.below(3)]
  handicaps = List<Handicap>.filled_by(block, _ => {
    u16(if rng.chance(present) { least + rng.below(range) } else { absent })
  })

  outgoing = List.filled_by(block, _ => Cue(5, random_look(edit rng)))
  incoming = List.filled_by(tile + block * rng.below(2), _ => Cue(5, random_look(edit rng)))
  leap = [0, 60, 128, 5000][rng.below(4)]
  var grouped = Rows(), single = byte_cuts.Rows()
  var lowest = List.filled(incoming.size, u16(0)), expected = List.filled(incoming.size, u16(0))
  grouped.set(handicaps, outgoing)
  grouped.price(incoming, leap, edit lowest)
  single.set(handicaps, outgoing)
  single.price(incoming, leap, edit expected)
  expect lowest == expected
}
