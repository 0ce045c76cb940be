import random
import ./pricing { footage_cost }
import ./samples { random_project, rated, span }

fn expect_in_step(player: Player, takes: [Take]) {
  for source, footage in takes {
    expect player.before[source].look() == footage.look_at(player.frame - 1)
    expect player.after[source].look() == footage.look_at(player.frame)
    expect player.played[source] == footage_cost(footage, span(0, player.frame))
  }
}

test "it has each take's looks and cost, however far it moves at a time" (seed: u32) {
  project = random_project(seed, max_takes: 70, max_intervals: 12)
  var rng = random.new(seed), player = Player(project.takes)
  while player.frame < project.length() {
    player.advance(player.frame + 1 + rng.below(12))
    expect_in_step(player, project.takes)
  }
}

test "a mark may be too long for its cue" {
  takes = [rated(:wide, [(0, 1), (5000, 2), (5001, 3), (9000, 4), (1 << 30, 5)])]
  var player = Player(takes)
  for frame in [4999, 5000, 9001, max_piece, 9000 + max_piece, 1 << 30, 1 << 31] {
    player.advance(frame)
    expect_in_step(player, takes)
  }
}
