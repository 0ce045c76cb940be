import random
import ./project { max_frame }
import ./samples { random_look }

// Lengths are on both sides of the longest that a cue holds.
fn random_marks(seed: u32) -> List<Mark> {
  var rng = random.new(seed), start = 0
  lengths = [1, 2, 48, max_length - 1, max_length, max_length + 1, max_length + 2, 1 << 33]
  choices = 1 + rng.below(lengths.size)
  List.filled_by(1 + rng.below(3 * signpost_spacing), _ => {
    mark = Mark { start, rating: rng.below(11), look: random_look(edit rng) }
    start += lengths[rng.below(choices)]
    mark
  })
}

test "a cue keeps its rating and its look" (rating: Rating, look: Look) {
  cue = Cue(rating, look)
  expect (Int(cue.rating()), cue.look(), cue.length()) == (rating, look, 0)
}

test "marks come out as they went in" (seed: u32) {
  list = random_marks(seed)
  expect Marks.of(list).list() == list
  expect Marks.of(list).last() == list.last()
}

test "a mark describes the frames from its start to the next one's" (seed: u32) {
  list = random_marks(seed)
  marks = Marks.of(list)
  for index, mark in list {
    place = Place { index, start: mark.start }
    end = list.get(index + 1)?.start else endless
    expect marks.end_of(place) == end
    expect marks.place_of(mark.start) == place
    expect marks.place_of(min(end - 1, max_frame)) == place
  }
}
