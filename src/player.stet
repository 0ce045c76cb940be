// Plays every take at once, and keeps what it knows of them in columns that suit vector code.
import masks
import cpu/simd512
import ./marks { Cue, endless }
import ./project { Frame, Take, max_frame }

// Each column is padded to whole blocks, so that a u64 can hold a bit for each take of a block.
pub const block = 64

// What a take's frames have cost so far, or a part of that.
pub type FootageCost = Int where -(1 << 48) <= it <= 1 << 48

pub type Player {
  takes: [Take],
  pub readonly frame: Frame = 0,

  // The cues of the frame before `frame`, and of that frame itself.
  pub readonly before: List<Cue>,
  pub readonly after: List<Cue>,

  // A take's cost so far is its offset, plus what it would be if its cue had always held.
  pub readonly offsets: List<FootageCost>,
  upcoming: List<[Cue]>,
  due: List<Int>,  // where the first upcoming cue starts
}

pub fn Player.new(takes: [Take]) -> Player {
  size = takes.size.round_up(block)

  // The padding looks like the first take, so a cut to it is no dearer than a real one.
  var after = List.filled(size, takes[0].marks.cues[0]), due = List.filled(size, endless)
  for source, footage in takes {
    after[source] = footage.marks.cues[0]
    due[source] = footage.marks.end_of(marks.Place { index: 0, start: 0 })
  }

  upcoming = takes.map(footage => footage.marks.cues[1..])
  Player { takes, before: after, after, offsets: List.filled(size, FootageCost(0)), upcoming, due }
}

pub inline fn cost_so_far(offset: FootageCost, cue: Cue, frame: Frame) -> Int {
  offset + cue.frame_cost() * frame
}

pub simd fn Player.advance(edit self, frame: Frame) {
  require frame > @frame

  simd512.enable()
  @before.copy_from(@after)
  for first in 0..@due.size by block {
    edit due = @due[first..][..block]
    edit before = @before[first..][..block]
    edit after = @after[first..][..block]
    edit offsets = @offsets[first..][..block]
    var changing = masks.bitmask_x64(k => due[k] <= frame)

    // Each round moves every take that's behind on by one mark.
    while changing != 0 {
      var again = u64(0)
      while changing != 0 {
        k = masks.first_set_bit(changing)
        changing = masks.clear_first_set_bit(changing)
        edit upcoming = @upcoming[first + k]
        (start, last, cue) = (Frame(due[k]), after[k], upcoming[0])
        upcoming = upcoming[1..]
        offsets[k] += (last.frame_cost() - cue.frame_cost()) * start
        (before[k], after[k]) = (if start == frame { last } else { cue }, cue)
        due[k] = if cue.length() > 0 {
          start + cue.length()
        } else {
          stored = @takes[first + k].marks
          stored.end_of_long(stored.cues.size - upcoming.size - 1)
        }

        again |= u64(Int(due[k] <= frame)) << k
      }

      changing = again
    }
  }

  @frame = frame
}
