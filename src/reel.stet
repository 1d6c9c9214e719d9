// Chooses the frames to drop. The overlay shows the first frame again after the last, so those two
// are neighbors.
import ./raster { Raster }

// How unlike each pair of frames is.
pub type Differences { pub readonly rows: List<List<Size>> }

pub fn Differences.new(frames: [Raster]) -> Differences {
  claim result.rows.size == frames.size

  // Row n compares frame n with itself and those before it.
  rows = List.filled_by(frames.size, later => {
    frames[..later + 1].map(earlier => raster.difference(earlier, frames[later]))
  })

  Differences { rows }
}

fn Differences.between(self, a: Size, b: Size) -> Size { @rows[max(a, b)][min(a, b)] }

// How unlike its two neighbors the frame at a position in `kept` is.
fn Differences.around(self, kept: [Size], at: Size) -> Int {
  before = if at == 0 { kept.size - 1 } else { at - 1 }
  after = if at + 1 == kept.size { 0 } else { at + 1 }
  @between(kept[before], kept[at]) + @between(kept[at], kept[after])
}

// The frames that are still in, and the others in the order that they were dropped.
pub type Reel { pub readonly kept: List<Size>, pub readonly dropped: List<Size> }
  // Frames stay in the order that they were given, and none appears twice.
  claim every at in 1..@kept.size { @kept[at - 1] < @kept[at] }

// Drops the frame that's most like its neighbors, or the last such, and returns where it was.
fn Reel.drop_most_alike(edit self, differences: Differences) -> Size {
  require not @kept.is_empty()
  claim result < (old @kept).size
  claim @kept == (old @kept)[..result] + (old @kept)[result + 1..]
  claim @dropped == old @dropped + [(old @kept)[result]]
  claim every other in 0..(old @kept).size {
    differences.around(old @kept, result) <= differences.around(old @kept, other)
  }

  var best = 0
  for at in 0..@kept.size {
    if differences.around(@kept, at) <= differences.around(@kept, best) { best = at }
  }

  @dropped.push(@kept.remove(best))
  best
}

// Drops frames one at a time until `count` are left. Each drop makes new neighbors, so a slow
// passage is thinned out and isn't cut whole.
pub fn cut_to(count: Size, differences: Differences) -> Reel {
  require count <= differences.rows.size
  claim result.kept.size == count and result.dropped.size == differences.rows.size - count
  claim every frame in result.kept { frame < differences.rows.size }

  var reel = Reel { kept: List.filled_by(differences.rows.size, frame => frame), dropped: [] }
  while reel.kept.size > count { _ = reel.drop_most_alike(differences) }
  reel
}
