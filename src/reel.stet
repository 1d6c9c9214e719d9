// Chooses the frames to drop. The overlay shows the first frame again after the last, so those two
// are neighbors.
import ./raster { Raster }

// How unlike each pair of frames is.
pub type Differences { pub readonly rows: List<List<Size>> }
  // Row n compares frame n with itself and those before it.
  claim every later, row in @rows { row.size == later + 1 }

// Says that `differences` has each pair of these frames, and in its own place.
pub spec fn measures(differences: Differences, frames: [Raster]) -> Bool {
  differences.rows.size == frames.size and every later, row in differences.rows {
    every earlier, entry in row { entry == raster.difference(frames[earlier], frames[later]) }
  }
}

pub fn Differences.new(frames: [Raster]) -> Differences {
  claim measures(result, frames)

  rows = List.filled_by(frames.size, later => {
    frames[..later + 1].map(earlier => raster.difference(earlier, frames[later]))
  })

  Differences { rows }
}

// The rule for dropping frames is written out here for the claims, apart from the code below.
spec fn apart(rows: [List<Size>], a: Int, b: Int) -> Int {
  (if a < b { rows.get(b)?.get(a) } else { rows.get(a)?.get(b) }) else 0
}

// How unlike its neighbors the frame at a position is, among frames that play round and round.
spec fn unlikeness(rows: [List<Size>], playing: [Size], at: Int) -> Int {
  frame = playing.get(at) else return 0
  before = playing.get(at - 1) else playing[playing.size - 1]
  after = playing.get(at + 1) else playing[0]
  apart(rows, before, frame) + apart(rows, frame, after)
}

// Says that the frame at a position is at most 1% more unlike its neighbors than any other is.
spec fn is_among_most_alike(rows: [List<Size>], playing: [Size], at: Int) -> Bool {
  every other in 0..playing.size {
    100 * unlikeness(rows, playing, at) <= 101 * unlikeness(rows, playing, other)
  }
}

// How many steps apart that frame's neighbors are, going forward through it in all that were given.
spec fn steps_across(given: Int, playing: [Size], at: Int) -> Int {
  if not (0 <= at < playing.size) { return 0 }
  before = playing.get(at - 1) else (playing[playing.size - 1] - given)
  after = playing.get(at + 1) else (playing[0] + given)
  after - before
}

// Says that the frame at `at` is among the most alike, and that of those, none has neighbors fewer
// steps apart and no later one has them as few.
spec fn is_most_alike(rows: [List<Size>], playing: [Size], at: Int) -> Bool {
  0 <= at < playing.size
    and is_among_most_alike(rows, playing, at)
    and every other in 0..playing.size {
      if is_among_most_alike(rows, playing, other) {
        if other <= at {
          steps_across(rows.size, playing, at) <= steps_across(rows.size, playing, other)
        } else {
          steps_across(rows.size, playing, at) < steps_across(rows.size, playing, other)
        }
      }
    }
}

// Says that `playing` is what's left of all the frames once those in `dropped` have gone in turn,
// each of them the most like its neighbors at the time.
spec fn is_thinned(rows: [List<Size>], playing: [Size], dropped: [Size]) -> Bool {
  decreases dropped.size

  last = dropped.last()
    else return playing.size == rows.size and every at, frame in playing { frame == at }
  any at in 0..=playing.size {
    earlier = playing[..at] + [last] + playing[at..]
    is_most_alike(rows, earlier, at) and is_thinned(rows, earlier, dropped[..dropped.size - 1])
  }
}

fn Differences.between(self, a: Size, b: Size) -> Size { @rows[max(a, b)][min(a, b)] }

// How unlike its two neighbors the frame at a position in `kept` is.
fn Differences.around(self, kept: [Size], at: Size) -> Int {
  claim result == unlikeness(@rows, kept, at)

  before = if at == 0 { kept.size - 1 } else { at - 1 }
  after = if at + 1 == kept.size { 0 } else { at + 1 }
  @between(kept[before], kept[at]) + @between(kept[at], kept[after])
}

// How many steps apart those two neighbors are, in all the frames that were given.
fn Differences.gap(self, kept: [Size], at: Size) -> Int {
  require at < kept.size
  claim result == steps_across(@rows.size, kept, at)

  before = if at == 0 { kept[kept.size - 1] - @rows.size } else { kept[at - 1] }
  after = if at + 1 == kept.size { kept[0] + @rows.size } else { kept[at + 1] }
  after - before
}

// Returns the position of a frame that no other beats for likeness to its neighbors.
fn Differences.least_unlike(self, kept: [Size]) -> Size {
  require not kept.is_empty()
  claim result < kept.size
  claim every other in 0..kept.size {
    unlikeness(@rows, kept, result) <= unlikeness(@rows, kept, other)
  }

  var best = 0
  for at in 0..kept.size {
    if @around(kept, at) <= @around(kept, best) { best = at }
  }

  best
}

// Returns the position of the frame that's most like its neighbors. Frames within 1% count as
// equals, or rounding would choose among them. Of equals, it's the last that leaves the least gap.
fn Differences.most_alike(self, kept: [Size]) -> Size {
  require not kept.is_empty()
  claim is_most_alike(@rows, kept, result)

  var best = @least_unlike(kept)
  least = @around(kept, best)
  for at in 0..kept.size {
    invariant 0 <= best < kept.size and 100 * unlikeness(@rows, kept, best) <= 101 * least
    invariant every other in 0..at {
      if 100 * unlikeness(@rows, kept, other) <= 101 * least {
        steps_across(@rows.size, kept, best)
          <= steps_across(@rows.size, kept, other) - if other > best { 1 } else { 0 }
      }
    }

    is_as_alike = @around(kept, at) - least <= least / 100
    if is_as_alike and @gap(kept, at) <= @gap(kept, best) { best = at }
  }

  best
}

// The frames that are still in, and the others in the order that they were dropped.
pub type Reel {
  pub readonly differences: Differences,
  pub readonly kept: List<Size>,
  pub readonly dropped: List<Size>,
}
  // Frames stay in the order that they were given, and none appears twice.
  claim every at in 1..@kept.size { @kept[at - 1] < @kept[at] }

  // Each frame that was given is kept or dropped, exactly once, and there are no others.
  claim every frame: Size {
    @kept.count_of(frame) + @dropped.count_of(frame)
      == if frame < @differences.rows.size { 1 } else { 0 }
  }

  // Every drop, from the first on, took the frame that was then the most like its neighbors.
  claim is_thinned(@differences.rows, @kept, @dropped)

fn Reel.drop_most_alike(edit self) {
  require not @kept.is_empty()
  claim @kept.size == (old @kept).size - 1 and @dropped.size == (old @dropped).size + 1
  claim @differences == old @differences

  at = @differences.most_alike(@kept)
  frame = @kept.remove(at)
  @dropped.push(frame)
}

// Drops frames one at a time until `count` are left. Each drop makes new neighbors, so a slow
// passage is thinned out and isn't cut whole.
pub fn cut_to(count: Size, take differences: Differences) -> Reel {
  require count <= differences.rows.size
  claim result.differences == old differences
  claim result.kept.size == count and result.dropped.size == result.differences.rows.size - count
  claim every frame in result.kept { frame < result.differences.rows.size }

  kept: List<Size> = List.filled_by(differences.rows.size, frame => frame)
  var reel = Reel { differences, kept, dropped: [] }
  while reel.kept.size > count { reel.drop_most_alike() }
  reel
}
