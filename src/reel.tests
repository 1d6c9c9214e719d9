import ./sketches { from_rows }

type Reach = Int where 0 <= it <= 20

// Frames of a bar that grows and shrinks, so that two differ by the change in its length.
fn bars(lengths: [Reach]) -> Differences {
  Differences(lengths.map(length => from_rows(["#".repeat(length).pad_end(20, '.')])))
}

test "nothing is dropped if there's room, even a copy" {
  expect cut_to(3, bars([4, 4, 4])).kept == [0, 1, 2]
}

test "the frame most like its neighbors goes first" {
  expect cut_to(4, bars([0, 9, 10, 11, 20])).dropped == [2]
}

test "the first and last frames are neighbors" {
  expect cut_to(3, bars([1, 2, 20, 0])).dropped == [0]
}

test "neighbors are found again after each drop" {
  // At first, frames 1 and 2 are the most alike. Once 2 has gone, 1 has a wider gap beside it.
  expect cut_to(6, bars([0, 2, 4, 6, 14, 16, 19, 9])).dropped == [2, 5]
}

test "matches a simple model" (lengths: List<Reach>, wanted: Reach) {
  count = min(wanted, lengths.size)
  var left = List.filled_by(lengths.size, frame => frame), gone = List<Int>()
  while left.size > count {
    ring = (left.last_items(1) + left + left.first_items(1)).map(frame => lengths[frame])
    ranks = List.filled_by(left.size, at => {
      ((ring[at] - ring[at + 1]).abs() + (ring[at + 1] - ring[at + 2]).abs(), -at)
    })

    gone.push(left.remove(-ranks.sorted()[0].1))
  }

  reel = cut_to(count, bars(lengths))
  expect reel.kept == left
  expect reel.dropped == gone
}
