import random
import ./model
import ./raster { Run }
import ./sketches { from_rows }
import ./units { Card }

type Reach = Int where 0 <= it <= 20

// Frames of a bar that grows and shrinks, so that two differ by the change in its length.
fn bars(lengths: [Reach]) -> Differences {
  Differences(lengths.map(length => from_rows(["#".repeat(length).pad_end(20, '.')])))
}

test "nothing is dropped if there's room, even a copy" {
  expect cut_to(3, bars([4, 4, 4])).kept == [0, 1, 2]
}

test "the frame most like its neighbors goes first" {
  expect cut_to(4, bars([0, 9, 10, 11, 20])).dropped == [2]
}

test "the first and last frames are neighbors" {
  expect cut_to(3, bars([1, 2, 20, 0])).dropped == [0]
}

test "neighbors are found again after each drop" {
  // At first, frames 1 and 2 are the most alike. Once 2 has gone, 1 has a wider gap beside it.
  expect cut_to(6, bars([0, 2, 4, 6, 14, 16, 19, 9])).dropped == [2, 5]
}

test "the frames that are dropped match a simple model" (lengths: List<Reach>, wanted: Reach) {
  count = min(wanted, lengths.size)
  reel = cut_to(count, bars(lengths))
  expect (reel.kept, reel.dropped)
    == model.thin(lengths.size, count, (a, b) => (lengths[a] - lengths[b]).abs())
}

// Frames of a bar that moves to a new column each time, so that two differ by the sum of their
// lengths. Each is longer than `length` by its excess.
fn moving_bars(length: Int, excesses: [Int]) -> Differences {
  card = Card { width: excesses.size, height: 500 }
  Differences(List.filled_by(excesses.size, x => {
    var frame = Raster.blank(card)
    frame.columns[x].paint(Run { start: 0, end: length + excesses[x], color: raster.black })
    frame
  }))
}

test "drops match the model when frames are near the limit of 1%" (
  seed: u32,
  extra: Reach,
  room: Reach,
) {
  var rng = random.new(seed)
  excesses = List.filled_by(room + extra + 1, _ => rng.below(5))
  reel = cut_to(room, moving_bars(100, excesses))
  expect (reel.kept, reel.dropped) == model.thin(excesses.size, room, (a, b) => {
    if a == b { 0 } else { 200 + excesses[a] + excesses[b] }
  })
}

test "if frames are all about as alike, no gap is as much as twice an even share of the motion" (
  seed: u32,
  extra: Reach,
  room: Reach,
) {
  var rng = random.new(seed)
  (count, given) = (room + 2, room + 2 + 2 * extra)
  kept = cut_to(count, moving_bars(400, List.filled_by(given, _ => rng.below(5)))).kept
  for at, frame in kept {
    next = kept.get(at + 1) else (kept[0] + given)
    expect (next - frame) * count < 2 * given
  }
}
