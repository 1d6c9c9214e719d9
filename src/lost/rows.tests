import /src/sketches { from_rows }

// The first frame has columns 0, 1, 6 and 7.
const thirds = Stripes { strip: 2, frames: 3 }

fn describe(found: [Detail]) -> List<Text> {
  found.map(detail => {
    Area { across, down } = detail.area
    "{detail.cause.name} {across.start}..{across.end} {down.start}..{down.end}"
  })
}

fn lost(rows: [Text], place: Size = 0, line: Dots = 1) -> List<Detail> {
  Rows(from_rows(rows), Limits { line, noticeable: 3 }).lost(place, thirds)
}

test "a shape between a frame's strips is lost from that frame alone" {
  expect describe(lost(["..##........"])) == ["hidden 2..4 0..1"]
  expect lost(["..##........"], place: 1).is_empty()
}

test "a gap can be lost, but a margin can't" {
  expect describe(lost([".##..######."])) == ["hidden 3..5 0..1"]
}

test "a sliver in a strip doesn't save a shape" {
  expect lost(["...####....."]).is_empty()
  expect describe(lost(["...####.....", "...####....."], line: 2)) == ["hidden 3..7 0..2"]
  expect describe(lost(["......#....."], line: 2)) == ["too_fine 6..7 0..1"]
}

test "a shape past the last whole strip is lost" {
  expect describe(lost(["......#"])) == ["hidden 6..7 0..1"]
}

test "a short tip is let go, and a long one is reported" {
  mast: List<Text> = ["..#.....", "...#....", "...##...", "########"]
  expect lost(mast[1..]).is_empty()
  expect describe(lost(mast)) == ["hidden 2..5 0..3"]
  expect lost(mast)[0].dots == 4
}

test "branches that meet are one detail" {
  expect describe(lost(["..#r#...", "..###..."])) == ["hidden 2..5 0..2", "hidden 3..4 0..1"]
}

test "a level hairline is too fine to print" {
  frame: List<Text> = ["......##", "####..##", "........"]
  expect describe(lost(frame, line: 2)) == ["too_fine 0..4 1..2"]
}

// No tip is long enough to count here.
fn whole(rows: [Text], place: Size = 0) -> List<Text> {
  describe(Rows(from_rows(rows), Limits { line: 2, noticeable: 99 }).lost(place, thirds))
}

test "a cross of hairlines is lost whole" {
  cross: List<Text> = [".......#....", "......###...", ".......#...."]
  expect whole(cross) == ["too_fine 6..9 0..3"]
}

test "a shape survives by one printable piece in its own strips" {
  flag: List<Text> = ["..##...#", "..######"]
  gap = "hidden 4..7 0..1"
  expect whole(flag) == ["hidden 2..8 0..2", gap]
  expect whole(flag, place: 1) == [gap]
  expect whole(["#.......", "##......", ".#......"]).is_empty()
}

type Coordinate = Int where 0 <= it < 12

test "ink that joins nothing visible is always reported" (inked: List<(Coordinate, Coordinate)>) {
  rows = List.filled_by(12, y => {
    List.filled_by(12, x => if inked.has((x, y)) { "#" } else { "." }).join("")
  })

  var seen = inked.filter(((x, _)) => x % 6 < 2)
  for _ in inked {
    seen = inked.filter(((x, y)) => seen.any(((a, b)) => (x - a).abs() <= 1 and (y - b).abs() <= 1))
  }

  areas = lost(rows).map(detail => detail.area)
  for (x, y) in inked {
    expect seen.has((x, y))
      or areas.any(
        area => area.across.start <= x < area.across.end and area.down.start <= y < area.down.end
      )
  }
}
