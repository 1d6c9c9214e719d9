import ./sketches { from_rows }

// The first frame has columns 0, 1, 6 and 7.
const thirds = Stripes { strip: 2, frames: 3 }

fn describe(found: [Detail]) -> List<Text> {
  found.map(detail => {
    Area { across, down } = detail.area
    "{detail.cause.name} {across.start}..{across.end} {down.start}..{down.end}"
  })
}

fn narrow(rows: [Text], place: Size = 0, line: Dots = 1) -> List<Detail> {
  too_narrow(from_rows(rows).rows(), place, thirds, Limits { line, noticeable: 3 })
}

test "a shape between a frame's strips is lost from that frame alone" {
  expect describe(narrow(["..##........"])) == ["hidden 2..4 0..1"]
  expect narrow(["..##........"], place: 1).is_empty()
}

test "a gap can be lost, but a margin can't" {
  expect describe(narrow([".##..######."])) == ["hidden 3..5 0..1"]
}

test "a sliver in a strip doesn't save a shape" {
  expect narrow(["...####....."]).is_empty()
  expect describe(narrow(["...####....."], line: 2)) == ["hidden 3..7 0..1"]
  expect describe(narrow(["......#....."], line: 2)) == ["too_fine 6..7 0..1"]
}

test "a shape past the last whole strip is lost" {
  expect describe(narrow(["......#"])) == ["hidden 6..7 0..1"]
}

test "a short tip is let go, and a long one is reported" {
  mast: List<Text> = ["..#.....", "...#....", "...##...", "########"]
  expect narrow(mast[1..]).is_empty()
  expect describe(narrow(mast)) == ["hidden 2..5 0..3"]
  expect narrow(mast)[0].dots == 4
}

test "branches that meet are one detail" {
  expect describe(narrow(["..#r#...", "..###..."])) == ["hidden 2..5 0..2", "hidden 3..4 0..1"]
}

test "a level hairline is too fine to print" {
  frame = from_rows([".....##", "####.##", "......."])
  expect describe(too_flat(frame, Limits { line: 2, noticeable: 3 })) == ["too_fine 0..4 1..2"]
}

fn whole(rows: [Text], place: Size = 0) -> List<Text> {
  describe(lost_whole(from_rows(rows), place, thirds, 2))
}

test "a cross of hairlines is lost whole, though each arm holds up the other" {
  cross: List<Text> = [".......#....", "......###...", ".......#...."]
  expect narrow(cross, line: 2).is_empty()
  expect too_flat(from_rows(cross), Limits { line: 2, noticeable: 3 }).is_empty()
  expect whole(cross) == ["too_fine 6..9 0..3"]
}

test "a shape survives by one printable piece in its own strips" {
  flag: List<Text> = ["..##...#", "..######"]
  expect whole(flag) == ["hidden 2..8 0..2"]
  expect whole(flag, place: 1).is_empty()
  expect whole(["#.......", "##......", ".#......"]).is_empty()
}

type Coordinate = Int where 0 <= it < 12

test "ink that joins nothing visible is always reported" (inked: List<(Coordinate, Coordinate)>) {
  rows = List.filled_by(12, y => {
    List.filled_by(12, x => if inked.has((x, y)) { "#" } else { "." }).join("")
  })

  var seen = inked.filter(((x, _)) => x % 6 < 2)
  for _ in inked {
    seen = inked.filter(((x, y)) => seen.any(((a, b)) => (x - a).abs() <= 1 and (y - b).abs() <= 1))
  }

  areas = narrow(rows).map(detail => detail.area)
  for (x, y) in inked {
    expect seen.has((x, y))
      or areas.any(
        area => area.across.start <= x < area.across.end and area.down.start <= y < area.down.end
      )
  }
}
