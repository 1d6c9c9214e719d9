// What the four searches report together, of hairlines, slivers and seams at every angle.
import /src/design { Design }
import /src/drawing { Outline, Point, Shape }
import /src/poses { Pose, Radius, is_too_small, request }
import /src/sketches { Ink, drawing_on, polygon, shape }

fn lost_from(shapes: List<Shape>) -> List<Detail> {
  drawn = drawing_on(request.card(), shapes)
  Design(request, [drawn, drawn]).lost[0]
}

fn is_in_dots(detail: Detail) -> Bool { detail.cause is not :between_dots }

// A ring stands off from its detail by at least 2 dots.
fn is_ringed(point: Point, lost: [Detail]) -> Bool {
  lost.any(detail => {
    Area { across, down } = detail.area
    F64(across.start - 2) <= point.x <= F64(across.end + 2)
      and F64(down.start - 2) <= point.y <= F64(down.end + 2)
  })
}

type Thickness = Int where 12 <= it <= 60  // In hundredths of a dot.

test "a long hairline is ringed from end to end, however it's made and however it lies" (
  pose: Pose,
  thickness: Thickness,
) {
  // Each has a hairline from 0 to 18 along the x axis, and a bold part of the same outline.
  hair = F64(thickness) / 100.0
  whisker = polygon(pose.place([
    (-12.0, -6.0),
    (0.0, -6.0),
    (0.0, 0.0),
    (18.0, 0.0),
    (18.0, hair),
    (0.0, hair),
    (0.0, 6.0),
    (-12.0, 6.0),
  ]))
  block = shape([pose.rectangle(-12.0, 0.0, 18.0, 20.0)], :black)
  shapes: List<Shape> = each(
    [shape([whisker], :black)],
    [shape([pose.rectangle(-99.0, -99.0, 99.0, 99.0)], :red), shape([whisker], :white)],
    [block, shape([pose.rectangle(0.0, hair, 20.0, 10.0)], each(Ink.white, Ink.red))],
    [block, shape([pose.rectangle(0.0, -12.0, 18.0, -hair)], :black)],
  )

  lost = lost_from(shapes)
  expect pose.place([(2.0, 0.0), (9.0, 0.0), (16.0, 0.0)]).all(point => is_ringed(point, lost))
}

fn check_short_hairline(pose: Pose) {
  bar = shape([pose.rectangle(-10.0, 0.0, 5.0, 10.0)], :black)
  corners = [(-12.0, -2.0), (0.0, -2.0), (0.0, 0.2), (7.0, 0.2), (7.0, 12.0), (-12.0, 12.0)]
  cover = shape([polygon(pose.place(corners))], :white)
  expect is_ringed(pose.place([(2.5, 0.0)])[0], lost_from([bar, cover]))

  notch = shape([pose.rectangle(0.0, 0.2, 7.0, 12.0)], :white)
  expect lost_from([bar, notch]).all(is_in_dots)
}

test "a short hairline is reported if it's all that's left of a shape, but not as a tip" (
  pose: Pose,
) {
  check_short_hairline(pose)
}

test "a short hairline is reported, but not as a tip, where edges run through the dots' centers" {
  check_short_hairline(Pose {
    degrees: each(45, 135, 225, 315),
    is_square: false,
    right: 0,
    down: 0,
  })
}

test "the corners of bold shapes, and seams that rounding leaves, aren't taken for hairlines" (
  pose: Pose,
) {
  shapes: List<Shape> = each(
    [shape([pose.rectangle(-15.0, -15.0, 15.0, 15.0)], :black)],
    [shape([polygon(pose.place([(-15.0, -15.0), (20.0, 0.0), (-15.0, 15.0)]))], :red)],
    [
      shape([pose.rectangle(-15.0, -15.0, 0.0, 15.0)], :red),
      shape([pose.rectangle(0.05, -15.0, 15.0, 15.0)], :black),
    ],
  )

  // A seam that happens to cross a dot's center does leave a speck.
  expect lost_from(shapes).all(is_in_dots)
}

type Seam = Int where 3 <= it <= 60  // In thousandths of a dot.
type Tiles = Int where 1 <= it <= 5

fn crosses_a_dot(outline: Outline) -> Bool {
  not is_too_small(drawing_on(request.card(), [shape([outline], :black)]))
}

test "a hairline is reported unless its ink is printed all along it" (
  pose: Pose,
  seam: Seam,
  length: Radius,
) {
  (thin, half) = (F64(seam) / 1000.0, F64(length) / 2.0)
  (block, hair) = (pose.rectangle(-18.0, -4.0, 18.0, 4.0), pose.rectangle(-half, 0.0, half, thin))
  stub = pose.rectangle(-18.0, -4.0, -half - 2.0, 4.0)
  (shapes, is_whole): (List<Shape>, Bool) = each(
    ([shape([block], :black), shape([hair], :black)], true),
    ([shape([hair], :red), shape([block], :red)], true),
    ([shape([block, hair], :black, :nonzero)], true),
    ([shape([block, hair], :black, :evenodd)], false),
    ([shape([block], :black), shape([hair], :red)], false),
    ([shape([stub], :black), shape([pose.rectangle(-17.0, 0.0, half, thin)], :black)], false),
  )

  // One that happens to cross a dot's center is judged by that dot, as other tests show.
  lost = lost_from(shapes)
  if is_whole {
    expect lost.all(is_in_dots)
  } else if not crosses_a_dot(shapes.last()?.outlines.last() else hair) {
    expect is_ringed(pose.place([(0.0, 0.0)])[0], lost)
  }
}

test "a shape or a hole that's left no wider than a seam is still reported" (
  pose: Pose,
  seam: Seam,
) {
  thin = F64(seam) / 1000.0
  (ground, outer) =
    (pose.rectangle(-99.0, -99.0, 99.0, 99.0), pose.rectangle(-12.0, -12.0, 12.0, 12.0))
  inner = pose.rectangle(thin - 12.0, thin - 12.0, 12.0 - thin, 12.0 - thin)
  shapes: List<Shape> = each(
    [shape([outer], :red), shape([inner], :white)],
    [shape([ground], :black), shape([outer], each(Ink.white, Ink.red)), shape([inner], :black)],
    [shape([ground, outer, inner], :black, :evenodd)],
    // None of the red shape's own edges shows.
    [shape([ground], :red), shape([ground, outer], :black, :evenodd), shape([inner], :black)],
    [
      shape([ground], :red),
      shape([pose.rectangle(-99.0, -99.0, -12.0, 99.0)], :black),
      shape([pose.rectangle(thin - 12.0, -99.0, 99.0, 99.0)], :black),
    ],
  )

  // Where the sliver crosses a dot's center, it's that speck that's ringed.
  lost = lost_from(shapes)
  expect is_ringed(pose.place([(-12.0, 0.0)])[0], lost) or lost.any(is_in_dots)
}

// Returns a square in so many tiles each way, each a seam short of its neighbors and the edge.
fn tiling(pose: Pose, reach: F64, count: Tiles, seam: Seam) -> List<Outline> {
  (side, inset) = (2.0 * reach / F64(count), F64(seam) / 2000.0)
  List.filled_by(count * count, at => {
    (left, top) = (F64(at % count) * side - reach, F64(at / count) * side - reach)
    pose.rectangle(left + inset, top + inset, left + side - inset, top + side - inset)
  })
}

const upright = Pose { degrees: 0, is_square: true, right: 0, down: 0 }

test "tiles that print whole aren't reported, whatever rounding leaves beside them" (
  pose: Pose,
  count: Tiles,
  seam: Seam,
) {
  ground = shape([upright.rectangle(-30.0, -30.0, 30.0, 30.0)], :red)
  (under, tiles): (List<Shape>, List<Outline>) = each(
    ([], tiling(upright, 30.0, count, seam)),
    ([Shape { ..ground, color: raster.paper }], tiling(upright, 30.0, count, seam)),
    ([], tiling(pose, 18.0, count, seam)),
    ([ground], tiling(pose, 18.0, count, seam)),
    (
      tiling(pose, 18.0, count, seam).map(tile => shape([tile], :white)),
      tiling(pose, 18.0, count, seam),
    ),
  )
  over: List<Shape> =
    each(tiles.map(tile => shape([tile], :black)), [shape(tiles, :black, :evenodd)])

  // A seam that happens to cross a dot's center does leave a speck. One that's slanted can be a
  // tenth of a dot along a row or a column, and then a bit of it counts, but never a whole tile.
  for detail in lost_from(under + over) {
    is_bit = min(detail.area.across.size(), detail.area.down.size()) < 7
    expect is_in_dots(detail) or (is_bit and not pose.is_square)
  }
}

test "an area is like a known one only if each of its sides is within a dot" {
  side = Span { start: 10, end: 20 }
  known = Known([
    Area { across: Span { ..side, end: 90 }, down: side },
    Area { across: side, down: side },
  ])
  offs = [each(-2..=2), each(-2..=2), each(-2..=2), each(-2..=2)]
  area = Area {
    across: Span { start: 10 + offs[0], end: 20 + offs[1] },
    down: Span { start: 10 + offs[2], end: 20 + offs[3] },
  }

  expect known.has_like(area) == offs.all(off => off.abs() <= 1)
}
