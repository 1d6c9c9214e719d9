// Returns points all along an arc, from one end to the other.
fn arc_outline(arc: Arc, from: Point, to: Point) -> List<Point> {
  var pen = Pen(Transform {})
  pen.move_to(from)
  pen.arc_to(arc, to)
  curves = pen.finish()[0].filter(edge => edge.bend is not none)
  [from]
    + curves.flat_map(edge => edge.segments()).flat_map(segment => [segment.middle, segment.to])
}

test "transforms apply from the inside out" {
  shift = Transform { origin: vec2(10.0, 0.0) }
  expect shift.after(Transform.scaling(2.0, 3.0)).apply(vec2(1.0, 1.0)) == vec2(12.0, 3.0)
  expect (Transform.rotation(90.0).apply(vec2(1.0, 0.0)) - vec2(0.0, 1.0)).length() < 1.0e-9
}

test "each of the four arcs stays on its circle, and goes the right way round" {
  (is_large, is_clockwise, center, quarters) = each(
    (false, true, vec2(0.0, 100.0), 1.0),
    (true, true, vec2(100.0, 0.0), 3.0),
    (false, false, vec2(100.0, 0.0), -1.0),
    (true, false, vec2(0.0, 100.0), -3.0),
  )
  arc = Arc { radii: vec2(100.0, 100.0), is_large, is_clockwise }
  spokes = arc_outline(arc, vec2(0.0, 0.0), vec2(100.0, 100.0)).map(point => point - center)
  var angle = 0.0
  for at in 1..spokes.size {
    (a, b) = (spokes[at - 1], spokes[at])
    expect (b.length() - 100.0).abs() <= 1.0e-9
    angle += a.cross(b).atan2(a.dot(b))
  }

  expect (angle - quarters * pi / 2.0).abs() < 1.0e-6
}

test "a turned ellipse that's too small grows to span its ends" {
  arc = Arc { radii: vec2(2.0, 1.0), degrees: 90.0 }
  for point in arc_outline(arc, vec2(-50.0, 0.0), vec2(50.0, 0.0)) {
    expect (point.over(vec2(50.0, 100.0)).length() - 1.0).abs() < 1.0e-6 and point.y <= 0.0
  }
}

test "an outline with no inside is left out" {
  var pen = Pen(Transform {})
  pen.line_to(vec2(5.0, 5.0))
  expect pen.finish().is_empty()
}

test "a point that's out of reach is refused" {
  var pen = Pen(Transform.scaling(each(1.0e10, F64.infinity()), 1.0))
  expect pen.line_to(vec2(1.0, 1.0)) fails TooFarOut {}
}

type Place = Int where -9 <= it <= 9

test "a curve's edges join up, and none turns back" (places: [(Place, Place); 6], is_large: Bool) {
  points = places.map(((x, y)) => vec2(F64(x), F64(y)))
  var pen = Pen(Transform { x_axis: points[0], y_axis: points[1] })
  pen.cubic_to(points[2], points[3], points[4])
  pen.arc_to(Arc { radii: points[2], is_large, is_clockwise: each(true, false) }, points[5])
  outline = pen.finish()[0]
  for at, edge in outline {
    expect edge.to == outline[(at + 1) % outline.size].from
    for segment in edge.segments() {
      onward = (segment.to - segment.from).abs()
        + (edge.to - segment.to).abs()
        + (segment.from - edge.from).abs()
      expect (onward - (edge.to - edge.from).abs()).length() < 1.0e-9
    }
  }
}
