// From a frame's file to its dots: curves are exact, and shapes that meet leave nothing between
// them.
import vectors { vec2 }
import ./design { Design }
import ./pen { Transform }
import ./poses { Degrees, Pose, Radius, is_too_small, parsed, request }
import ./raster { Raster }
import ./sketches

test "a dot is inked if its center is inside the true curve" (pose: Pose, a: Radius, b: Radius) {
  (wide, tall) = (F64(a), F64(b))
  is_ellipse = each(true, false)
  tag: Text = if is_ellipse {
    "ellipse rx='{a}' ry='{b}'"
  } else {
    "path d='M-{a} 0Q0 {2 * b} {a} 0'"
  }

  picture = parsed("<{tag} transform='{pose.transform()}'/>").render(request.card())
  for y in 0..60 {
    for x in 0..60 {
      center = vec2(F64(100 * x - 2950 - pose.right), F64(100 * y - 2950 - pose.down)) * 0.01
      at = Transform.rotation(F64(-pose.degrees)).apply(center).over(vec2(wide, tall))
      depth = if is_ellipse { 1.0 - at.length() } else { min(at.y, 1.0 - at.x * at.x - at.y) }
      if depth.abs() > 1.0e-5 {
        expect (picture.color_at(x, y) == raster.black) == (depth > 0.0)
      }
    }
  }
}

fn on_circle(radius: F64, degrees: Int) -> Text {
  point = Transform.rotation(F64(degrees)).apply(vec2(radius, 0.0))
  "{point.x} {point.y}"
}

// Returns a shape, and the same shape as other commands draw it.
fn twins(size: F64, start: Degrees, turn: Degrees) -> (Text, List<Text>) {
  (first, second) = (on_circle(size, start), on_circle(size, start + turn % 359 + 1))
  opposite = on_circle(size, start + 180)
  (disc, arc, is_large) = ("circle r='{size}'", "A{size} {size} 0", turn % 359 >= 180)
  (large, small) = if is_large { (1, 0) } else { (0, 1) }

  // The parabola is cut where x is `cut`, and its tangents meet halfway across each part.
  cut = size * (F64(turn) / 200.0 - 0.9)
  (left, right) = ((cut - size) / 2.0, (cut + size) / 2.0)
  each(
    (disc, ["{disc} transform='rotate({start})'"]),
    (disc, ["path d='M{first}{arc} {large} 1 {second}{arc} {small} 1 {first}'"]),
    (disc, ["path d='M{first}{arc} 0 0 {opposite}'", "path d='M{first}{arc} 0 1 {opposite}'"]),
    (
      disc,
      [
        "path d='M0 0L{first}{arc} {large} 1 {second}'",
        "path d='M0 0L{first}{arc} {small} 0 {second}'",
      ],
    ),
    (
      "path d='M-{size} {size}Q0 -{size} {size} {size}'",
      [
        "path d='M{size} {size}Q{right} {cut} {cut} {cut * cut / size}Q{left} {-cut} -{size} {size}'",
      ],
    ),
  )
}

test "a shape that's exactly covered leaves no trace, however its cover is drawn" (
  pose: Pose,
  radius: Radius,
  start: Degrees,
  turn: Degrees,
) {
  (under, covers) = twins(F64(radius), start, turn)
  over = covers.map(cover => "<{cover} fill='white'/>").join("")
  drawn = parsed("<g transform='{pose.transform()}'><{under}/>{over}</g>")
  made = Design(request, [drawn, drawn])
  expect made.frames[0] == Raster.blank(request.card())
  expect made.lost[0] == []
    or is_too_small(parsed("<g transform='{pose.transform()}'><{under}/></g>"))
}

type Count = Int where 1 <= it <= 24

test "tiles that meet leave no bare dot, whatever their unit" (count: Count, tenths: Radius) {
  tiles = List.filled_by(count * count, at => {
    (x, y) = (F64(at % count * tenths) / 10.0, F64(at / count * tenths) / 10.0)
    "<rect x='{x}' y='{y}' width='{F64(tenths) / 10.0}' height='{F64(tenths) / 10.0}'/>"
  })

  picture = parsed(tiles.join(""), "{F64(count * tenths) / 10.0}").render(request.card())
  expect sketches.to_rows(picture) == List.filled(60, "#".repeat(60))
}
