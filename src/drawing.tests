import ./sketches { polygon, rectangle, shape, to_rows }

const card = Card { width: 6, height: 4 }
const whole_card = Canvas(vec2(0.0, 0.0), vec2(6.0, 4.0), card)

fn rows_of(shapes: List<Shape>, canvas: Canvas = whole_card) -> List<Text> {
  to_rows(Drawing { canvas, shapes }.render(card))
}

test "later shapes cover earlier ones, and all are clipped to the canvas" {
  under = shape([rectangle(-9.0, -9.0, 3.4, 2.6)], :black)
  over = shape([rectangle(2.0, 1.0, 99.0, 2.0)], :red)
  canvas = Canvas(vec2(1.0, 0.0), vec2(5.0, 4.0), card)
  expect rows_of([under, over], canvas) == [".##...", ".#rrr.", ".##...", "......"]
}

test "the fill rule decides whether an inner outline is a hole" {
  outlines: List<Outline> = [rectangle(0.0, 0.0, 4.0, 3.0), rectangle(1.0, 1.0, 3.0, 2.0)]
  expect rows_of([shape(outlines, :black, :evenodd)])[1] == "#..#.."
  expect rows_of([shape(outlines, :black, :nonzero)])[1] == "####.."
}

type Corner = Int where -2 <= it <= 8

// The model adds up the angles that the edges sweep, as seen from a dot's center.
test "a dot is covered if the outline winds around it" (
  corners: List<(Corner, Corner)>,
  rule: FillRule,
) {
  // The small shift keeps every edge off the dots' centers, where the angles would be ambiguous.
  outline = corners.map(((x, y)) => vec2(F64(x) + 0.01, F64(y)))
  rows = rows_of([shape([polygon(outline)], :black, rule)])
  for y in 0..4 {
    for x in 0..6 {
      center = vec2(F64(x) + 0.5, F64(y) + 0.5)
      var angle = 0.0
      for at, corner in outline {
        (a, b) = (corner - center, outline[(at + 1) % outline.size] - center)
        angle += a.cross(b).atan2(a.dot(b))
      }

      turns = (angle.to_degrees() / 360.0).round().to_int() else panic("the angle is small")
      expect (rows[y][x] == '#') == if rule is :nonzero { turns != 0 } else { turns % 2 != 0 }
    }
  }
}
