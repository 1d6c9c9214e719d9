import vectors { vec2 }
import /src/drawing { FillRule }
import /src/sketches { Ink, drawing_on, polygon, rectangle, shape }
import /src/units { Card }

const card = Card { width: 20, height: 10 }

fn found_in(shapes: List<Shape>) -> Set<Text> {
  drawn = drawing_on(card, shapes)
  Set.of(find(drawn, drawn.render(card)).map(area => {
    "{area.across.start}..{area.across.end} {area.down.start}..{area.down.end}"
  }))
}

const outer = rectangle(1.8, 1.8, 8.2, 8.2)
const inner = rectangle(2.0, 2.0, 8.0, 8.0)

test "a hairline that's left around a later shape is found" {
  cover = shape([inner], each(Ink.white, Ink.black), :evenodd)
  expect found_in([shape([outer], :red, :evenodd), cover]).has("1..9 1..9")
}

test "a hairline ring is found, even as part of a larger shape" {
  expect found_in([shape([rectangle(12.0, 2.0, 18.0, 8.0), outer, inner], :black, :evenodd)])
    .has("1..9 1..9")
}

type Place = Int where -2 <= it <= 20
type Side = Int where 1 <= it <= 12

test "squares of whole dots leave no sliver, however they hide each other" (
  shapes: List<(List<(Place, Place, Side)>, Ink, FillRule)>,
) {
  drawn = shapes.map(((squares, ink, rule)) => Shape {
    outlines: squares.map(
      ((x, y, side)) => rectangle(F64(x), F64(y), F64(x + side), F64(y + side))
    ),
    color: ink.color,
    rule,
  })

  expect found_in(drawn).is_empty()
}

test "the color at a dot's center is the one that it's rendered in" (
  shapes: List<(List<List<(Place, Place)>>, Ink, FillRule)>,
) {
  // The small shift keeps every edge off the dots' centers.
  drawn = drawing_on(card, shapes.map(((outlines, ink, rule)) => Shape {
    outlines: outlines.map(points => polygon(points.map(((x, y)) => vec2(F64(x) + 0.001, F64(y))))),
    color: ink.color,
    rule,
  }))

  centers = List.filled_by(200, at => vec2(F64(at / 10) + 0.5, F64(at % 10) + 0.5))
  expect probes.top_shapes(drawn.shapes, centers).map(top => color_of(drawn, top))
    == drawn.render(card).columns.flat_map(column => sketches.dots(column))
}
