import vectors { vec2 }
import /src/sketches { drawing_on, polygon, rectangle, shape, to_rows }
import /src/stripes { Span }
import /src/units { Card }

const card = Card { width: 6, height: 4 }

fn missed(outlines: List<Outline>) -> List<Area> {
  drawn = drawing_on(card, [shape(outlines, :black, :evenodd)])
  find(drawn, drawn.render(card))
}

test "a hairline between the dots is found, even as part of a larger shape" {
  hairline = rectangle(3.9, -9.0, 4.1, 9.0)
  expect missed([rectangle(0.0, 0.0, 2.0, 2.0), hairline])
    == [Area { across: Span { start: 3, end: 5 }, down: Span { start: 0, end: 4 } }]
  expect not missed([rectangle(1.0, 1.0, 3.0, 3.0), rectangle(1.1, 1.1, 2.9, 2.9)]).is_empty()
}

test "a shape that's off the canvas, or has no size, isn't missed" {
  past_corner = polygon([vec2(-3.0, 2.0), vec2(2.0, -3.0), vec2(-3.0, -3.0)])
  expect missed([rectangle(6.0, 0.0, 9.0, 4.0), rectangle(1.0, 1.0, 1.0, 3.0), past_corner]) == []
}

type Tenths = Int where -10 <= it <= 70
type Inset = Int where -2 <= it <= 8

test "a rectangle that's on the canvas covers a dot or is found" (
  across: (Tenths, Tenths),
  down: (Tenths, Tenths),
  inset: Inset,
) {
  (left, right) = (min(across.0, across.1), max(across.0, across.1))
  (top, bottom) = (min(down.0, down.1), max(down.0, down.1))
  margin = inset.abs()
  outline = rectangle(F64(left) / 10.0, F64(top) / 10.0, F64(right) / 10.0, F64(bottom) / 10.0)
  drawn = Drawing {
    canvas: Canvas(vec2(F64(margin) / 10.0, 0.0), vec2(F64(60 - margin) / 10.0, 4.0), card),
    shapes: [shape([outline], :black)],
  }

  is_on_canvas = max(left, margin) < min(right, 60 - margin) and max(top, 0) < min(bottom, 40)
  is_inked = to_rows(drawn.render(card)).any(row => row.has('#'))
  expect find(drawn, drawn.render(card)).size == if is_on_canvas and not is_inked { 1 } else { 0 }
}
