// Filled shapes, and the dots that they cover. Coordinates are in dots from the card's top left
// corner, and a dot is covered if its center is.
import vectors { vec2 }
import ./edges { Edge }
import ./raster { Area, Color, Line, Raster, Run }
import ./stripes { Span }
import ./units { Card }

pub type Point = vectors.Vec2<F64>

// Each edge starts where the one before it ends, and the first where the last does.
pub type Outline = List<Edge>

pub type FillRule = nonzero | evenodd

pub data Shape { outlines: List<Outline>, color: Color, rule: FillRule }

// Where a frame lies on the card: its corners, and the dots between them. To the card maker, this
// is the page of the frame's file. In the code, a page is the paper that's printed on.
pub type Canvas { low: Point, high: Point, pub readonly dots: Area }

// Later shapes cover earlier ones. Only what's on the canvas shows.
pub data Drawing { canvas: Canvas, shapes: List<Shape> }

// Where an edge crosses the middle of a column. `y` is the first dot below it, and `turn` is 1 for
// an edge that heads right, or else -1.
data Crossing { x: Int, y: Int, turn: Int }

// Where a dot is looked at. Round numbers often put an edge on its very center, and then rounding
// errors would decide, and could give the dot to neither of two shapes that meet there.
//
// The two nudges differ so that the point also leaves a slanted edge through the center. If they
// were equal, it would stay on a diagonal. They may change, but their ratio mustn't be a slope that
// round numbers give, and both must be far more than `precision` in edges.stet. README.md promises
// that they're at most about a millionth of a dot.
const center = vec2(0.5 + 1.0e-8, 0.5 + 0.987e-6)

// These return the first dot whose center is at or past a coordinate, clipped to the canvas.
fn first_column(x: F64, canvas: Span) -> Int {
  (x - center.x).ceil().to_int_clamped(canvas.start, canvas.end)
}

fn first_row(y: F64, canvas: Span) -> Int {
  (y - center.y).ceil().to_int_clamped(canvas.start, canvas.end)
}

fn part_between(area: Area, low: Point, high: Point) -> Area {
  Area { across, down } = area
  Area {
    across: Span { start: first_column(low.x, across), end: first_column(high.x, across) },
    down: Span { start: first_row(low.y, down), end: first_row(high.y, down) },
  }
}

pub fn Canvas.new(low: Point, high: Point, card: Card) -> Canvas {
  (across, down) = (Span { start: 0, end: card.width }, Span { start: 0, end: card.height })
  Canvas { low, high, dots: part_between(Area { across, down }, low, high) }
}

// Returns the canvas's dots that a box with these corners touches, and `extra` more on every side.
pub fn Canvas.dots_around(self, low: Point, high: Point, extra: Size = 0) -> Area {
  margin = 0.5 + F64(extra)  // A dot reaches half a dot from its center.
  part_between(@dots, low - vec2(margin, margin), high + vec2(margin, margin))
}

// Returns the crossings column by column, from the top down.
fn crossings(outlines: [Outline], canvas: Area) -> List<Crossing> {
  var found = List<Crossing>()
  for outline in outlines {
    for edge in outline {
      columns = part_between(canvas, edge.from.min(edge.to), edge.from.max(edge.to)).across
      turn = if edge.from.x < edge.to.x { 1 } else { -1 }
      edge.trace(columns, center.x, (x, y) => {
        found.push(Crossing { x, y: first_row(y, canvas.down), turn })
      })
    }
  }

  found.sort_by(crossing => (crossing.x, crossing.y))
  found
}

pub fn FillRule.is_inside(self, winding: Int) -> Bool {
  match self {
    :nonzero => winding != 0
    :evenodd => winding % 2 != 0
  }
}

// Visits each run of dots that the shape covers, with its column.
fn Shape.for_each_run(self, canvas: Area, visit: fn(Int, Run)) {
  // Outlines are closed, so the winding is back to 0 at the foot of each column.
  var winding = 0, start = 0
  for crossing in crossings(@outlines, canvas) {
    if not @rule.is_inside(winding) { start = crossing.y }
    winding += crossing.turn
    if not @rule.is_inside(winding) and start < crossing.y {
      visit(crossing.x, Run { start, end: crossing.y, color: @color })
    }
  }
}

pub fn Shape.covers_a_dot(self, canvas: Area) -> Bool {
  var covers = false
  @for_each_run(canvas, (_, _) => covers = true)
  covers
}

pub fn Drawing.render(self, card: Card) -> Raster {
  var picture = Raster.blank(card)
  for shape in @shapes {
    shape.for_each_run(@canvas.dots, (x, run) => picture.columns[x].paint(run))
  }

  picture
}

fn Shape.moved(self, place: fn(Point) -> Point) -> Shape {
  Shape { ..self, outlines: @outlines.map(outline => outline.map(edge => edge.moved(place))) }
}

// Returns the colors down the middle of each column, in `steps` for each dot, to the canvas's foot.
pub fn Drawing.fine_columns(self, steps: Int) -> List<Line> {
  stretch = F64(steps)
  reach = Span { start: 0, end: (@canvas.dots.down.end + 1) * steps }
  down = Span {
    start: first_row(@canvas.low.y * stretch, reach),
    end: first_row(@canvas.high.y * stretch, reach),
  }

  var columns = List.filled(@canvas.dots.across.end, Line.blank(down.end))
  for shape in @shapes {
    stretched = shape.moved(point => vec2(point.x, point.y * stretch))
    stretched.for_each_run(Area { ..@canvas.dots, down }, (x, run) => columns[x].paint(run))
  }

  columns
}

fn transpose(point: Point) -> Point { vec2(point.y, point.x) }

// Returns the drawing with its rows for columns.
pub fn Drawing.transposed(self) -> Drawing {
  dots = Area { across: @canvas.dots.down, down: @canvas.dots.across }
  Drawing {
    canvas: Canvas { low: transpose(@canvas.low), high: transpose(@canvas.high), dots },
    shapes: @shapes.map(shape => shape.moved(transpose)),
  }
}

// Returns whether a straight edge comes onto the canvas, by more than a rounding error.
pub fn Canvas.is_crossed(self, from: Point, to: Point) -> Bool {
  slack = vec2(1.0e-6, 1.0e-6)
  (low, high) = (@low + slack, @high - slack)
  overlap = from.max(to).min(high) - from.min(to).max(low)
  corners = [low, high, vec2(low.x, high.y), vec2(high.x, low.y)]
  sides = corners.map(corner => (to - from).cross(corner - from))
  straddles = sides.any(side => side <= 0.0) and sides.any(side => side >= 0.0)
  overlap.x >= 0.0 and overlap.y >= 0.0 and straddles
}

pub fn Canvas.has(self, point: Point) -> Bool { @is_crossed(point, point) }

// Returns the corners of a box around an outline.
pub fn corners(outline: Outline) -> (Point, Point)? {
  first = try outline.first()
  var low = first.from, high = first.from
  for edge in outline {
    low = low.min(edge.to)
    high = high.max(edge.to)
  }

  (low, high)
}
