// Finds whole outlines, of shapes or of holes, that are so fine that they cover no dot's center.
import /src/drawing { Canvas, Drawing, Outline, Point, Shape, corners }
import /src/raster { Area, Color, Raster }
import ./probes

// An outline that's thinner than about this, in dots, is a straight line that rounding has bent. It
// has to be well above the rounding error of a coordinate, and far below any shape that's drawn.
const thinnest = 1.0e-9

// Returns the dots around an outline, unless it's off the canvas or has no inside but for rounding.
fn surroundings(outline: Outline, canvas: Canvas) -> Area? {
  (low, high) = try corners(outline)
  (first, least) = (outline[0].from, thinnest * (high - low).length())
  segments = outline.flat_map(edge => edge.segments())
  is_on_canvas = segments.any(segment => canvas.is_crossed(segment.from, segment.to))
  has_inside =
    segments.any(segment => (segment.from - first).cross(segment.to - first).abs() > least)
  if not (is_on_canvas and has_inside) { return none }
  canvas.dots_around(low, high)
}

// The box around a slanted line has dots that the line misses, so the line is halved until it's
// this many dots long. Another color that's as near as that may count as on the line, which errs
// toward a report. A smaller number is more exact and slower, and nothing else depends on it.
const shortest_half = 0.1

// Returns whether every dot that a straight line passes through has a color.
fn is_inked_along(from: Point, to: Point, color: Color, canvas: Canvas, picture: Raster) -> Bool {
  if picture.is_all(color, canvas.dots_around(from.min(to), from.max(to))) { return true }
  middle = from.mix(to, 0.5)
  (to - from).length() > shortest_half
    and is_inked_along(from, middle, color, canvas, picture)
    and is_inked_along(middle, to, color, canvas, picture)
}

// The first edge nearly always has the inside next to it, and each try goes round the whole
// outline, so only a few are tried. This needn't agree with `segments_tried` in slivers.stet.
const edges_tried = 8

// Returns a point that's just inside an outline, unless it's too fine to find one.
fn point_inside(outline: Outline) -> Point? {
  outline.first_items(edges_tried)
    .flat_map(edge => edge.segments()[0].sides())
    .first_where(side => probes.winding(outline, side) != 0)
}

// Returns where outlines are so fine that they fall between the dots, and `picture`, which is the
// drawing's rendering, misses them. It doesn't miss one that lies wholly in dots of its own ink.
pub fn find(drawn: Drawing, picture: Raster) -> List<Area> {
  canvas = drawn.canvas
  var found = List<Area>()
  for place, shape in drawn.shapes {
    shows = shape.covers_a_dot(canvas.dots)
    if shows and shape.outlines.size == 1 { continue }
    var inked = List<(Area, Point)>()
    for outline in shape.outlines {
      alone = Shape { outlines: [outline], color: shape.color, rule: shape.rule }
      if shows and alone.covers_a_dot(canvas.dots) { continue }
      area = surroundings(outline, canvas) else continue
      is_inked = area.across.size() > 0 and area.down.size() > 0 and outline.all(edge => {
        edge.segments()
          .all(segment => is_inked_along(segment.from, segment.to, shape.color, canvas, picture))
      })

      if is_inked and not shows { continue }
      if is_inked and point_inside(outline) is some(point) {
        inked.push((area, point))
      } else {
        found.push(area)
      }
    }

    // Such an outline is still lost if it's a hole in its shape.
    points = inked.map(((_, point)) => point)
    for at, top in probes.top_shapes(drawn.shapes[place..place + 1], points) {
      if top is none { found.push(inked[at].0) }
    }
  }

  found
}
