// Finds an outline that covers dots, but that other outlines hide or cut away until what's left of
// it falls between them. A hairline border that's drawn as one rectangle on another is like that.
import ./drawing { Area, Drawing, Outline, Point }
import ./raster { Color, Raster }

// How far to each side of an edge its colors are looked up, in dots.
const reach = 0.001

// Looking up a color is slow, so it's done at about this many of an outline's edges.
const edges_tried = 8

// An outline's place in the drawing, and the corners of a box around it.
data Extent { shape: Size, outline: Size, low: Point, high: Point }

// Returns the extents from the top shape down.
fn extents_of(drawn: Drawing) -> List<Extent> {
  var found = List<Extent>()
  for shape, each_shape in reverse drawn.shapes {
    for outline, points in each_shape.outlines {
      first = points.first() else continue
      var extent = Extent { shape, outline, low: first, high: first }
      for point in points {
        extent.low = extent.low.min(point)
        extent.high = extent.high.max(point)
      }

      found.push(extent)
    }
  }

  found
}

fn winding(outline: Outline, point: Point) -> Int {
  var turns = 0
  for at, from in outline {
    to = outline[(at + 1) % outline.size]
    if (from.x <= point.x) == (to.x <= point.x) { continue }
    y = from.y + (point.x - from.x) * (to.y - from.y) / (to.x - from.x)
    if y < point.y {
      turns += if from.x < to.x { 1 } else { -1 }
    }
  }

  turns
}

// Returns the drawing's own color at a point, whatever the dots around it have.
fn color_at(drawn: Drawing, extents: [Extent], point: Point) -> Color {
  var turns = 0
  for at, extent in extents {
    if extent.low.x <= point.x <= extent.high.x and extent.low.y <= point.y <= extent.high.y {
      turns += winding(drawn.shapes[extent.shape].outlines[extent.outline], point)
    }

    if turns == 0 or extents.get(at + 1)?.shape == extent.shape { continue }
    if drawn.shapes[extent.shape].rule.is_inside(turns) { return drawn.shapes[extent.shape].color }
    turns = 0
  }

  raster.paper
}

// Returns whether some of the area's dots have a color and some don't.
fn has_edge_of(color: Color, area: Area, picture: Raster) -> Bool {
  var has_color = false, has_other = false
  for x in area.across.start..area.across.end {
    runs = picture.columns[x].runs[..]
    for run in runs[runs.partition_point(above => above.end <= area.down.start)..] {
      if run.start >= area.down.end { break }
      if run.color == color { has_color = true } else { has_other = true }
    }
  }

  has_color and has_other
}

// Returns where an outline has an edge that shows in the drawing, but none that shows in `picture`,
// which is its rendering. It only looks at the middles of edges.
pub fn find(drawn: Drawing, picture: Raster) -> List<Area> {
  extents = extents_of(drawn)
  var found = List<Area>()
  for extent in extents {
    color = drawn.shapes[extent.shape].color
    outline = drawn.shapes[extent.shape].outlines[extent.outline]
    edges = List
      .filled_by(outline.size, at => (outline[at], outline[(at + 1) % outline.size]))
      .filter(((from, to)) => from != to and drawn.page.has(from.mix(to, 0.5)))
    is_rendered = edges.any(((from, to)) => {
      middle = from.mix(to, 0.5)
      has_edge_of(color, drawn.page.dots_around(middle, middle, 1.5), picture)
    })

    if is_rendered { continue }
    for at in 0..edges.size by max(edges.size / edges_tried, 1) {
      (from, to) = edges[at]
      (middle, aside) =
        (from.mix(to, 0.5), (to - from).perpendicular() * (reach / (to - from).length()))
      sides = [middle + aside, middle - aside]
      if sides.count(side => color_at(drawn, extents, side) == color) == 1 {
        found.push(drawn.page.dots_around(extent.low, extent.high, 0.5))
        break
      }
    }
  }

  found
}
