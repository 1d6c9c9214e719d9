// Finds an outline that covers dots, but that other outlines hide or cut away until what's left of
// it falls between them. A hairline border that's drawn as one rectangle on another is like that.
import ./drawing { Area, Drawing, Outline, Page, Point, Shape, corners }
import ./edges { Piece }
import ./raster { Color, Raster }

// How far to each side of an edge its colors are looked up, in dots.
const reach = 0.001

// Looking up a color is slow, so it's done at about this many pieces of an outline's edges.
const pieces_tried = 8

// A piece that's shorter than this, in dots, is left by rounding and could point any way.
const shortest = 1.0e-6

// An outline's place in the drawing, and the corners of a box around it.
data Extent { shape: Size, outline: Size, low: Point, high: Point }

// Returns the extents from the top shape down.
fn extents_of(drawn: Drawing) -> List<Extent> {
  var found = List<Extent>()
  for shape, each_shape in reverse drawn.shapes {
    for outline, edges in each_shape.outlines {
      (low, high) = corners(edges) else continue
      found.push(Extent { shape, outline, low, high })
    }
  }

  found
}

fn winding(outline: Outline, point: Point) -> Int {
  var turns = 0
  for edge in outline {
    if (edge.from.x <= point.x) == (edge.to.x <= point.x) { continue }
    if edge.y_at(point.x) < point.y {
      turns += if edge.from.x < edge.to.x { 1 } else { -1 }
    }
  }

  turns
}

// Returns the shape that's on top at a point, whatever the dots around it have.
fn shape_at(drawn: Drawing, extents: [Extent], point: Point) -> Size? {
  var turns = 0
  for at, extent in extents {
    if extent.low.x <= point.x <= extent.high.x and extent.low.y <= point.y <= extent.high.y {
      turns += winding(drawn.shapes[extent.shape].outlines[extent.outline], point)
    }

    if turns == 0 or extents.get(at + 1)?.shape == extent.shape { continue }
    if drawn.shapes[extent.shape].rule.is_inside(turns) { return extent.shape }
    turns = 0
  }

  none
}

fn color_of(drawn: Drawing, shape: Size?) -> Color {
  shape.map(at => drawn.shapes[at].color) else raster.paper
}

// Whether some of an area's dots have a color, and whether some have another.
data Share { has_color: Bool = false, has_other: Bool = false }

fn share_of(color: Color, area: Area, picture: Raster) -> Share {
  var share = Share {}
  for x in area.across.start..area.across.end {
    runs = picture.columns[x].runs[..]
    for run in runs[runs.partition_point(above => above.end <= area.down.start)..] {
      if run.start >= area.down.end { break }
      if run.color == color { share.has_color = true } else { share.has_other = true }
    }
  }

  share
}

// Returns whether no dot anywhere about a shape has its ink.
fn is_unprinted(shape: Shape, page: Page, picture: Raster) -> Bool {
  shape.color != raster.paper and shape.outlines.all(outline => {
    (low, high) = corners(outline) else return true
    not share_of(shape.color, page.dots_around(low, high, 0.5), picture).has_color
  })
}

// Returns where an outline has an edge that shows in the drawing, but none that shows in `picture`,
// which is its rendering. It only looks at the middles of edges' pieces.
//
// One side of such an edge is lost. If that's just a seam outside the outline, then the outline is
// no loss, and nor is the seam, unless it's all there is of a shape underneath.
pub fn find(drawn: Drawing, picture: Raster) -> List<Area> {
  extents = extents_of(drawn)
  var found = List<Area>(), told = Set<Size>(), seams = Map<Size, Area>()
  for extent in extents {
    color = drawn.shapes[extent.shape].color
    outline = drawn.shapes[extent.shape].outlines[extent.outline]
    pieces = outline
      .flat_map(edge => edge.pieces())
      .filter(piece => (piece.to - piece.from).length() > shortest and drawn.page.has(piece.middle))
    shares = pieces.map(piece => {
      share_of(color, drawn.page.dots_around(piece.middle, piece.middle, 1.5), picture)
    })

    if shares.any(share => share.has_color and share.has_other) { continue }
    for at in 0..pieces.size by max(pieces.size / pieces_tried, 1) {
      Piece { from, middle, to } = pieces[at]
      aside = (to - from).perpendicular() * (reach / (to - from).length())
      sides = [middle + aside, middle - aside].map(side => (side, shape_at(drawn, extents, side)))
      [(side, top)] = sides.filter(
        ((_, top)) => (color_of(drawn, top) == color) != shares[at].has_color
      ) else continue
      if top == extent.shape or winding(outline, side) != 0 {
        found.push(drawn.page.dots_around(extent.low, extent.high, 0.5))
        _ = told.add(extent.shape)
        break
      }

      under = top else continue
      seam = drawn.page.dots_around(from.min(to), from.max(to), 0.5)
      seams[under] = seams.get(under)?.joined(seam) else seam
    }
  }

  for under, seam in seams {
    if told.has(under) { continue }
    if is_unprinted(drawn.shapes[under], drawn.page, picture) { found.push(seam) }
  }

  found
}
