// Finds an outline that covers dots, but that other outlines hide or cut away until what's left of
// it falls between them. A hairline border that's drawn as one rectangle on another is like that.
import ./drawing { Area, Drawing, Outline, Page, Point, Shape, corners }
import ./edges { Piece }
import ./probes
import ./raster { Color, Raster }

// Colors are looked up at about this many pieces of an outline's edges.
const pieces_tried = 8

// A piece that's shorter than this, in dots, is left by rounding and could point any way.
const shortest = 1.0e-6

fn color_of(drawn: Drawing, shape: Size?) -> Color {
  shape.map(at => drawn.shapes[at].color) else raster.paper
}

// Whether some of an area's dots have a color, and whether some have another.
data Share { has_color: Bool = false, has_other: Bool = false }

fn share_of(color: Color, area: Area, picture: Raster) -> Share {
  var share = Share {}
  for x in area.across.start..area.across.end {
    runs = picture.columns[x].runs[..]
    for run in runs[runs.partition_point(above => above.end <= area.down.start)..] {
      if run.start >= area.down.end { break }
      if run.color == color { share.has_color = true } else { share.has_other = true }
    }
  }

  share
}

// Returns whether no dot anywhere about a shape has its ink.
fn is_unprinted(shape: Shape, page: Page, picture: Raster) -> Bool {
  shape.color != raster.paper and shape.outlines.all(outline => {
    (low, high) = corners(outline) else return true
    not share_of(shape.color, page.dots_around(low, high, 0.5), picture).has_color
  })
}

// A piece to look up. `is_inked` says that the dots around it all have its outline's color, and
// otherwise none has.
data Spot { piece: Piece, is_inked: Bool }

// Returns the pieces of an outline to look up, or none if one of them shows in the picture.
fn spots_of(outline: Outline, color: Color, page: Page, picture: Raster) -> List<Spot> {
  var spots = List<Spot>()
  for piece in outline.flat_map(edge => edge.pieces()) {
    if (piece.to - piece.from).length() <= shortest or not page.has(piece.middle) { continue }
    share = share_of(color, page.dots_around(piece.middle, piece.middle, 1.5), picture)
    if share.has_color and share.has_other { return [] }
    spots.push(Spot { piece, is_inked: share.has_color })
  }

  spots.chunks(max(spots.size / pieces_tried, 1)).map(chunk => chunk[0])
}

// Returns where an outline has an edge that shows in the drawing, but none that shows in `picture`,
// which is its rendering. It only looks at the middles of edges' pieces.
//
// One side of such an edge is lost. If that's just a seam outside the outline, then the outline is
// no loss, and nor is the seam, unless it's all there is of a shape underneath.
pub fn find(drawn: Drawing, picture: Raster) -> List<Area> {
  var spots = List<(Size, Size, Spot)>()
  for place, shape in reverse drawn.shapes {
    for part, outline in shape.outlines {
      for spot in spots_of(outline, shape.color, drawn.page, picture) {
        spots.push((place, part, spot))
      }
    }
  }

  points = spots.flat_map(((_, _, spot)) => spot.piece.sides())
  tops = probes.top_shapes(drawn.shapes, points)
  var lost = Set<(Size, Size)>(), seams = Map<Size, Area>()
  for at, (place, part, Spot { piece, is_inked }) in spots {
    shape = drawn.shapes[place]
    [side] = [2 * at, 2 * at + 1].filter(
      side => (color_of(drawn, tops[side]) == shape.color) != is_inked
    ) else continue
    if tops[side] == place or probes.winding(shape.outlines[part], points[side]) != 0 {
      _ = lost.add((place, part))
    } else if tops[side] is some(under) {
      seam = drawn.page.dots_around(piece.from.min(piece.to), piece.from.max(piece.to), 0.5)
      seams[under] = seams.get(under)?.joined(seam) else seam
    }
  }

  var found = List<Area>()
  for (place, part) in lost {
    (low, high) = corners(drawn.shapes[place].outlines[part]) else panic("it has a piece")
    found.push(drawn.page.dots_around(low, high, 0.5))
    _ = seams.swap_remove(place)
  }

  for under, seam in seams {
    if is_unprinted(drawn.shapes[under], drawn.page, picture) { found.push(seam) }
  }

  found
}
