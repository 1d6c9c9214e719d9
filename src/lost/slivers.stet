// Finds an outline that covers dots, but that other outlines hide or cut away until what's left of
// it falls between them. A hairline border that's drawn as one rectangle on another is like that.
import /src/drawing { Canvas, Drawing, Outline, Point, Shape, corners }
import /src/edges { Segment }
import /src/raster { Area, Color, Raster }
import ./probes

// Colors are looked up at about this many segments of an outline's edges.
const segments_tried = 8

// A segment that's shorter than this, in dots, is left by rounding and could point any way.
const shortest = 1.0e-6

// To see whether an edge shows, this many dots are looked at on every side of the one that it's in.
// One is the fewest that reaches a dot's center on both sides of the edge, wherever it lies. More
// would take the edges of other shapes for this one.
const dots_beside = 1

fn color_of(drawn: Drawing, shape: Size?) -> Color {
  shape.map(at => drawn.shapes[at].color) else raster.paper
}

// Returns whether no dot anywhere about a shape has its ink.
fn is_unprinted(shape: Shape, canvas: Canvas, picture: Raster) -> Bool {
  shape.color != raster.paper and shape.outlines.all(outline => {
    (low, high) = corners(outline) else return true
    not picture.has(shape.color, canvas.dots_around(low, high))
  })
}

// A segment to look up. `is_inked` says that the dots around it all have its outline's color, and
// otherwise none has.
data Spot { segment: Segment, is_inked: Bool }

// Returns the segments of an outline to look up, or none if one of them shows in the picture.
fn spots_of(outline: Outline, color: Color, canvas: Canvas, picture: Raster) -> List<Spot> {
  var spots = List<Spot>()
  for segment in outline.flat_map(edge => edge.segments()) {
    if (segment.to - segment.from).length() <= shortest or not canvas.has(segment.middle) {
      continue
    }

    around = canvas.dots_around(segment.middle, segment.middle, dots_beside)
    is_inked = picture.has(color, around)
    if is_inked and not picture.is_all(color, around) { return [] }
    spots.push(Spot { segment, is_inked })
  }

  spots.chunks(max(spots.size / segments_tried, 1)).map(chunk => chunk[0])
}

// Returns where an outline has an edge that shows in the drawing, but none that shows in `picture`,
// which is its rendering. It only looks at the middles of edges' segments.
//
// One side of such an edge is lost. If that's just a seam outside the outline, then the outline is
// no loss, and nor is the seam, unless it's all there is of a shape underneath.
pub fn find(drawn: Drawing, picture: Raster) -> List<Area> {
  var spots = List<(Size, Size, Spot)>()
  for place, shape in reverse drawn.shapes {
    for part, outline in shape.outlines {
      for spot in spots_of(outline, shape.color, drawn.canvas, picture) {
        spots.push((place, part, spot))
      }
    }
  }

  points = spots.flat_map(((_, _, spot)) => spot.segment.sides())
  tops = probes.top_shapes(drawn.shapes, points)
  var lost = Set<(Size, Size)>(), seams = Map<Size, Area>()
  for at, (place, part, Spot { segment, is_inked }) in spots {
    shape = drawn.shapes[place]
    [side] = [2 * at, 2 * at + 1].filter(
      side => (color_of(drawn, tops[side]) == shape.color) != is_inked
    ) else continue
    if tops[side] == place or probes.winding(shape.outlines[part], points[side]) != 0 {
      _ = lost.add((place, part))
    } else if tops[side] is some(under) {
      seam = drawn.canvas.dots_around(segment.from.min(segment.to), segment.from.max(segment.to))
      seams[under] = seams.get(under)?.joined(seam) else seam
    }
  }

  var found = List<Area>()
  for (place, part) in lost {
    (low, high) = corners(drawn.shapes[place].outlines[part]) else panic("it has a segment")
    found.push(drawn.canvas.dots_around(low, high))
    _ = seams.swap_remove(place)
  }

  for under, seam in seams {
    if is_unprinted(drawn.shapes[under], drawn.canvas, picture) { found.push(seam) }
  }

  found
}
