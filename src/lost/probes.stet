// Looks up the drawing's own shape at points, whatever the dots around them have. There may be a
// million points and nearly as many outlines, so each edge only visits the points that are near it.
import /src/drawing { Outline, Point, Shape, corners }
import /src/edges { Edge }

// What an edge adds to the winding of a point: 1 or -1 if it passes above it, and otherwise 0.
fn turn(edge: Edge, point: Point) -> Int {
  if (edge.from.x <= point.x) == (edge.to.x <= point.x) { return 0 }
  if edge.y_at(point.x) >= point.y { return 0 }
  if edge.from.x < edge.to.x { 1 } else { -1 }
}

pub fn winding(outline: Outline, point: Point) -> Int { outline.sum(edge => turn(edge, point)) }

// `id` is the point's place among those that were asked about.
data Probe { id: Size, point: Point }

// The probes from `left` to `right`, from the top down. `spent` counts those that have their shape.
data Band { left: F64, right: F64, probes: List<Probe>, spent: Size = 0 }

// Returns about as many bands as each has probes, from left to right.
fn bands_of(points: [Point]) -> List<Band> {
  var probes = List.filled_by(points.size, id => Probe { id, point: points[id] })
  probes.sort_by(probe => probe.point.x)
  probes.chunks(points.size.isqrt() + 1).map(chunk => Band {
    left: chunk[0].point.x,
    right: chunk[chunk.size - 1].point.x,
    probes: chunk.sorted_by(probe => probe.point.y),
  })
}

// Visits each probe that one of an outline's edges passes above, with its band and that edge's
// turn. Those below the whole outline are left out, since their turns would cancel.
fn for_each_turn(outline: Outline, bands: [Band], visit: fn(Size, Probe, Int)) {
  (_, foot) = corners(outline) else return
  for edge in outline {
    (low, high) = (edge.from.min(edge.to), edge.from.max(edge.to))
    for at in bands.partition_point(band => band.right < low.x)..bands.size {
      if bands[at].left >= high.x { break }
      probes = bands[at].probes[..]
      for probe in probes[probes.partition_point(above => above.point.y < low.y)..] {
        if probe.point.y > foot.y { break }
        found = turn(edge, probe.point)
        if found != 0 { visit(at, probe, found) }
      }
    }
  }
}

// Returns the shape that's on top at each point.
pub fn top_shapes(shapes: [Shape], points: [Point]) -> List<Size?> {
  var bands = bands_of(points), tops: List<Size?> = List.filled(points.size, none)
  var turns = List.filled(points.size, 0)
  for place, shape in reverse shapes {
    var reached = List<(Size, Size)>()
    for outline in shape.outlines {
      for_each_turn(outline, bands, (at, probe, found) => {
        if turns[probe.id] == 0 { reached.push((at, probe.id)) }
        turns[probe.id] += found
      })
    }

    for (at, id) in reached {
      if not shape.rule.is_inside(replace(edit turns[id], 0)) or tops[id] is not none { continue }
      tops[id] = place

      // The shapes further down needn't visit these again.
      edit band = bands[at]
      band.spent += 1
      if 2 * band.spent > band.probes.size {
        band.probes.retain(probe => tops[probe.id] is none)
        band.spent = 0
      }
    }
  }

  tops
}
