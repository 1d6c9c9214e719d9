// Turns lines, curves and arcs in a drawing's own coordinates into outlines on the card.
import math { pi, tau }
import vectors { vec2 }
import ./drawing { Outline, Point }
import ./edges { Bend, Edge }

// How far from the card a point may be, in dots. This bounds the number of segments in a curve.
const max_reach = 1.0e9

pub data TooFarOut {}

// An affine map, given by where it takes the two unit steps and the origin.
pub data Transform {
  x_axis: Point = vec2(1.0, 0.0),
  y_axis: Point = vec2(0.0, 1.0),
  origin: Point = vec2(0.0, 0.0),
}

pub fn Transform.scaling(x: F64, y: F64) -> Transform {
  Transform { x_axis: vec2(x, 0.0), y_axis: vec2(0.0, y) }
}

pub fn Transform.rotation(degrees: F64) -> Transform {
  x_axis = heading(degrees.to_radians())
  Transform { x_axis, y_axis: x_axis.perpendicular() }
}

fn Transform.stretch(self, step: Point) -> Point { @x_axis * step.x + @y_axis * step.y }

pub fn Transform.apply(self, point: Point) -> Point { @stretch(point) + @origin }

// Returns the map that applies `inner` first, and then this one.
pub fn Transform.after(self, inner: Transform) -> Transform {
  Transform {
    x_axis: @stretch(inner.x_axis),
    y_axis: @stretch(inner.y_axis),
    origin: @apply(inner.origin),
  }
}

fn heading(radians: F64) -> Point { vec2(radians.cos(), radians.sin()) }

// Picks one of the four elliptical arcs between two points, as SVG does.
pub data Arc { radii: Point, degrees: F64 = 0.0, is_large: Bool = false, is_clockwise: Bool = true }

pub type Pen {
  to_card: Transform,
  pub readonly position: Point = vec2(0.0, 0.0),
  start: Point = vec2(0.0, 0.0),
  current: Outline = [],
  finished: List<Outline> = [],
}

pub fn Pen.new(to_card: Transform) -> Pen { Pen { to_card } }

fn Pen.on_card(self, point: Point) -> Point {
  placed = @to_card.apply(point)
  is_near = placed.x.abs() <= max_reach and placed.y.abs() <= max_reach  // False for a NaN too.
  if not is_near { fail TooFarOut {} }
  placed
}

// Ends the current outline, and starts another.
pub fn Pen.move_to(edit self, point: Point) {
  var outline = replace(edit @current, [])
  if outline.size >= 2 or outline.any(edge => edge.bend is not none) {
    (from, to) = (outline[outline.size - 1].to, outline[0].from)
    if from != to { outline.push(Edge { from, to }) }
    @finished.push(outline)
  }

  @start = point
  @position = point
}

pub fn Pen.close(edit self) { @move_to(@start) }

pub fn Pen.line_to(edit self, end: Point) {
  (from, to) = (@on_card(@position), @on_card(end))
  if from != to { @current.push(Edge { from, to }) }
  @position = end
}

// Adds a curve that doesn't turn back on the card.
fn Pen.bend_to(edit self, first: Point, second: Point, end: Point, weight: F64 = 1.0) {
  bend = Bend { first: @on_card(first), second: @on_card(second), weight }
  @current.push(Edge { from: @on_card(@position), to: @on_card(end), bend })
  @position = end
}

// Returns the stretches from 0 to 1 that lie between a curve's turns.
fn stretches(turns: [F64]) -> List<(F64, F64)> {
  cuts = [0.0] + turns.filter(t => 1.0e-9 < t < 1.0 - 1.0e-9).sorted_by(t => t) + [1.0]
  List.filled_by(cuts.size - 1, at => (cuts[at], cuts[at + 1]))
}

// Returns where a cubic turns back along one axis, given the three steps between its control
// points. A turn that it doesn't have is out of range, or a NaN.
fn cubic_turns(p: F64, q: F64, r: F64) -> List<F64> {
  root = (q * q - p * r).sqrt()
  larger = if q < p { p - q + root } else { p - q - root }
  [larger / (p - 2.0 * q + r), p / larger]
}

// Returns a point of a cubic if all three are the same t, and a handle of a part of it if they're
// that part's ends. This is de Casteljau's construction.
fn blend(points: [Point; 4], t: F64, u: F64, v: F64) -> Point {
  [a, b, c] = [0, 1, 2].map(at => points[at].mix(points[at + 1], t)) else panic("there are three")
  a.mix(b, u).mix(b.mix(c, u), v)
}

pub fn Pen.cubic_to(edit self, first: Point, second: Point, end: Point) {
  (a, b, c, d) = (@on_card(@position), @on_card(first), @on_card(second), @on_card(end))
  (p, q, r) = (b - a, c - b, d - c)
  points = [@position, first, second, end]
  for (from, to) in stretches(cubic_turns(p.x, q.x, r.x) + cubic_turns(p.y, q.y, r.y)) {
    reached = if to == 1.0 { end } else { blend(points, to, to, to) }
    @bend_to(blend(points, from, from, to), blend(points, from, to, to), reached)
  }
}

pub fn Pen.quadratic_to(edit self, control: Point, end: Point) {
  @cubic_to(@position.mix(control, 2.0 / 3.0), end.mix(control, 2.0 / 3.0), end)
}

pub fn Pen.arc_to(edit self, arc: Arc, end: Point) {
  radii = arc.radii.abs()
  if end == @position { return }
  if radii.x == 0.0 or radii.y == 0.0 { return @line_to(end) }

  // Work where the ellipse is a unit circle, and the middle of the chord is the origin. An ellipse
  // that's too small to span the chord grows until it does.
  reach = Transform.rotation(-arc.degrees).apply((end - @position) * 0.5).over(radii)
  growth = max(reach.length(), 1.0)
  half_chord = reach * (1.0 / growth)
  to_drawing = Transform {
    ..Transform.rotation(arc.degrees),
    origin: @position.mix(end, 0.5),
  }.after(Transform.scaling(radii.x * growth, radii.y * growth))

  side = if arc.is_large == arc.is_clockwise { -1.0 } else { 1.0 }

  // The square root would make a rounding error large enough to move a half circle off its center.
  spare = 1.0 / half_chord.length_squared() - 1.0
  depth = if spare < 1.0e-12 { 0.0 } else { spare.sqrt() }
  center = half_chord.perpendicular() * (side * depth)
  short_way = 2.0 * half_chord.length().atan2(center.length())
  sweep = if arc.is_large { tau - short_way } else { short_way }

  // On the card, the arc turns back along each axis once in every half turn.
  spoke = (half_chord + center) * -1.0
  way = if arc.is_clockwise { 1.0 } else { -1.0 }
  (out, along) = (to_drawing.stretch(spoke), to_drawing.stretch(spoke.perpendicular() * way))
  (u, v) = (@to_card.stretch(out), @to_card.stretch(along))
  turns = [v.x.atan2(u.x), v.y.atan2(u.y)].flat_map(angle => [angle, angle + pi, angle + tau])
  for (start, stop) in stretches(turns.map(angle => angle / sweep)) {
    from = spoke.rotate(heading(start * sweep * way))
    to = spoke.rotate(heading(stop * sweep * way))
    half = heading((stop - start) * sweep / 2.0)
    weight = (1.0 + 2.0 * half.x) / 3.0
    handle = way * 2.0 * half.y / (3.0 * weight)
    @bend_to(
      to_drawing.apply(center + from + from.perpendicular() * handle),
      to_drawing.apply(center + to - to.perpendicular() * handle),
      if stop == 1.0 { end } else { to_drawing.apply(center + to) },
      weight,
    )
  }
}

pub fn Pen.finish(take self) -> List<Outline> {
  @close()
  take @finished
}
