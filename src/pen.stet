// Turns lines, curves and arcs in a drawing's own coordinates into polygons on the card.
import math { pi, tau }
import vectors { vec2 }
import ./drawing { Outline, Point }

// How far, in dots, a polygon may stray from its curve.
const tolerance = 0.05

// How far from the card a point may be, in dots. This bounds the number of pieces in a curve.
const max_reach = 1.0e9

pub data TooFarOut {}

// An affine map, given by where it takes the two unit steps and the origin.
pub data Transform {
  x_axis: Point = vec2(1.0, 0.0),
  y_axis: Point = vec2(0.0, 1.0),
  origin: Point = vec2(0.0, 0.0),
}

pub fn Transform.scaling(x: F64, y: F64) -> Transform {
  Transform { x_axis: vec2(x, 0.0), y_axis: vec2(0.0, y) }
}

pub fn Transform.rotation(degrees: F64) -> Transform {
  x_axis = heading(degrees.to_radians())
  Transform { x_axis, y_axis: x_axis.perpendicular() }
}

fn Transform.stretch(self, step: Point) -> Point { @x_axis * step.x + @y_axis * step.y }

pub fn Transform.apply(self, point: Point) -> Point { @stretch(point) + @origin }

// Returns the map that applies `inner` first, and then this one.
pub fn Transform.after(self, inner: Transform) -> Transform {
  Transform {
    x_axis: @stretch(inner.x_axis),
    y_axis: @stretch(inner.y_axis),
    origin: @apply(inner.origin),
  }
}

fn heading(radians: F64) -> Point { vec2(radians.cos(), radians.sin()) }

// Picks one of the four elliptical arcs between two points, as SVG does.
pub data Arc { radii: Point, degrees: F64 = 0.0, is_large: Bool = false, is_clockwise: Bool = true }

pub type Pen {
  to_card: Transform,
  pub readonly position: Point = vec2(0.0, 0.0),
  start: Point = vec2(0.0, 0.0),
  current: Outline = [],
  finished: List<Outline> = [],
}

pub fn Pen.new(to_card: Transform) -> Pen { Pen { to_card } }

fn Pen.on_card(self, point: Point) -> Point {
  placed = @to_card.apply(point)
  is_near = placed.x.abs() <= max_reach and placed.y.abs() <= max_reach  // False for a NaN too.
  if not is_near { fail TooFarOut {} }
  placed
}

// Ends the current outline, and starts another.
pub fn Pen.move_to(edit self, point: Point) {
  outline = replace(edit @current, [])
  if outline.size >= 3 { @finished.push(outline) }
  @start = point
  @position = point
}

pub fn Pen.close(edit self) { @move_to(@start) }

pub fn Pen.line_to(edit self, end: Point) {
  if @current.is_empty() { @current.push(@on_card(@position)) }
  @current.push(@on_card(end))
  @position = end
}

pub fn Pen.cubic_to(edit self, first: Point, second: Point, end: Point) {
  (a, b, c, d) = (@on_card(@position), @on_card(first), @on_card(second), @on_card(end))
  if @current.is_empty() { @current.push(a) }

  // Wang's formula gives the number of equal pieces that stay within the tolerance. With fewer than
  // three, a very slim shape could come out with no inside, and be lost without a warning.
  bend = max((a - b * 2.0 + c).length(), (b - c * 2.0 + d).length())
  needed = (0.75 * bend / tolerance).sqrt().ceil().to_int() else panic("the points are in reach")
  pieces = max(needed, 3)
  for piece in 1..pieces {
    t = F64(piece) / F64(pieces)
    s = 1.0 - t
    @current.push(a * (s * s * s) + b * (3.0 * s * s * t) + c * (3.0 * s * t * t) + d * (t * t * t))
  }

  @line_to(end)
}

pub fn Pen.quadratic_to(edit self, control: Point, end: Point) {
  @cubic_to(@position.mix(control, 2.0 / 3.0), end.mix(control, 2.0 / 3.0), end)
}

pub fn Pen.arc_to(edit self, arc: Arc, end: Point) {
  radii = arc.radii.abs()
  if end == @position { return }
  if radii.x == 0.0 or radii.y == 0.0 { return @line_to(end) }

  // Work where the ellipse is a unit circle, and the middle of the chord is the origin. An ellipse
  // that's too small to span the chord grows until it does.
  reach = Transform.rotation(-arc.degrees).apply((end - @position) * 0.5).over(radii)
  growth = max(reach.length(), 1.0)
  half_chord = reach * (1.0 / growth)
  to_drawing = Transform {
    ..Transform.rotation(arc.degrees),
    origin: @position.mix(end, 0.5),
  }.after(Transform.scaling(radii.x * growth, radii.y * growth))

  side = if arc.is_large == arc.is_clockwise { -1.0 } else { 1.0 }
  depth = max(1.0 / half_chord.length_squared() - 1.0, 0.0).sqrt()
  center = half_chord.perpendicular() * (side * depth)
  short_way = 2.0 * half_chord.length().atan2(center.length())
  sweep = if arc.is_large { tau - short_way } else { short_way }

  // A cubic follows a sixteenth of a circle to within a ten-millionth of its radius.
  pieces = (sweep / (pi / 8.0)).ceil().to_int(1, 16) else fail TooFarOut {}
  step = (if arc.is_clockwise { sweep } else { -sweep }) / F64(pieces)
  handle = (step / 4.0).tan() * 4.0 / 3.0
  var from = (half_chord + center) * -1.0
  for piece in 1..=pieces {
    to = from.rotate(heading(step))
    @cubic_to(
      to_drawing.apply(center + from + from.perpendicular() * handle),
      to_drawing.apply(center + to - to.perpendicular() * handle),
      if piece == pieces { end } else { to_drawing.apply(center + to) },
    )
    from = to
  }
}

pub fn Pen.finish(take self) -> List<Outline> {
  @close()
  take @finished
}
