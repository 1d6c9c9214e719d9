// The edges of shapes. A curve is kept as a curve, since two that coincide would stray from each
// other if each were cut into straight lines, and dots would show between them.
import ./drawing { Point }
import ./stripes { Span }

// The handles of a cubic curve. They pull with a `weight` of 1, or less to make an exact arc.
pub data Bend { first: Point, second: Point, weight: F64 = 1.0 }

// An edge never turns back, either across or down, so its ends are the corners of a box around it.
pub data Edge { from: Point, to: Point, bend: Bend? = none }

pub fn Edge.moved(self, place: fn(Point) -> Point) -> Edge {
  bend = @bend.map(bend => Bend { ..bend, first: place(bend.first), second: place(bend.second) })
  Edge { from: place(@from), to: place(@to), bend }
}

// Returns the point that's some way along, where `t` runs from 0 to 1.
fn Edge.at(self, t: F64) -> Point {
  bend = @bend else return @from.mix(@to, t)
  s = 1.0 - t
  pull = 3.0 * bend.weight * s * t
  sum = @from * (s * s * s) + (bend.first * s + bend.second * t) * pull + @to * (t * t * t)
  sum * (1.0 / (s * s * s + pull + t * t * t))
}

// How near to a given x, in dots, a point that's found on a curve has to be.
const precision = 1.0e-10

// Returns how far along a curve it's at an x between its ends. This is Newton's method, which
// halves the range instead whenever it would step outside it.
fn Edge.solve(self, bend: Bend, x: F64, guess: F64) -> F64 {
  (a, b) = (@from.x - x, (bend.first.x - x) * bend.weight)
  (c, d) = ((bend.second.x - x) * bend.weight, @to.x - x)
  var low = 0.0, high = 1.0, t = guess
  for _ in 0..64 {
    if not (low < t < high) { t = (low + high) / 2.0 }
    s = 1.0 - t
    miss = a * s * s * s + 3.0 * s * t * (b * s + c * t) + d * t * t * t
    if miss.abs() <= precision { return t }
    if (miss < 0.0) == (a < d) { low = t } else { high = t }
    t -= miss / (3.0 * ((b - a) * s * s + 2.0 * (c - b) * s * t + (d - c) * t * t))
  }

  if low <= t <= high { t } else { low }
}

// Returns where the edge is at an x between its ends.
pub fn Edge.y_at(self, x: F64) -> F64 {
  if @bend is some(bend) { return @at(@solve(bend, x, 0.5)).y }

  // Always working from the left end makes shapes that share an edge round it the same way.
  (left, right) = if @from.x < @to.x { (@from, @to) } else { (@to, @from) }
  left.y + (x - left.x) * (right.y - left.y) / (right.x - left.x)
}

// Visits each of some columns, with where the edge is at `offset` into it. On a curve that's
// quicker than `y_at`, since the last three answers all but give the next.
pub fn Edge.trace(self, columns: Span, offset: F64, visit: fn(Int, F64)) {
  var last = 0.5, second = 0.5, third = 0.5
  for x in columns.start..columns.end {
    bend = @bend else {
      visit(x, @y_at(F64(x) + offset))
      continue
    }

    t = @solve(bend, F64(x) + offset, 3.0 * (last - second) + third)
    third = second
    second = last
    last = t
    visit(x, @at(t).y)
  }
}

// A stretch of an edge that's all but straight. Its three points are on the edge itself.
pub data Segment { from: Point, middle: Point, to: Point }

// How far to each side of an edge its colors are looked up, in dots.
const reach = 0.001

// Returns the points just to each side of the middle.
pub fn Segment.sides(self) -> List<Point> {
  aside = (@to - @from).perpendicular().normalize_or_zero() * reach
  [@middle + aside, @middle - aside]
}

// About how far, in dots, a segment may be from straight.
const flatness = 0.05

pub fn Edge.segments(self) -> List<Segment> {
  bend = @bend else return [Segment { from: @from, middle: @at(0.5), to: @to }]

  // This is Wang's formula. With fewer than three segments, a very slim shape could seem to have no
  // inside, and be lost without a warning.
  (a, b, c, d) = (@from, bend.first, bend.second, @to)
  bow = max((a - b * 2.0 + c).length(), (b - c * 2.0 + d).length())
  needed = (0.75 * bow / flatness).sqrt().ceil().to_int() else panic("the points are in reach")
  count = max(needed, 3)
  List.filled_by(count, segment => Segment {
    from: @at(F64(segment) / F64(count)),
    middle: @at((F64(segment) + 0.5) / F64(count)),
    to: @at(F64(segment + 1) / F64(count)),
  })
}
