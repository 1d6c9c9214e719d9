// A small card for tests, and ways to lay a figure on it at any angle and between any dots.
import vectors { vec2 }
import ./design { Request }
import ./drawing { Drawing, Outline, Point }
import ./pen { Transform }
import ./raster { Raster }
import ./sketches
import ./svg/frame
import ./units { CardSize, Length }

// At 127 dpi a dot is 0.2 mm, so this card is 60 dots square, its line is 2 and 2 mm takes 10.
pub const request = Request {
  size: CardSize { width: Length { microns: 12_000 }, height: Length { microns: 12_000 } },
  line: Length { microns: 400 },
  dpi: 127,
  pitch: Length { microns: 800 },
  slide: Length { microns: 800 },
}

pub type Degrees = Int where 0 <= it < 360
pub type Hundredths = Int where 0 <= it < 100

// Turns a figure about the middle of the card, and moves it by part of a dot.
pub data Pose { degrees: Degrees, is_square: Bool, right: Hundredths, down: Hundredths }

pub fn Pose.apply(self, point: Point) -> Point {
  turn = Transform.rotation(F64(if @is_square { @degrees / 90 * 90 } else { @degrees }))
  turn.apply(point) + vec2(30.0 + F64(@right) / 100.0, 30.0 + F64(@down) / 100.0)
}

pub fn Pose.place(self, corners: [(F64, F64)]) -> List<Point> {
  corners.map(((x, y)) => @apply(vec2(x, y)))
}

pub fn Pose.rectangle(self, left: F64, top: F64, right: F64, bottom: F64) -> Outline {
  sketches.rectangle(left, top, right, bottom).map(edge => edge.moved(point => @apply(point)))
}

pub fn Pose.transform(self) -> Text {
  "translate({30.0 + F64(@right) / 100.0} {30.0 + F64(@down) / 100.0}) rotate({@degrees})"
}

pub type Radius = Int where 1 <= it <= 28

pub fn parsed(body: Str, side: Str = "60") -> Drawing {
  frame.parse("<svg viewBox='0 0 {side} {side}'>{body}</svg>", request.card())
}

// Returns whether a drawing covers no dot. Such a shape is reported even if it's hidden.
pub fn is_too_small(drawn: Drawing) -> Bool {
  drawn.render(request.card()) == Raster.blank(request.card())
}
