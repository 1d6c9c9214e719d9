// The small languages in SVG's attributes: lists of numbers, path data, transforms and fits.
import scan
import vectors { vec2 }
import /src/drawing { Point }
import /src/pen { Arc, Pen, Transform }

// A value that isn't valid SVG, or that can't be printed as filled shapes.
pub data Refused { message: Text }

const digits = ascii_set("0123456789")
const separators = ascii_set(" \t\r\n,")
const letters = ascii_set_where(c => c.is_letter())

// Skips separators, and returns whether anything follows them.
fn has_more(edit input: scan.Scanner) -> Bool {
  input.skip_while(separators)
  not input.is_at_end()
}

fn expected(what: Str, input: scan.Scanner) -> Refused {
  place: Text = if input.is_at_end() { "the end" } else { "'{input.rest.first_bytes(12)}'" }
  Refused { message: "expected {what} at {place}" }
}

// Numbers needn't be separated, so "1.5.5-2" is three of them.
fn read_number(edit input: scan.Scanner) -> F64 {
  input.skip_while(separators)
  before = input
  _ = input.eat("-") or input.eat("+")
  input.skip_while(digits)
  if input.eat(".") { input.skip_while(digits) }
  if input.eat("e") or input.eat("E") {
    _ = input.eat("-") or input.eat("+")
    input.skip_while(digits)
  }

  input.text_since(before.offset()).to_float() else fail expected("a number", before)
}

fn read_point(edit input: scan.Scanner) -> Point {
  x = read_number(edit input)
  vec2(x, read_number(edit input))
}

fn read_flag(edit input: scan.Scanner) -> Bool {
  input.skip_while(separators)
  if input.eat("1") { return true }
  if input.eat("0") { return false }
  fail expected("0 or 1", input)
}

pub fn parse_numbers(text: Str) -> List<F64> {
  var input = scan.new(text), numbers = List<F64>()
  while has_more(edit input) { numbers.push(read_number(edit input)) }
  numbers
}

// The last control point of a curve, which a smooth curve of the same kind mirrors.
type Handle = absent | cubic(Point) | quadratic(Point)

// Reads one command's numbers, and draws it.
fn draw_segment(edit pen: Pen, edit input: scan.Scanner, command: u8, previous: Handle) -> Handle {
  here = pen.position
  base = if command is 'a'..='z' { here } else { vec2(0.0, 0.0) }
  letter = command.lower_ascii()
  match letter {
    'm' => pen.move_to(base + read_point(edit input))
    'l' => pen.line_to(base + read_point(edit input))
    'h' => pen.line_to(vec2(base.x + read_number(edit input), here.y))
    'v' => pen.line_to(vec2(here.x, base.y + read_number(edit input)))
    'z' => pen.close()
    'c' | 's' => {
      mirrored = if previous is :cubic(handle) { here * 2.0 - handle } else { here }
      first = if letter == 'c' { base + read_point(edit input) } else { mirrored }
      second = base + read_point(edit input)
      pen.cubic_to(first, second, base + read_point(edit input))
      return :cubic(second)
    }
    'q' | 't' => {
      mirrored = if previous is :quadratic(handle) { here * 2.0 - handle } else { here }
      control = if letter == 'q' { base + read_point(edit input) } else { mirrored }
      pen.quadratic_to(control, base + read_point(edit input))
      return :quadratic(control)
    }
    'a' => {
      radii = read_point(edit input)
      degrees = read_number(edit input)
      is_large = read_flag(edit input)
      is_clockwise = read_flag(edit input)
      pen.arc_to(Arc { radii, degrees, is_large, is_clockwise }, base + read_point(edit input))
    }
    else => fail Refused { message: "'{Char(command)}' isn't a path command" }
  }

  :absent
}

pub fn draw_path(edit pen: Pen, path: Str) {
  // `repeated` is the command that more numbers stand for, if they come without a letter.
  var input = scan.new(path), repeated: u8? = none, handle = Handle.absent
  if has_more(edit input) and input.peek_byte() is not some('M' | 'm') {
    fail expected("M or m", input)
  }

  while has_more(edit input) {
    if input.peek_byte() is some(letter) and letter.is_letter() {
      _ = input.next()
      repeated = letter
    }

    command = repeated else fail expected("a path command", input)
    handle = draw_segment(edit pen, edit input, command, handle)
    repeated = match command {
      'M' => 'L'
      'm' => 'l'
      'Z' | 'z' => none
      else => command
    }
  }
}

pub fn draw_polygon(edit pen: Pen, points: Str) {
  var input = scan.new(points)
  if has_more(edit input) { pen.move_to(read_point(edit input)) }
  while has_more(edit input) { pen.line_to(read_point(edit input)) }
}

fn named_transform(name: Str, numbers: [F64]) -> Transform? {
  match (name, numbers) {
    ("matrix", [a, b, c, d, x, y]) => Transform {
      x_axis: vec2(a, b),
      y_axis: vec2(c, d),
      origin: vec2(x, y),
    }
    ("translate", [x]) => Transform { origin: vec2(x, 0.0) }
    ("translate", [x, y]) => Transform { origin: vec2(x, y) }
    ("scale", [both]) => Transform.scaling(both, both)
    ("scale", [x, y]) => Transform.scaling(x, y)
    ("rotate", [degrees]) => Transform.rotation(degrees)
    ("rotate", [degrees, x, y]) => Transform {
      ..Transform.rotation(degrees),
      origin: vec2(x, y),
    }.after(Transform { origin: vec2(-x, -y) })
    ("skewX", [degrees]) => Transform { y_axis: vec2(degrees.to_radians().tan(), 1.0) }
    ("skewY", [degrees]) => Transform { x_axis: vec2(1.0, degrees.to_radians().tan()) }
    else => none
  }
}

pub fn parse_transform(text: Str) -> Transform {
  var input = scan.new(text), whole = Transform {}
  while has_more(edit input) {
    before = input
    name = input.eat_while(letters)
    if not input.eat_token("(") { fail expected("a transform", before) }
    numbers = parse_numbers(input.eat_until(')'))
    if not input.eat(")") { fail expected("')'", input) }
    whole = whole.after(named_transform(name, numbers) else fail expected("a transform", before))
  }

  whole
}

// The share of the spare room that goes to the left of a drawing, or above it.
table Align | word: Str | share: F64 {
  start     | "Min"     | 0.0
  middle    | "Mid"     | 0.5
  end       | "Max"     | 1.0
}

// Returns the map that puts a drawing of size `view` on a page, as a preserveAspectRatio says to.
pub fn fit(text: Str, view: Point, page: Point) -> Transform {
  unreadable = Refused { message: "preserveAspectRatio can't be '{text}'" }
  ratio = page.over(view)
  (align, zoom) = match text.words().list() {
    [align] | [align, "meet"] => (align, min(ratio.x, ratio.y))
    [align, "slice"] => (align, max(ratio.x, ratio.y))
    else => fail unreadable
  }

  if align == "none" { return Transform.scaling(ratio.x, ratio.y) }
  x = Align.all.first_where(x => align.starts_with("x{x.word}")) else fail unreadable
  y = Align.all.first_where(y => align == "x{x.word}Y{y.word}") else fail unreadable
  spare = page - view * zoom
  Transform { ..Transform.scaling(zoom, zoom), origin: vec2(spare.x * x.share, spare.y * y.share) }
}
