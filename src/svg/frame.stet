// Reads a frame from an SVG file. Whatever would show in the file but isn't a shape with a solid
// fill is refused, so that nothing goes missing from the card unnoticed.
import colors
import scan
import vectors { vec2 }
import /src/drawing { Canvas, Drawing, FillRule, Point, Shape }
import /src/pen { Arc, Pen, TooFarOut, Transform }
import /src/raster { Color }
import /src/units { Card }
import ./geometry { Refused }
import ./style
import ./tags { Tag }

type Properties = Map<Text, Text>

// The properties that pass from a group to its shapes, with their first values.
const initial_paint: Properties = Map.of_pairs([
  ("fill", "black"),
  ("fill-rule", "nonzero"),
  ("fill-opacity", "1"),
  ("stroke", "none"),
  ("stroke-width", "1"),
  ("visibility", "visible"),
])

const effects: List<Text> = [
  "clip-path", "mask", "filter", "marker", "marker-start", "marker-mid", "marker-end",
  "transform-origin", "mix-blend-mode", "systemLanguage", "requiredExtensions",
]

// How the properties start that drawing programs save, and that only matter to text, strokes,
// gradients, effects or a screen.
const harmless: List<Text> = [
  "-inkscape-", "alignment-baseline", "baseline-", "block-progression", "clip-rule", "color",
  "cursor", "direction", "dominant-baseline", "enable-background", "flood-", "font", "glyph-",
  "image-rendering", "inline-size", "isolation", "kerning", "letter-spacing", "lighting-color",
  "line-height", "overflow", "paint-order", "pointer-events", "shape-", "solid-", "stop-",
  "stroke-", "text-", "unicode-bidi", "vector-effect", "white-space", "word-spacing",
  "writing-mode",
]

// Elements that draw nothing unless another refers to them.
const definitions: List<Text> = [
  "defs", "title", "desc", "metadata", "symbol", "clipPath", "mask", "marker", "filter", "pattern",
  "linearGradient", "radialGradient", "namedview",
]

// A tag's prefix says nothing, since any prefix may stand for SVG. One with no namespace is taken
// for SVG too, so that it's drawn or refused and not passed over.
fn is_svg(tag: Tag) -> Bool {
  tag.namespace is none | some("" | "http://www.w3.org/2000/svg")
}

// What an element hands down to those inside it.
data Context { to_card: Transform, paint: Properties }

fn Context.get(self, name: Str) -> Text {
  @paint.get(name) else panic("every property that's read has an initial value")
}

// Returns whether a style's declaration is one that's read here, or can't change a solid fill.
// Any other might give a shape its size or its place, as `r` and `translate` do.
fn is_understood(name: Str, value: Str) -> Bool {
  if name is "background" | "background-color" {
    return value == "none" or colors.parse(value)?.rgba is some(0 | 0xffffffff)
  }

  if name == "transform" { return value == "none" or style.is_plain_transform(value) }

  initial_paint.has(name)
    or effects.has(name)
    or name is "display" | "opacity"
    or harmless.any(start => name.starts_with(start))
}

// Returns whether a declaration leaves the canvas's width or height to whatever shows the file.
fn fills_window(tag: Tag, name: Str, value: Str) -> Bool {
  tag.depth == 0 and name is "width" | "height" and value == "100%"
}

// Returns a tag's attributes, as overridden by its style, or none if the tag isn't displayed.
fn properties_of(tag: Tag) -> Properties? {
  styled = style.parse(tag.attributes.get("style") else "")
  var found = copy tag.attributes
  for name, value in styled { found[name] = value }
  if found.get("display")?.lower_ascii() == "none" { return none }

  for name, value in styled {
    if not (is_understood(name, value) or fills_window(tag, name, value)) {
      fail Refused { message: "{name} isn't supported in a style" }
    }
  }

  found
}

// Returns false for a property that could change what's seen in a way that isn't drawn here.
fn is_supported(name: Str, value: Str) -> Bool {
  match name {
    "opacity" => value.to_float() == 1.0
    "display" => value.lower_ascii() is "inline" | "block" | "inline-block" | "inherit"
    "visibility" => value.lower_ascii() is "visible" | "hidden" | "collapse" | "inherit"
    else => not effects.has(name) or value.lower_ascii() is "none" | "normal"
  }
}

// Returns the context inside a tag, or none if nothing in there is drawn.
fn Context.enter(self, tag: Tag) -> Context? {
  if not is_svg(tag) or definitions.has(tag.name) { return none }

  var inner = copy self
  for name, written in try properties_of(tag) {
    if name == "transform" and written != "none" {
      transform = geometry.parse_transform(written)

      // A browser moves the canvas itself, about its center, and not the shapes on it.
      if tag.depth == 0 and transform != (Transform {}) {
        fail Refused { message: "the page can't have a transform, so put it on a group" }
      }

      inner.to_card = @to_card.after(transform)
    }

    if not is_supported(name, written) {
      fail Refused { message: "{name} isn't supported, so flatten it into plain shapes" }
    }

    if @paint.has(name) and not written.equals_no_case_ascii("inherit") {
      inner.paint[name] = written.lower_ascii()
    }
  }

  inner
}

// Returns the color of a shape in this context, or none if it can't be seen.
fn Context.fill(self) -> Color? {
  if @get("visibility") is "hidden" | "collapse" { return none }
  if @get("stroke") != "none" and @get("stroke-width").trim_suffix("px").to_float() != 0.0 {
    fail Refused { message: "strokes aren't supported, so convert them to filled paths" }
  }

  fill = @get("fill")
  if fill is "none" | "transparent" { return none }
  color = colors.parse(fill) else fail Refused { message: "the fill '{fill}' isn't a plain color" }
  if color.alpha() < 255 or @get("fill-opacity").to_float() != 1.0 {
    fail Refused { message: "a fill has to be fully opaque" }
  }

  color.rgba >> 8
}

// Returns an attribute's length in the drawing's units. A percentage is a share of `whole`.
fn length(tag: Tag, name: Str, whole: F64) -> F64? {
  text = try tag.attributes.get(name)
  units = [
    ("", 1.0),
    ("px", 1.0),
    ("%", whole / 100.0),
    ("in", 96.0),
    ("pt", 96.0 / 72.0),
    ("pc", 96.0 / 6.0),
    ("mm", 96.0 / 25.4),
    ("cm", 96.0 / 2.54),
  ]
  for (unit, size) in units {
    if text.strip_suffix(unit)?.to_float() is some(number) { return number * size }
  }

  fail Refused { message: "{name} should be a length, and is '{text}'" }
}

// Reads two attributes as a point, with 0 for one that's missing. `view` is the drawing's size.
fn pair(tag: Tag, x: Str, y: Str, view: Point) -> Point {
  vec2(length(tag, x, view.x) else 0.0, length(tag, y, view.y) else 0.0)
}

// If only one of rx and ry is given, it stands for both.
fn radii(tag: Tag, view: Point) -> Point {
  (x, y) = (length(tag, "rx", view.x), length(tag, "ry", view.y))
  vec2(x else y else 0.0, y else x else 0.0)
}

fn draw_rounded_box(edit pen: Pen, corner: Point, size: Point, rounding: Point) {
  if [size.x, size.y, rounding.x, rounding.y].any(number => number < 0.0) {
    fail Refused { message: "a size can't be negative" }
  }

  arc = Arc { radii: rounding.min(size * 0.5) }
  (across, down) = (vec2(arc.radii.x, 0.0), vec2(0.0, arc.radii.y))
  straight = size - arc.radii * 2.0
  pen.move_to(corner + across)
  for (side, bend) in [
    (vec2(straight.x, 0.0), across + down),
    (vec2(0.0, straight.y), down - across),
    (vec2(-straight.x, 0.0), (across + down) * -1.0),
    (vec2(0.0, -straight.y), across - down),
  ] {
    pen.line_to(pen.position + side)
    pen.arc_to(arc, pen.position + bend)
  }
}

fn draw_ellipse(edit pen: Pen, center: Point, reach: Point) {
  draw_rounded_box(edit pen, center - reach, reach * 2.0, reach)
}

// Returns the shape that a tag draws, if it draws one.
fn shape_of(tag: Tag, context: Context, view: Point) -> Shape? {
  var pen = Pen(context.to_card)
  match tag.name {
    "g" | "a" => return none
    "svg" if tag.depth == 0 => return none
    "path" => geometry.draw_path(edit pen, try tag.attributes.get("d"))
    "polygon" | "polyline" => geometry.draw_polygon(edit pen, try tag.attributes.get("points"))
    "rect" => {
      size = pair(tag, "width", "height", view)
      draw_rounded_box(edit pen, pair(tag, "x", "y", view), size, radii(tag, view))
    }
    "circle" => {
      radius = try length(tag, "r", (view.length_squared() / 2.0).sqrt())
      draw_ellipse(edit pen, pair(tag, "cx", "cy", view), vec2(radius, radius))
    }
    "ellipse" => draw_ellipse(edit pen, pair(tag, "cx", "cy", view), radii(tag, view))
    else => fail Refused { message: "<{tag.name}> isn't supported, so convert it to filled paths" }
  }

  color = try context.fill()
  rule = FillRule.from_name(context.get("fill-rule"))
    else fail Refused { message: "fill-rule should be nonzero or evenodd" }
  Shape { outlines: pen.finish(), color, rule }
}

// Returns the corner and size of what's to be fitted to the canvas, in the drawing's own units.
fn view_box(root: Tag) -> (Point, Point) {
  (corner, size) = if root.attributes.get("viewBox") is some(text) {
    [x, y, width, height] = geometry.parse_numbers(text)
      else fail Refused { message: "a viewBox has four numbers" }
    (vec2(x, y), vec2(width, height))
  } else {
    (vec2(0.0, 0.0), pair(root, "width", "height", vec2(0.0, 0.0)))
  }

  check_size(size)
  (corner, size)
}

fn check_size(size: Point) {
  if not (size.is_finite() and size.x > 0.0 and size.y > 0.0) {
    fail Refused { message: "the drawing needs a viewBox, or a width and a height, above 0" }
  }
}

// Returns the canvas's width or height, unless that's left to whatever shows the file.
fn canvas_side(root: Tag, name: Str) -> F64? {
  properties = properties_of(root) else root.attributes
  text = try properties.get(name)
  if text == "auto" or text.ends_with("%") { return none }
  if text.strip_suffix("em")?.to_float() is some(ems) { return ems * 16.0 }
  length(root, name, 0.0)
}

// Where a drawing lies on the card. `view` is its size in its own units.
data Placement { canvas: Canvas, to_card: Transform, view: Point }

// Makes the canvas as large as fits on the card, centered. It needn't have the viewBox's shape.
fn placement_of(root: Tag, card: Card) -> Placement {
  (corner, view) = view_box(root)
  size = match (canvas_side(root, "width"), canvas_side(root, "height")) {
    (some(width), some(height)) => vec2(width, height)
    else => view
  }

  check_size(size)
  room = vec2(F64(card.width), F64(card.height))
  fitted = size * min(room.x / size.x, room.y / size.y)
  margin = (room - fitted) * 0.5
  canvas = Canvas(margin, room - margin, card)
  if canvas.dots.across.size() <= 0 or canvas.dots.down.size() <= 0 {
    fail Refused { message: "the page would be thinner than a dot on this card" }
  }

  to_canvas = geometry.fit(root.attributes.get("preserveAspectRatio") else "xMidYMid", view, fitted)
  to_card = Transform { origin: margin }.after(to_canvas).after(Transform { origin: corner * -1.0 })
  Placement { canvas, to_card, view }
}

// These change other elements, even from inside <defs> or from HTML's namespace.
fn refuse_if_far_reaching(tag: Tag) {
  if not is_svg(tag) and tag.namespace != "http://www.w3.org/1999/xhtml" { return }
  if tag.name is "style" | "link" {
    fail Refused { message: "style sheets aren't supported, so save styles as attributes" }
  }

  if tag.name is "script" | "set" or tag.name.starts_with("animate") {
    fail Refused { message: "<{tag.name}> isn't supported, since a frame has to be still" }
  }

  if tag.attributes.keys().first_where(name => name.starts_with("on")) is some(event) {
    fail Refused { message: "{event} isn't supported, since a frame has to be still" }
  }
}

// Runs `read`, and gives its failure the tag's place in the file.
fn at_tag<T>(text: Str, tag: Tag, read: fn() -> T fails Refused | TooFarOut) -> T {
  read() catch e {
    message: Text = match e {
      Refused(refused) => refused.message
      TooFarOut(_) => "a number is too large or too small to draw"
    }

    fail scan.new(text).error_at(tag.offset, message)
  }
}

// Reads a drawing, and makes its canvas as large as fits on the card, centered.
pub fn parse(text: Str, card: Card) -> Drawing {
  all = tags.parse(text)
  if not (all.first() is some(root) and root.name == "svg" and is_svg(root)) {
    fail scan.new(text).error("this isn't an SVG file")
  }

  Placement { canvas, to_card, view } = at_tag(text, all[0], () => placement_of(all[0], card))
  var contexts: List<Context?> = [Context { to_card, paint: initial_paint }], shapes = List<Shape>()
  for tag in all {
    at_tag(text, tag, () => {
      refuse_if_far_reaching(tag)

      contexts.truncate(tag.depth + 1)
      inner = contexts[tag.depth]?.enter(tag)
      if inner is some(context) and shape_of(tag, context, view) is some(shape) {
        shapes.push(shape)
      }

      // Only a group shows what's inside it. A shape in another shape could cover a real one.
      contexts.push(if tag.name is "svg" | "g" | "a" { inner } else { none })
    })
  }

  Drawing { canvas, shapes }
}
