import /src/lost/fine_outlines
import /src/sketches { to_rows }

const card = Card { width: 6, height: 4 }

fn rows_of_file(text: Str) -> List<Text> { to_rows(parse(text, card).render(card)) }

fn rows_of(body: Str) -> List<Text> { rows_of_file("<svg viewBox='0 0 6 4'>\n{body}</svg>") }

test "each kind of shape is drawn" {
  expect rows_of("<rect x='1' width='50%' height='2px'/>")
    == [".###..", ".###..", "......", "......"]
  expect rows_of("<circle cx='2' cy='2' r='2'/>") == [".##...", "####..", "####..", ".##..."]
  expect rows_of(
    each("<ellipse cx='3' cy='2' rx='3' ry='2'/>", "<rect width='6' height='4' ry='9'/>")
  ) == [".####.", "######", "######", ".####."]
  expect rows_of(each("<polygon points='0,0 6,4 0,4'/>", "<path d='M0 0l6 4H0'/>"))
    == ["#.....", "##....", "####..", "#####."]
}

test "groups hand down their fill and transform, and a style beats an attribute" {
  body = """
    <g fill="red" transform="translate(2)">
      <rect width="1" height="1" transform="scale(2 1)"/>
      <rect x="3" width="1" height="1" fill="red" style="stroke: none; fill: #000"/>
    </g>
    <rect width="1" height="1"/>
    """
  expect rows_of(body)[0] == "#.rr.#"
}

test "a style is read as CSS is" {
  written = each(
    "/* x */fill:red",
    "FILL:red",
    "fill:RED!important;fill:none",
    "fill:&#114;ed;Fill-Rule:EvenOdd",
    "fill:red;font-family:&quot;a;fill:none&quot;",
    "fill:red;background:#fff;transform:none;marker:None;stroke:NONE;stroke-linecap:round",
  )
  expect rows_of("<rect width='2' height='1' style='{written}'/>")[0] == "rr...."
}

test "the page is fitted and centered, and what's off it is left out" {
  page = each(
    "viewBox='10 10 50 50'",
    "width='1in' height='25.4mm'",
    "viewBox='0 0 50 50' width='100%' height='9'",
    "viewBox='0 0 50 10' width='1em' height='1pc'",
  )
  expect rows_of_file("<svg {page}><rect x='-99' width='999' height='999'/></svg>")[3] == ".####."
}

test "a shape that's on the page but outside the viewBox is drawn" {
  file = "<svg width='6' height='4' viewBox='0 0 4 4'><rect x='-1' width='1' height='4'/></svg>"
  expect rows_of_file(file)[0] == "#....."
}

test "a page that's styled as 100% is read as if its attributes said so" {
  (size, meant) = each(
    ("style='width:100%;height:100%'", "width='100%' height='100%'"),
    ("width='6' height='4' style='width:100%;height:100%'", "width='100%' height='100%'"),
    ("width='0' height='9vh' style='HEIGHT: 100%; width: 100% !important;'", ""),
    ("width='6' height='4' style='width:100%'", "width='100%' height='4'"),
    ("width='6' height='4' style='height:100%'", "width='6' height='100%'"),
  )
  for written in [size, meant] {
    file = "<svg viewBox='0 0 4 4' {written}><rect x='-1' width='3' height='4'/></svg>"
    expect rows_of_file(file)[0] == ".##..."
  }
}

test "with no viewBox, such a page still has the size of its attributes" {
  file =
    "<svg width='4' height='4' style='width:100%;height:100%'><rect width='2' height='4'/></svg>"
  expect rows_of_file(file)[0] == ".##..."
}

test "any other size in a style is refused" {
  (root, shape) = each(
    ("width:50%", ""),
    ("width:100%;height:4px", ""),
    ("max-width:100%", ""),
    ("", "width:100%;height:100%"),
  )
  file = "<svg viewBox='0 0 6 4' style='{root}'><rect width='1' height='1' style='{shape}'/></svg>"
  expect rows_of_file(file) fails scan.ParseError { .. }
}

table Align | word: Str | share: F64 {
  start     | "Min"     | 0.0
  middle    | "Mid"     | 0.5
  end       | "Max"     | 1.0
}

type Fit = unsaid | stretched | meet(Align, Align) | slice(Align, Align)
type Side = Int where 1 <= it <= 6
type Place = Int where -4 <= it <= 4

// The model takes each dot back to the drawing, by the steps in SVG's definition of a viewport.
test "the card shows the page as a browser does, whatever its size and viewBox" (
  sides: [Side; 4],
  places: [Place; 4],
  fit: Fit,
) {
  // The odd fractions keep every edge off the dots' centers.
  (page, view) = (vec2(F64(sides[0]) + 0.0071, F64(sides[1])), vec2(F64(sides[2]), F64(sides[3])))
  corner = vec2(F64(places[0]), F64(places[1]))
  ink = vec2(F64(places[2]) + 0.01317, F64(places[3]) + 0.01731)
  ratio = page.over(view)
  (least, most) = (min(ratio.x, ratio.y), max(ratio.x, ratio.y))
  (said, zoom, share): (Text, Point, Point) = match fit {
    :unsaid => ("", vec2(least, least), vec2(0.5, 0.5))
    :stretched => ("none", ratio, vec2(0.0, 0.0))
    :meet(x, y) => ("x{x.word}Y{y.word}", vec2(least, least), vec2(x.share, y.share))
    :slice(x, y) => ("x{x.word}Y{y.word} slice", vec2(most, most), vec2(x.share, y.share))
  }

  file = """
    <svg width="{page.x}pt" height="{page.y}pt" viewBox="{corner.x} {corner.y} {view.x} {view.y}"
      {if fit is :unsaid { "" } else { "preserveAspectRatio='{said}'" }}>
    <rect x="-99" y="-99" width="199" height="199" fill="red"/>
    <rect x="{ink.x}" y="{ink.y}" width="5" height="5"/>
    </svg>
    """
  square = Card { width: 12, height: 12 }
  for y, row in to_rows(parse(file, square).render(square)) {
    for x, mark in row.bytes {
      on_page = vec2(F64(x) - 5.5, F64(y) - 5.5) * (max(page.x, page.y) / 12.0) + page * 0.5
      spare = vec2((page.x - view.x * zoom.x) * share.x, (page.y - view.y * zoom.y) * share.y)
      on_ink = (on_page - spare).over(zoom) + corner - ink
      is_on_page = 0.0 < on_page.x < page.x and 0.0 < on_page.y < page.y
      is_inked = 0.0 < on_ink.x < 5.0 and 0.0 < on_ink.y < 5.0
      expect mark == if not is_on_page { '.' } else if is_inked { '#' } else { 'r' }
    }
  }
}

const svg_namespace = "http://www.w3.org/2000/svg"

test "a shape is drawn whatever prefix stands for SVG" {
  prefix = each("s", "svg", "inkscape")
  bound = "xmlns:{prefix}='{svg_namespace}'"
  shape = "{prefix}:rect width='2' height='1' fill='red'"
  file = each(
    "<svg {bound} viewBox='0 0 6 4'><{shape}/></svg>",
    "<svg xmlns:{prefix}='other' viewBox='0 0 6 4'><{shape} {bound}/></svg>",
    "<{prefix}:svg {bound} viewBox='0 0 6 4'><{prefix}:g><{shape}/></{prefix}:g></{prefix}:svg>",
    "<svg viewBox='0 0 6 4'><{shape}/></svg>",
  )
  expect rows_of_file(file)[0] == "rr...."
}

test "what the file doesn't show isn't drawn" {
  body = each(
    "<defs><rect width='6' height='4'/></defs>",
    "<path><rect width='6' height='4'/></path>",
    "<g style='display:none'><text>sketch</text></g>",
    "<rect width='6' height='4' fill='none'/>",
    "<rect width='6' height='4' style='r:9;Display:NONE'/>",
    "<rect width='6' height='4' visibility='Hidden'/>",
    "<g visibility='hidden'><rect width='6' height='4'/></g>",
    "<sodipodi:namedview/><title>Coil</title>",
    "<svg:rect xmlns:svg='other' width='6' height='4'/>",
    "<notes xmlns='other'><rect width='6' height='4'/></notes>",
  )
  expect rows_of(body).all(row => row == "......")
}

test "what can't be drawn is refused, with its line" {
  body = each(
    "<text>Hello</text>",
    "<use href='#a'/>",
    "<svg/>",
    "<g stroke='red'><path d='M0 0H5' fill='none'/></g>",
    "<circle r='1' fill='url(#fade)'/>",
    "<circle r='1' fill='#0008'/>",
    "<circle r='1' fill-opacity='.5'/>",
    "<g opacity='.5'/>",
    "<g clip-path='url(#a)'/>",
    "<defs><style/></defs>",
    "<defs><set href='#a' attributeName='r' to='9'/></defs>",
    "<link xmlns='http://www.w3.org/1999/xhtml' rel='stylesheet' href='a.css'/>",
    "<s:style xmlns:s='{svg_namespace}'/>",
    "<s:text xmlns:s='{svg_namespace}'>Hello</s:text>",
    "<undeclared:layer><circle r='1'/></undeclared:layer>",
    "<circle style='r:2px'/>",
    "<circle r='1' style='translate:2px'/>",
    "<circle r='1' style='fill red'/>",
    "<circle r='1' style='background:navy'/>",
    "<circle r='1' style='display:none;display:odd'/>",
    "<circle r='1' visibility='odd'/>",
    "<circle r='1' fill-rule='odd'/>",
    "<circle r='1' systemLanguage='fr'/>",
    "<circle r='0' onload='grow()'/>",
    "<circle r='-1'/>",
    "<circle r='big'/>",
    "<circle r='1e300'/>",
  )
  expect rows_of(body) fails scan.ParseError { line: 2, .. }
}

test "a shape that a browser gives up on can't cover a real one" {
  cover = each("<path d='H6V4H0' fill='white'/>", "<polygon points='0 0H6V4H0' fill='white'/>")
  expect rows_of("<rect width='2' height='1'/>{cover}") fails scan.ParseError { line: 2, .. }
}

test "a polygon with no points is no mistake" {
  expect rows_of("<polygon points=''/>") == rows_of("")
}

test "whatever changes the drawing as it's shown is refused, even where nothing is drawn" {
  event = each("onload", "onerror", "onclick", "onbegin")
  change = each(
    "<script/>",
    "<animateMotion/>",
    "<g {event}='grow()'/>",
    "<img xmlns='http://www.w3.org/1999/xhtml' {event}='grow()'/>",
  )
  holder = each("g", "g display='none'", "defs", "rect", "metadata")
  expect rows_of("<{holder}>{change}</{holder.cut(' ').0}>") fails scan.ParseError { line: 2, .. }
}

// A step of a path, with all of its numbers. `pair` has no command of its own.
table Step | written: Str {
  pair     | "5 3"
  move     | "M1 0"
  shift    | "m0 1"
  line     | "L0 4"
  across   | "h3"
  smooth   | "T6 4"
}

test "a path has to start with a move, and a polygon may only have points" (steps: List<Step>) {
  written = steps.map(step => "{step.written}").join(" ")
  holder = each("path d", "polygon points", "polyline points")
  is_valid = if holder == "path d" {
    steps.first() is none | some(:move | :shift)
  } else {
    steps.all(step => step is :pair)
  }

  _ = rows_of("<{holder}='{written}'/>") catch _ {
    expect not is_valid
    return
  }

  expect is_valid
}

test "a transform that a browser would read another way is refused" {
  file = each(
    "<svg viewBox='0 0 6 4' transform='scale(-1,1)'><rect width='2' height='4'/></svg>",
    "<svg viewBox='0 0 6 4'><rect width='2' height='4' style='transform:translate(9)'/></svg>",
  )
  expect rows_of_file(file) fails scan.ParseError { .. }
}

test "wherever a transform is written, the card is what a browser shows or it's refused" {
  // Without units, CSS has no lengths or angles but 0, and its numbers need commas between them.
  (written, is_css) = each(
    ("scale(2)", true),
    ("scale(.5, 2) scale(3,1)", true),
    ("matrix(-1,0,0,1,6,0)", true),
    ("matrix(1,0,0,1,0,0)", true),
    ("matrix(1 0 0 1 3 0)", false),
    ("scale(2 1)", false),
    ("scale (2)", false),
    ("scale(2),scale(2)", false),
    ("scale(2.)", false),
    ("translate(3)", false),
    ("rotate(60)", false),
    ("skewX(45)", false),
    ("", false),
  )

  shape = "<rect width='2' height='2'/>"
  (moved, still) = (rows_of("<g transform='{written}'>{shape}</g>"), rows_of(shape))
  about_center = "translate(3 2) {written} translate(-3 -2)"
  turned = rows_of("<g transform='{about_center}'>{shape}</g>")
  nudged = rows_of("<g transform='translate(1)'>{shape}</g>")
  (root, group, shown, may_refuse) = each(
    (
      "",
      "transform='translate(1)' style='transform:{written}'",
      if is_css { moved } else { nudged },
      not is_css,
    ),
    ("transform='{written}'", "", turned, moved != still),
    (
      "style='transform:{written}'",
      "",
      if is_css { turned } else { still },
      not is_css or moved != still,
    ),
  )

  rows = rows_of_file("<svg viewBox='0 0 6 4' {root}><g {group}>{shape}</g></svg>") catch _ {
    expect may_refuse
    return
  }

  expect rows == shown
}

test "a shape that falls between the dots is found, however slim and wherever it is" {
  (page, shape) = each(
    ("0 0 6 4", "<rect width='.3' height='4'/>"),
    ("0 0 6 4", "<path d='M1 1.2q1 .01 2 0z'/>"),
    ("0 0 6 4", "<path d='M1 1.2c0 .001 .01-.001 .01 0z'/>"),
    ("0 0 4.8 4", "<rect x='.1' width='.1' height='4'/>"),
  )
  drawn = parse("<svg viewBox='{page}'>{shape}</svg>", card)
  expect fine_outlines.find(drawn, drawn.render(card)).size == 1
}

test "a page that would fall between the dots is refused" {
  file = "<svg viewBox='{each("0 0 60 1", "0 0 1 60")}'><rect x='-9' y='-9' width='99' height='99'/></svg>"
  expect rows_of_file(file) fails scan.ParseError { .. }
}

test "a file needs to be an SVG with a size" {
  text = each(
    "",
    "<html/>",
    "<svg xmlns='other' viewBox='0 0 1 1'/>",
    "<svg/>",
    "<svg viewBox='0 0 0 1'/>",
    "<svg viewBox='1 1'/>",
    "<svg viewBox='0 0 1 1' width='0' height='1'/>",
    "<svg viewBox='0 0 1 1' preserveAspectRatio='xMidYOdd'/>",
  )
  expect rows_of_file(text) fails scan.ParseError { .. }
}

test "no number makes drawing panic" (a: F64, b: F64, c: F64) {
  view = each("0 0 6 4", "{a} 0 {b} {c}")
  shape =
    each("<path d='M{a} 1A{b} {c} {a} 1 0 2 {b}'/>", "<rect width='{a}' height='{b}' rx='{c}'/>")
  _ = rows_of_file("<svg viewBox='{view}'>{shape}</svg>") catch scan.ParseError(_) { return }
}

test "a damaged file is drawn or refused" (position: u16, new_byte: u8) {
  var bytes = copy `<svg viewBox="0 0 6 4"><g transform="rotate(9)"><path d="M0 0a2 2 0 103 3z"/></g></svg>`.bytes
  bytes[Int(position) % bytes.size] = new_byte
  _ = rows_of_file(bytes.utf8_lossy()) catch scan.ParseError(_) { return }
}
