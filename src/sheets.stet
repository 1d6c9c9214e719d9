// Writes the SVG files. Their unit is the printer's dot, so every edge is a whole number. They hold
// nothing of the input but numbers, so there's nothing to escape.
import ./design { Design }
import ./layout { Grid, Layout }
import ./marks
import ./overlay { Travel }
import ./raster { Area, Color, Raster }
import ./units { Dpi, PageSize }

// What the card lies on, in the files that are meant for a screen.
const backdrop: Color = 0xe6dcc8

fn rectangle(x: Int, y: Int, width: Int, height: Int) -> Text {
  "M{x} {y}h{width}v{height}h-{width}z"
}

fn filled_path(color: Color, path: Str) -> Text { "<path fill=\"#{color.hex(6)}\" d=\"{path}\"/>" }

// Returns a path for each color of ink. Neighboring columns that are alike share their rectangles.
fn ink_paths(picture: Raster) -> Text {
  var paths = Map<Color, Text>(), left = 0
  for x, column in picture.columns {
    if picture.columns.get(x + 1) == column { continue }
    for run in column.runs {
      if run.color == raster.paper { continue }
      edit path = paths.get_or_insert(run.color, "")
      path.add(rectangle(left, run.start, x + 1 - left, run.end - run.start))
    }

    left = x + 1
  }

  paths.map((color, path) => filled_path(color, path)).join("\n")
}

// Wraps a sheet, to be printed at its true size. Its width and height are each rounded, so they're
// scaled apart, or the rounding of the height would stretch the strips.
fn for_print(width: Int, height: Int, dpi: Dpi, body: Str) -> Text {
  across = units.millimeters(width, dpi, 6)
  down = units.millimeters(height, dpi, 6)
  """
    <svg xmlns="http://www.w3.org/2000/svg" width="{across}mm" height="{down}mm"
      viewBox="0 0 {width} {height}" preserveAspectRatio="none" shape-rendering="crispEdges">
    {body}
    </svg>

    """
}

pub fn bare_picture(design: Design) -> Text {
  for_print(design.card.width, design.card.height, design.request.dpi, ink_paths(design.picture))
}

fn bars(design: Design) -> Text {
  rectangles =
    overlay.bar_spans(design).map(bar => rectangle(bar.start, 0, bar.size(), design.card.height))
  filled_path(raster.black, rectangles.join(""))
}

pub fn bare_overlay(design: Design) -> Text {
  for_print(overlay.width_of(design.plan()), design.card.height, design.request.dpi, bars(design))
}

// Wraps a page of pieces. The piece is written once, since it may be large and have a thousand
// copies. Without the @page rule, a browser adds its own margins and shrinks the page to fit them.
fn page_of(grid: Grid, piece: Str, marked: [Area]) -> Text {
  PageSize { width, height } = grid.batch.page
  rectangles = marked.map(mark => {
    rectangle(mark.across.start, mark.down.start, mark.across.size(), mark.down.size())
  })

  copies = List.filled_by(grid.count, index => {
    place = grid.place(index)
    "<use href=\"#piece\" x=\"{place.across.start}\" y=\"{place.down.start}\"/>"
  })

  body = """
    <style>@page \{ size: {width}mm {height}mm; margin: 0 }</style>
    <defs><g id="piece">
    {piece}
    {filled_path(raster.black, rectangles.join(""))}
    </g></defs>
    {copies.join("\n")}
    """
  for_print(width.dots_within(grid.dpi), height.dots_within(grid.dpi), grid.dpi, body)
}

pub fn picture_page(design: Design, pages: Layout) -> Text {
  marked = marks.for_picture(pages.pictures.piece, design.stripes)
  page_of(pages.pictures, ink_paths(design.picture), marked)
}

pub fn overlay_page(design: Design, pages: Layout) -> Text {
  marked = marks.for_overlay(pages.overlays.piece, design.stripes)
  page_of(pages.overlays, bars(design), marked)
}

// About how many pixels the preview's longer side has.
const preview_pixels = 1100

const seconds_per_frame = 0.125

// Shows the overlay sliding to the right as the card opens, and back as it closes.
pub fn preview(design: Design) -> Text {
  (card, strip) = (design.card, design.stripes.strip)
  Travel { shut, open } = overlay.travel(design)
  steps = (open - shut) / strip

  // Every strip gets the same whole number of pixels, or the screen would add bands of its own.
  margin = design.stripes.pitch()
  width = overlay.width_of(design.plan()) + steps * strip + 2 * margin
  height = card.height.round_up(strip) + 2 * margin
  zoom = max(preview_pixels * strip / max(width, height), 1)

  // An overlap is often part of a pixel. Snapped to whole ones, the slits would flicker or close.
  edges = if design.stripes.overlap == 0 { "crispEdges" } else { "geometricPrecision" }
  """
    <svg xmlns="http://www.w3.org/2000/svg"
      width="{width / strip * zoom}" height="{height / strip * zoom}"
      viewBox="{shut - margin} {-margin} {width} {height}" shape-rendering="{edges}">
    {filled_path(backdrop, rectangle(shut - margin, -margin, width, height))}
    {filled_path(raster.paper, rectangle(0, 0, card.width, card.height))}
    {ink_paths(design.picture)}
    <g transform="translate({shut})">
    <animateTransform attributeName="transform" type="translate" repeatCount="indefinite"
      values="{shut};{open};{shut}" dur="{F64(2 * steps) * seconds_per_frame}s"/>
    {bars(design)}
    </g>
    </svg>

    """
}

const panels_per_row = 3

fn ring_around(area: Area, gap: Int) -> Text {
  """
    <rect x="{area.across.start - gap}" y="{area.down.start - gap}" rx="{gap}"
      width="{area.across.size() + 2 * gap}" height="{area.down.size() + 2 * gap}"/>
    """
}

// Shows each frame that was kept, whole and faded, with a ring around each detail that it loses.
pub fn details(design: Design) -> Text {
  card = design.card
  weight = card.width.ceil_div(200)  // Lines are this thick, and all the spacing follows from it.
  gutter = 16 * weight
  (step_across, step_down) = (card.width + gutter, card.height + gutter)
  panels = List.filled_by(design.frames.size, place => {
    left = gutter + place % panels_per_row * step_across
    top = gutter + place / panels_per_row * step_down
    rings = design.lost[place].map(detail => ring_around(detail.area, 2 * weight))
    """
      <g transform="translate({left} {top})">
      <text y="{-3 * weight}">Frame {design.reel.kept[place] + 1}: {rings.size} lost</text>
      {filled_path(raster.paper, rectangle(0, 0, card.width, card.height))}
      <g opacity="0.35" shape-rendering="crispEdges">{ink_paths(design.frames[place])}</g>
      <g fill="none" stroke="#d6004c" stroke-width="{weight}">{rings.join("\n")}</g>
      </g>
      """
  })

  width = gutter + min(panels.size, panels_per_row) * step_across
  height = gutter + panels.size.ceil_div(panels_per_row) * step_down
  """
    <svg xmlns="http://www.w3.org/2000/svg" viewBox="0 0 {width} {height}"
      font-family="sans-serif" font-size="{8 * weight}">
    {filled_path(backdrop, rectangle(0, 0, width, height))}
    {panels.join("\n")}
    </svg>

    """
}
