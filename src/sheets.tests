import vectors { vec2 }
import ./design { Request }
import ./drawing { Drawing }
import ./layout { Batch, lay_out }
import ./sketches { Ink, drawing_on, polygon, shape, to_rows }
import ./svg/frame
import ./svg/geometry
import ./svg/tags
import ./units { Card, CardSize, Dpi, Length, LengthOrZero }

const card = Card { width: 41, height: 6 }

type Place = Int where 0 <= it <= 41
type Triangle = (Place, Place, Place, Ink)
type Triangles = List<Triangle> where 2 <= it.size <= 8
type LineMicrons = Int where 1 <= it <= 600
type SlideMicrons = Int where 1200 <= it <= 2500

// Returns the shortest length that holds so many dots.
fn length_of(dots: Int, dpi: Dpi) -> Length { Length { microns: (dots * 25_400).ceil_div(dpi) } }

// The size, the pitch and the overlap are in dots.
fn request_for(
  size: Card,
  dpi: Dpi,
  line: Length,
  pitch: Int,
  slide: Length,
  overlap: Size = 0,
) -> Request {
  Request {
    size: CardSize { width: length_of(size.width, dpi), height: length_of(size.height, dpi) },
    line,
    dpi,
    pitch: length_of(pitch, dpi),
    slide,
    overlap: LengthOrZero { microns: overlap * 25_400 / dpi },
  }
}

// At 254 dpi, a dot is a tenth of a millimeter.
fn design_of(drawings: [Drawing], line: LineMicrons, slide: SlideMicrons = 2000) -> Design {
  request = request_for(card, 254, Length { microns: line }, 12, Length { microns: slide })
  Design(request, drawings)
}

fn drawing_of(triangle: Triangle) -> Drawing {
  (a, b, c, ink) = triangle
  outline = polygon([vec2(F64(a), 0.0), vec2(F64(b), 6.0), vec2(F64(c), 6.0)])
  drawing_on(card, [shape([outline], ink)])
}

// Reads a sheet back from its SVG, dot for dot.
fn printed(sheet: Str) -> List<Text> {
  view = tags.parse(sheet)[0].attributes.get("viewBox") else panic("a sheet has a viewBox")
  width = geometry.parse_numbers(view)[2].to_int() else panic("a sheet has a width")
  size = Card { ..card, width }
  to_rows(frame.parse(sheet, size).render(size))
}

test "the printed overlay shows each frame of the printed picture in turn" (
  triangles: Triangles,
  line: LineMicrons,
) {
  drawings = triangles.map(drawing_of)
  made = design_of(drawings, line)
  (under, over) = (printed(bare_picture(made)), printed(bare_overlay(made)))
  slit = over[0].find('#') else panic("an overlay has bars")
  expect slit * 100 >= line

  kept = made.reel.kept
  start = overlay.spare_bars(made.plan()) * slit * kept.size
  for step in 0..=20 / slit {
    wanted = to_rows(drawings[kept[step % kept.size]].render(card))
    for y in 0..card.height {
      for x in 0..card.width {
        is_clear = over[y][start + x - step * slit] == '.'
        expect is_clear == (x / slit % kept.size == step % kept.size)
        is_whole_strip = (x / slit + 1) * slit <= card.width
        if is_clear {
          expect under[y][x] == if is_whole_strip { wanted[y][x] } else { '.' }
        }
      }
    }
  }
}

// Returns the nanometers in a sheet's width or height.
fn nanometers(root: tags.Tag, side: Str) -> Int {
  text = root.attributes.get(side)?.strip_suffix("mm") else panic("a side is in millimeters")
  (whole, fraction) = text.cut('.')
  expect (fraction else "").size <= 6
  "{whole}{(fraction else "").pad_end(6, '0')}".to_int() else panic("a side is a number")
}

type Side = Int where 1 <= it <= 300

// Checks that a printer puts every edge of both sheets on its own grid, to half a nanometer.
fn check_true_size(dpi: Dpi, width: Int, height: Int, slide: Int, line: Length) {
  request = request_for(Card { width, height }, dpi, line, width, length_of(slide, dpi))
  blank = drawing_on(Card { width: 1, height: 1 }, [])
  made = Design(request, [blank, blank])
  expect made.card == Card { width, height }

  for (sheet, dots) in [
    (bare_picture(made), width),
    (bare_overlay(made), overlay.width_of(made.plan())),
  ] {
    root = tags.parse(sheet)[0]
    expect root.attributes.get("viewBox") == "0 0 {dots} {height}"
    expect root.attributes.get("preserveAspectRatio") == "none"
    expect 2 * (nanometers(root, "width") * dpi - dots * 25_400_000).abs() <= dpi
    expect 2 * (nanometers(root, "height") * dpi - height * 25_400_000).abs() <= dpi
  }
}

test "both sheets are their true size on any printer" (
  dpi: Dpi,
  width: Side,
  height: Side,
  slide: Side,
) {
  most = 1_000_000 * dpi / 25_400  // No length is over a meter.
  check_true_size(dpi, min(width + 1, most), min(height, most), min(slide + 1, most), Length {
    microns: 1,
  })
}

test "an A6 card is its true size on common printers" {
  dpi = each(72, 300, 360, 600, 720, 1200, 1440)
  check_true_size(dpi, 1050 * dpi / 254, 1480 * dpi / 254, 100 * dpi / 254, Length { microns: 250 })
}

test "the preview slides the same bars over the same picture, from the first frame" {
  made = design_of([drawing_of((0, 9, 30, :red)), drawing_of((5, 20, 41, :black))], 600)
  shown = preview(made)
  expect shown.contains("{ink_paths(made.picture)}\n<g transform=\"translate(-24)\">")
  expect shown.contains("values=\"-24;-6;-24\" dur=\"0.75s\"/>\n{bars(made)}\n</g>")
}

fn attribute(tag: tags.Tag, name: Str) -> Text {
  tag.attributes.get(name) else panic("the attribute is missing")
}

fn whole_numbers(text: Str) -> List<Int> {
  geometry.parse_numbers(text.replace(";", " "))
    .map(number => number.to_int() else panic("it's small"))
}

// Returns the card's dots as a browser shows them, once the animation has reached `offset`. The
// bars are red here, to tell them from the black ink.
fn stopped_at(shown: Str, offset: Int) -> List<Text> {
  all = tags.parse(shown)
  animation = all.find_where(tag => tag.name == "animateTransform") else panic("a preview moves")
  expect all[animation - 1].name == "g" and all[animation - 1].depth == 1
  layers = List.filled_by(all.size, at => {
    if all[at].name != "path" { return "" }
    if all[at].depth == 1 {
      return "<path d='{attribute(all[at], "d")}' fill='{attribute(all[at], "fill")}'/>"
    }

    expect at > animation and attribute(all[at], "fill") == "#000000"
    "<path d='{attribute(all[at], "d")}' fill='red' transform='translate({offset})'/>"
  })

  to_rows(frame.parse("<svg viewBox='0 0 41 6'>{layers.join("")}</svg>", card).render(card))
}

test "the preview shows one frame at each step of its slide, in turn" (
  triangles: Triangles,
  line: LineMicrons,
  slide: SlideMicrons,
) {
  drawings = triangles.map(((a, b, c, _)) => drawing_of((a, b, c, :black)))
  made = design_of(drawings, line, slide)
  (shown, strip, kept) = (preview(made), made.stripes.strip, made.reel.kept)
  all = tags.parse(shown)
  animation = all.first_where(tag => tag.name == "animateTransform") else panic("a preview moves")
  expect ["attributeName", "type", "repeatCount"].map(name => attribute(animation, name))
    == ["transform", "translate", "indefinite"]

  // It goes out as far as the card opens and comes back, at eight frames a second.
  [shut, open, back] = whole_numbers(attribute(animation, "values")) else panic("there and back")
  steps = slide / 100 / strip
  expect back == shut and open - shut == steps * strip and steps >= kept.size
  expect attribute(animation, "dur").strip_suffix("s")?.to_float() == F64(steps) / 4.0
  expect shown.contains("<g transform=\"translate({shut})\">")

  // The card and the overlay stay in view, and each strip is a whole number of pixels.
  [left, top, width, height] =
    whole_numbers(attribute(all[0], "viewBox")) else panic("four numbers")
  expect left <= shut and open + overlay.width_of(made.plan()) <= left + width
  expect top <= 0 and card.height <= top + height
  (across, down) =
    (whole_numbers(attribute(all[0], "width"))[0], whole_numbers(attribute(all[0], "height"))[0])
  expect across * strip % width == 0 and left % strip == 0 and across * height == down * width

  for step in 0..=steps {
    wanted = to_rows(drawings[kept[step % kept.size]].render(card))
    for y, row in stopped_at(shown, shut + step * strip) {
      for x, mark in row.bytes {
        is_clear = x / strip % kept.size == step % kept.size
        is_whole_strip = (x / strip + 1) * strip <= card.width
        expect mark == if not is_clear { 'r' } else if is_whole_strip { wanted[y][x] } else { '.' }
      }
    }
  }
}

// Reads a page back from its SVG, dot for dot, with each <use> replaced by what it names.
fn printed_page(page: Str) -> List<Text> {
  all = tags.parse(page)
  [0, 0, width, height] = whole_numbers(attribute(all[0], "viewBox")) else panic("four numbers")
  expect all[1..4].map(tag => (tag.name, tag.depth)) == [("style", 1), ("defs", 1), ("g", 2)]
  expect all[4..].all(tag => (tag.name, tag.depth) is ("path", 3) | ("use", 1))

  piece = all
    .filter(tag => tag.name == "path")
    .map(tag => "<path d='{attribute(tag, "d")}' fill='{attribute(tag, "fill")}'/>")
    .join("")
  copies = all.filter(tag => tag.name == "use").map(tag => {
    expect attribute(tag, "href") == "#{attribute(all[3], "id")}"
    [x, y] = ["x", "y"].filter_map(name => attribute(tag, name).to_int()) else panic("whole dots")
    "<g transform='translate({x} {y})'>{piece}</g>"
  })

  size = Card { width, height }
  file = "<svg viewBox='0 0 {width} {height}'>{copies.join("")}</svg>"
  to_rows(frame.parse(file, size).render(size))
}

// At 25 dpi, a dot is 1.016 mm, and 3 mm takes three.
fn at_25_dpi(dots: Int) -> Length { length_of(dots, 25) }

type LineDots = Int where 1 <= it <= 4
type Extra = Int where 0 <= it <= 8

fn coarse_design(triangles: Triangles, line: LineDots, extra_pitch: Extra) -> Design {
  request = request_for(card, 25, at_25_dpi(line), 2 * line + extra_pitch, at_25_dpi(16))
  Design(request, triangles.map(drawing_of))
}

// Returns how many dots a place is outside a side, where 1 is just outside and 0 is within it.
fn outside(place: Int, side: Int) -> Int { max(max(-place, place - side + 1), 0) }

// Returns a piece's dots with its border and marks. `pattern` has a # for each column of a strip or
// bar that belongs in its bands.
fn bordered(piece: [Text], pattern: Str, line: Int) -> List<Text> {
  (width, height, step) = (piece[0].size, piece.size, max(line, 3))

  // A strip or bar is left out if it reaches into the first or the last step.
  var band = copy pattern.bytes
  for x in 0..width {
    start = (pattern[..x].find_last('.') else -1) + 1
    end = x + pattern[x..].find_or_end('.')
    if start < step or width - end < step { band[x] = '.' }
  }

  List.filled_by(height + 4 * step, row => {
    var dots = ""
    for x in -2 * step..width + 2 * step {
      y = row - 2 * step
      (aside, beyond) = (outside(x, width), outside(y, height))
      dots.push_char(Char(match (aside, beyond) {
        (0, 0) => piece[y][x]
        (0, _) if beyond > step => band[x]
        _ if 1 <= min(aside, beyond) <= line and max(aside, beyond) > step => '#'
        else => '.'
      }))
    }

    dots
  })
}

// Checks that a page has `count` of a bordered piece, row by row inside the margin, and no more
// ink.
fn check_page(page: [Text], cell: [Text], margin: Int, count: Int) {
  (width, height) = (cell[0].size, cell.size)
  (columns, rows) = ((page[0].size - 2 * margin) / width, (page.size - 2 * margin) / height)
  expect count <= columns * rows
  for y, row in page {
    wanted = List.filled_by(columns, column => {
      is_filled = y >= margin and (y - margin) / height * columns + column < count
      if is_filled { cell[(y - margin) % height] } else { ".".repeat(width) }
    })

    expect row == "{".".repeat(margin)}{wanted.join("")}".pad_end(row.size, '.')
  }
}

test "a page has the very pieces that are printed without one, and their marks" (
  triangles: Triangles,
  line: LineDots,
  extra_pitch: Extra,
  margin: Extra,
  extra_copies: Extra,
) {
  made = coarse_design(triangles, line, extra_pitch)
  pages = lay_out(made.plan(), Batch {
    page: PageSize { width: at_25_dpi(170), height: at_25_dpi(75) },
    margin: LengthOrZero { microns: margin * at_25_dpi(1).microns },
    copies: 1 + extra_copies,
  })

  (under, over) = (printed(bare_picture(made)), printed(bare_overlay(made)))
  (strip, frames) = (made.stripes.strip, made.frames.size)
  first_strips = "{"#".repeat(strip)}{".".repeat(strip * (frames - 1))}".repeat(card.width)
  for (page, cell, count) in [
    (picture_page(made, pages), bordered(under, first_strips, line), pages.pictures.count),
    (overlay_page(made, pages), bordered(over, over[0], line), pages.overlays.count),
  ] {
    check_page(printed_page(page), cell, margin, count)
  }
}

// Returns the pages for one card, each just large enough for an overlay.
fn marked_pair(made: Design, step: Int) -> (List<Text>, List<Text>) {
  (width, height) = (overlay.width_of(made.plan()) + 4 * step, card.height + 4 * step)
  page = PageSize { width: at_25_dpi(width), height: at_25_dpi(height) }
  pages = lay_out(made.plan(), Batch { page, margin: LengthOrZero { microns: 0 }, copies: 1 })
  (printed_page(picture_page(made, pages)), printed_page(overlay_page(made, pages)))
}

test "a picture and an overlay have cut marks at their corners, and bands above and below" {
  (under, over) = marked_pair(coarse_design([(0, 0, 0, :red), (0, 0, 0, :red)], 2, 0), 3)
  expect under[..7].map(row => row[..53]) == [
    "....##....##..##..##..##..##..##..##..##..##...##....",
    "....##....##..##..##..##..##..##..##..##..##...##....",
    "....##....##..##..##..##..##..##..##..##..##...##....",
    ".....................................................",
    "###...............................................###",
    "###...............................................###",
    ".....................................................",
  ]
  expect over[0] == "....##......{"##..".repeat(13)}..##...."
}

test "an overlay on the first frame turns the bands solid black, and on no other" (
  triangles: Triangles,
  line: LineDots,
  extra_pitch: Extra,
) {
  made = coarse_design(triangles, line, extra_pitch)
  (step, strip, pitch) = (max(line, 3), made.stripes.strip, made.stripes.pitch())
  (under, over) = marked_pair(made, step)
  for moved in 0..made.frames.size {
    shift = -(overlay.travel(made).shut + moved * strip)
    for y in [0, step - 1, under.size - step, under.size - 1] {
      var is_solid = true

      // The band's two ends have strips or bars left out.
      for x in 3 * step + strip..card.width + step - pitch + 1 {
        if under[y][x] == '.' and over[y][x + shift] == '.' { is_solid = false }
      }

      expect is_solid == (moved == 0)
    }
  }
}

type Overlap = Int where 1 <= it <= 2
type Frames = Int where 2 <= it <= 3

const inks: List<Ink> = [:black, :white, :red]

// Returns a card whose slits are `slit` dots wide. Each frame is all one ink, so no detail is lost,
// and the strips are as wide as the pitch allows.
fn overlapping_design(
  frames: Frames,
  slit: LineDots,
  overlap: Overlap,
  extra_slide: Extra,
) -> Design {
  pitch = frames * (slit + 2 * overlap)
  request = request_for(card, 25, at_25_dpi(slit), pitch, at_25_dpi(pitch + extra_slide), overlap)
  whole = sketches.rectangle(0.0, 0.0, 41.0, 6.0)
  Design(request, inks.first_items(frames).map(ink => drawing_on(card, [shape([whole], ink)])))
}

test "the slits show just one frame while the overlay is off by up to the overlap, and no further" (
  frames: Frames,
  slit: LineDots,
  overlap: Overlap,
  extra_slide: Extra,
) {
  made = overlapping_design(frames, slit, overlap, extra_slide)
  (under, over) = (printed(bare_picture(made)), printed(bare_overlay(made)))
  strip = slit + 2 * overlap
  expect over.all(row => row == over[0])
  bar = "#".repeat(frames * strip - slit)
  expect over[0]
    == "{".".repeat(overlap)}{"{".".repeat(slit)}{bar}".repeat(overlay.bar_count(made.plan()))}".first_bytes(
      overlay.width_of(made.plan())
    )

  Travel { shut, open } = overlay.travel(made)
  for step in 0..=(open - shut) / strip {
    for off in -overlap - 1..=overlap + 1 {
      left = shut + step * strip + off
      seen = List
        .filled_by(card.width / strip * strip, x => x)
        .filter(x => over[0].get(x - left) == '.')
        .map(x => under[0][x])
      expect not seen.is_empty()
      if off.abs() <= overlap {
        expect seen.all(mark => mark == inks[step % frames].mark)
      } else {
        expect seen.any(mark => mark != inks[step % frames].mark)
      }
    }
  }
}

test "the preview slides the wider bars" (frames: Frames, slit: LineDots, overlap: Overlap) {
  made = overlapping_design(frames, slit, overlap, 0)
  (shown, over, strip) = (preview(made), printed(bare_overlay(made))[0], made.stripes.strip)
  for step in 0..=frames {
    left = overlay.travel(made).shut + step * strip
    for x, mark in stopped_at(shown, left)[0].bytes {
      ink = if x < card.width / strip * strip { inks[x / strip % frames].mark } else { '.' }
      expect mark == if over[x - left] == '#' { 'r' } else { ink }
    }
  }
}

test "an overlay's page has the wider bars, in the piece and in its bands" (
  frames: Frames,
  slit: LineDots,
  overlap: Overlap,
) {
  made = overlapping_design(frames, slit, overlap, 0)
  over = printed(bare_overlay(made))
  expect marked_pair(made, max(slit, 3)).1 == bordered(over, over[0], slit)
}

test "the preview snaps its edges to pixels only if the bars don't overlap" {
  plain = coarse_design([(0, 0, 0, :red), (0, 0, 0, :red)], 2, 0)
  expect [plain, overlapping_design(2, 2, 1, 0)].map(
    made => attribute(tags.parse(preview(made))[0], "shape-rendering")
  ) == ["crispEdges", "geometricPrecision"]
}
