import random

fn millimeters(count: Int) -> Length { Length { microns: count * 1000 } }

fn batch_of(page: Str, margin: Str, copies: Copies) -> Batch {
  Batch {
    page: PageSize.read(page) else panic("that's a page"),
    margin: LengthOrZero.read(margin) else panic("that's a margin"),
    copies,
  }
}

// At 254 dpi, these pictures are 20 by 10 mm, and 32 by 22 mm with their borders.
fn small_layout(batch: Batch, overlay_width: SheetDots) -> Layout {
  Layout(batch, 254, Piece(Card { width: 200, height: 100 }, millimeters(1), 254), overlay_width)
}

fn corners(grid: Grid) -> List<(Int, Int)> {
  List.filled_by(grid.count, at => (grid.place(at).across.start, grid.place(at).down.start))
}

test "a step is 3 mm or the line, rounded up to whole dots" {
  (line, thickness, step) = each((250, 6, 71), (3000, 71, 71), (3006, 72, 72))
  piece = Piece(Card { width: 9, height: 9 }, Length { microns: line }, 600)
  expect (piece.line, piece.step) == (thickness, step)
}

test "bordered pieces sit edge to edge from the margin's corner, row by row" {
  layout = small_layout(batch_of("106x54", "5", 4), 360)
  expect corners(layout.pictures) == [(110, 110), (430, 110), (750, 110), (110, 330)]
  expect corners(layout.overlays) == [(110, 110), (590, 110), (110, 330), (590, 330)]
}

test "the page is turned to save transparencies, and then to save card sheets" {
  (given, copies, overlay_width, taken) = each(
    ("22x48", 1, 360, "48x22"),  // An overlay fits no other way.
    ("48x96", 1, 360, "48x96"),  // One sheet of each will do either way.
    ("96x48", 4, 360, "96x48"),
    ("48x96", 6, 360, "96x48"),   // Two transparencies either way, and one card sheet or two.
    ("64x66", 12, 210, "66x64"),  // It saves a transparency, and costs a card sheet.
  )
  layout = small_layout(batch_of(given, "0", copies), overlay_width)
  expect [layout.pictures, layout.overlays].all(grid => "{grid.batch.page}" == taken)
}

test "a page is refused if it's a micron short, or if its margins overlap" {
  expect small_layout(batch_of("58x32", "5", 1), 360) succeeds
  batch = each(batch_of("57.999x32", "5", 1), batch_of("58x31.999", "5", 1))
  expect small_layout(batch, 360) fails NoRoom { width: 58_000, height: 32_000 }
  expect small_layout(batch_of("0.001x9", "1000", 1), 360) fails NoRoom {
    width: 2_048_000,
    height: 2_022_000,
  }
}

// The model sets pieces down one at a time, and tests each against the lengths that were given.
fn model_corners(batch: Batch, dpi: Dpi, piece: Piece) -> List<(Int, Int)> {
  var margin = 0
  while margin * 25_400 < batch.margin.microns * dpi { margin += 1 }

  border = 2 * piece.step
  var found = List<(Int, Int)>(), y = margin + border
  while (y + piece.height + border + margin) * 25_400 <= batch.page.height.microns * dpi {
    var x = margin + border
    while (x + piece.width + border + margin) * 25_400 <= batch.page.width.microns * dpi {
      if found.size == batch.copies { return found }
      found.push((x, y))
      x += piece.width + 2 * border
    }

    y += piece.height + 2 * border
  }

  found
}

fn model_sheets(batch: Batch, dpi: Dpi, piece: Piece) -> Int {
  var sheets = 1
  per_page = model_corners(batch, dpi, piece).size
  while sheets * per_page < batch.copies { sheets += 1 }
  sheets
}

fn check_layout(batch: Batch, dpi: Dpi, picture: Piece, overlay: Piece) {
  swapped = PageSize { width: batch.page.height, height: batch.page.width }
  best = [batch, Batch { ..batch, page: swapped }]
    .filter(way => model_corners(way, dpi, overlay) != [])
    .min_by(way => (model_sheets(way, dpi, overlay), model_sheets(way, dpi, picture)))

  layout = Layout(batch, dpi, picture, overlay.width) catch needed {
    expect best is none
    for (narrower, shorter, fits) in [(0, 0, true), (1, 0, false), (0, 1, false)] {
      width = Length { microns: needed.width - narrower }
      page = PageSize { width, height: Length { microns: needed.height - shorter } }
      expect (model_corners(Batch { ..batch, page }, dpi, overlay) != []) == fits
    }

    return
  }

  for (grid, piece) in [(layout.pictures, picture), (layout.overlays, overlay)] {
    expect best == grid.batch
    expect corners(grid) == model_corners(grid.batch, dpi, piece)
    expect grid.sheets() == model_sheets(grid.batch, dpi, piece)
  }
}

// Drawn numbers lean toward the ends of their ranges, where few pages fit, so these are even.
test "a layout is what the model says, on any printer" (seed: u32, dpi: Dpi) {
  var rng = random.new(seed)
  for _ in 0..20 {
    [across, down, slide, line, margin, width, height] = [
      90_000, 90_000, 20_000, 5000, 9000, 300_000, 300_000,
    ].map(most => Length { microns: 1 + rng.below(most) }) else panic("there are seven")

    card = Card { width: across.dots_to_cover(dpi), height: down.dots_to_cover(dpi) }
    picture = Piece(card, line, dpi)
    batch = Batch {
      page: PageSize { width, height },
      margin: LengthOrZero { microns: if rng.below(4) == 0 { 0 } else { margin.microns } },
      copies: 1 + rng.below(if rng.below(2) == 0 { 12 } else { 1000 }),
    }

    overlay = Piece { ..picture, width: card.width + slide.dots_to_cover(dpi) }
    check_layout(batch, dpi, picture, overlay)
  }
}
