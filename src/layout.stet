// Lays a batch of cards out on pages. Places are in dots from the page's top left corner.
import ./drawing { Area }
import ./stripes { Span }
import ./units { Card, Dots, Dpi, Length, Margin, PageSize, SheetDots }

pub type Copies = Int where 1 <= it <= 1000

// What the card maker prints on, and how many cards she's making.
pub data Batch { page: PageSize, margin: Margin, copies: Copies }

fn Batch.turned(self) -> Batch {
  Batch { ..self, page: PageSize { width: @page.height, height: @page.width } }
}

fn Batch.margin_dots(self, dpi: Dpi) -> Size { @margin.length?.dots_to_cover(dpi) else 0 }

const shortest_step = Length { microns: 3000 }

// A picture or an overlay. It has a border two steps wide, for marks that are at least `line`
// thick.
pub data Piece { width: SheetDots, height: Dots, line: Dots, step: Dots } where line <= step

pub fn Piece.new(card: Card, line: Length, dpi: Dpi) -> Piece {
  finest = line.dots_to_cover(dpi)
  step = max(finest, shortest_step.dots_to_cover(dpi))
  Piece { width: card.width, height: card.height, line: finest, step }
}

fn Piece.bordered_width(self) -> Int { @width + 4 * @step }
fn Piece.bordered_height(self) -> Int { @height + 4 * @step }

// A page of pieces that are all alike. The batch's page is given the way that it lies.
pub type Grid {
  pub readonly batch: Batch,
  pub readonly dpi: Dpi,
  pub readonly piece: Piece,
  pub readonly count: Copies,
  columns: Dots,
}

// Returns none if the page has no room for a piece.
fn Grid.fill(batch: Batch, dpi: Dpi, piece: Piece) -> Grid? {
  margins = 2 * batch.margin_dots(dpi)
  columns = try Dots.of((batch.page.width.dots_within(dpi) - margins) / piece.bordered_width())
  rows = try Dots.of((batch.page.height.dots_within(dpi) - margins) / piece.bordered_height())
  Grid { batch, dpi, piece, count: min(batch.copies, columns * rows), columns }
}

// Returns where one of the pieces lies, without its border.
pub fn Grid.place(self, index: Size) -> Area {
  require index < @count

  inset = @batch.margin_dots(@dpi) + 2 * @piece.step
  left = inset + index % @columns * @piece.bordered_width()
  top = inset + index / @columns * @piece.bordered_height()
  Area {
    across: Span { start: left, end: left + @piece.width },
    down: Span { start: top, end: top + @piece.height },
  }
}

// Returns how many times the page has to be printed.
pub fn Grid.sheets(self) -> Int { @batch.copies.ceil_div(@count) }

// Printers stretch a little along the feed, so the two pages always lie the same way.
pub type Layout { pub readonly pictures: Grid, pub readonly overlays: Grid }

fn Layout.lying(batch: Batch, dpi: Dpi, picture: Piece, overlay: Piece) -> Layout? {
  overlays = try Grid.fill(batch, dpi, overlay)
  Layout { pictures: try Grid.fill(batch, dpi, picture), overlays }
}

// Transparencies count for more than card sheets.
fn Layout.cost(self) -> (Int, Int) { (@overlays.sheets(), @pictures.sheets()) }

// The smallest page that would do, in microns. It may be larger than any that can be asked for.
pub data NoRoom { width: Int, height: Int }

// Turns the page if that saves sheets, or if an overlay only fits that way.
pub fn Layout.new(batch: Batch, dpi: Dpi, picture: Piece, overlay_width: SheetDots) -> Layout {
  require overlay_width >= picture.width

  overlay = Piece { ..picture, width: overlay_width }
  given = Layout.lying(batch, dpi, picture, overlay)
  turned = Layout.lying(batch.turned(), dpi, picture, overlay)
  if given is some(first) and turned is some(second) and second.cost() < first.cost() {
    return second
  }

  margins = 2 * batch.margin_dots(dpi)
  given else turned else fail NoRoom {
    width: units.microns_to_hold(overlay.bordered_width() + margins, dpi),
    height: units.microns_to_hold(overlay.bordered_height() + margins, dpi),
  }
}
