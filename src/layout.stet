// Lays a batch of cards out on pages. Places are in dots from the page's top left corner.
import ./design { Plan }
import ./overlay
import ./raster { Area }
import ./stripes { Span }
import ./units { Card, Dots, Dpi, Length, LengthOrZero, PageSize, SheetDots }

pub type Copies = Int where 1 <= it <= 1000

// What the card maker prints on, and how many cards she's making.
pub data Batch { page: PageSize, margin: LengthOrZero, copies: Copies }

fn Batch.turned(self) -> Batch {
  Batch { ..self, page: PageSize { width: @page.height, height: @page.width } }
}

const shortest_step = Length { microns: 3000 }

// A picture or an overlay. It has a border two steps wide, for marks that are at least `line`
// thick.
pub data Piece { width: SheetDots, height: Dots, line: Dots, step: Dots } where line <= step

pub fn Piece.new(card: Card, line: Length, dpi: Dpi) -> Piece {
  claim result.width == card.width and result.height == card.height

  // The line and the step are rounded up to whole dots. An inch is 25,400 microns.
  claim 0 <= result.line * 25_400 - line.microns * dpi < 25_400
  claim 0 <= result.step * 25_400 - max(line.microns, 3000) * dpi < 25_400

  finest = line.dots_to_cover(dpi)
  step = max(finest, shortest_step.dots_to_cover(dpi))
  Piece { width: card.width, height: card.height, line: finest, step }
}

fn Piece.bordered_width(self) -> Int { @width + 4 * @step }
fn Piece.bordered_height(self) -> Int { @height + 4 * @step }

// These restate the layout for the claims, and share no code with it.
spec fn margin_of(batch: Batch, dpi: Int) -> Int { (batch.margin.microns * dpi).ceil_div(25_400) }

// How many pieces of one size fit along a side of the page, which is given in microns.
spec fn room_along(side: Int, size: Int, step: Int, margin: Int, dpi: Int) -> Int {
  max(side * dpi / 25_400 - 2 * margin, 0) / (size + 4 * step)
}

spec fn room_on(width: Int, height: Int, batch: Batch, dpi: Int, piece: Piece) -> Int {
  margin = margin_of(batch, dpi)
  room_along(width, piece.width, piece.step, margin, dpi)
    * room_along(height, piece.height, piece.step, margin, dpi)
}

// How many pieces fit on the batch's page as it's given, and with its sides swapped.
spec fn room(batch: Batch, dpi: Int, piece: Piece) -> Int {
  room_on(batch.page.width.microns, batch.page.height.microns, batch, dpi, piece)
}

spec fn room_turned(batch: Batch, dpi: Int, piece: Piece) -> Int {
  room_on(batch.page.height.microns, batch.page.width.microns, batch, dpi, piece)
}

// How many sheets a batch takes if a page has room for so many. With no room, it's more than any.
spec fn sheets_for(copies: Int, per_page: Int) -> Int {
  if per_page <= 0 { copies + 1 } else { copies.ceil_div(min(copies, per_page)) }
}

// A page of pieces that are all alike. The batch's page is given the way that it lies.
pub type Grid {
  pub readonly batch: Batch,
  pub readonly dpi: Dpi,
  pub readonly piece: Piece,
  pub readonly count: Copies,
  columns: Dots,
}
  // It holds all the copies or as many as fit, in rows that are as long as they can be.
  claim @count == min(@batch.copies, room(@batch, @dpi, @piece))
  claim @columns == room_along(
    @batch.page.width.microns,
    @piece.width,
    @piece.step,
    margin_of(@batch, @dpi),
    @dpi,
  )

// Returns none if the page has no room for a piece.
fn Grid.fill(batch: Batch, dpi: Dpi, piece: Piece) -> Grid? {
  claim (result is none) == (room(batch, dpi, piece) == 0)
  claim if result is some(grid) {
    grid.batch == batch and grid.dpi == dpi and grid.piece == piece
  }

  margins = 2 * batch.margin.dots_to_cover(dpi)
  columns = try Dots.of((batch.page.width.dots_within(dpi) - margins) / piece.bordered_width())
  rows = try Dots.of((batch.page.height.dots_within(dpi) - margins) / piece.bordered_height())
  Grid { batch, dpi, piece, count: min(batch.copies, columns * rows), columns }
}

// Says that a span and a border on each side of it are on the page, and clear of both margins.
spec fn is_printable(
  span: Span,
  border: Int,
  side: Length,
  margin: LengthOrZero,
  dpi: Int,
) -> Bool {
  (span.start - border) * 25_400 >= margin.microns * dpi
    and (span.end + border) * 25_400 <= (side.microns - margin.microns) * dpi
}

// Returns where one of the pieces lies, without its border.
pub fn Grid.place(self, index: Size) -> Area {
  require index < @count
  claim result.across.end - result.across.start == @piece.width
  claim result.down.end - result.down.start == @piece.height
  claim is_printable(result.across, 2 * @piece.step, @batch.page.width, @batch.margin, @dpi)
  claim is_printable(result.down, 2 * @piece.step, @batch.page.height, @batch.margin, @dpi)

  inset = @batch.margin.dots_to_cover(@dpi) + 2 * @piece.step
  left = inset + index % @columns * @piece.bordered_width()
  top = inset + index / @columns * @piece.bordered_height()
  Area {
    across: Span { start: left, end: left + @piece.width },
    down: Span { start: top, end: top + @piece.height },
  }
}

// Any two pieces have both of their borders between them.
pub proof fn pieces_lie_apart(grid: Grid, earlier: Size, later: Size) {
  require earlier < later < grid.count
  claim grid.place(earlier).across.end + 4 * grid.piece.step <= grid.place(later).across.start
    or grid.place(earlier).down.end + 4 * grid.piece.step <= grid.place(later).down.start
}

// Returns how many times the page has to be printed.
pub fn Grid.sheets(self) -> Int {
  // That makes every copy, and no sheet is wasted.
  claim (result - 1) * @count < @batch.copies <= result * @count
  claim result == sheets_for(@batch.copies, room(@batch, @dpi, @piece))

  @batch.copies.ceil_div(@count)
}

// Printers stretch a little along the feed, so the two pages always lie the same way.
pub type Layout { pub readonly pictures: Grid, pub readonly overlays: Grid }
  claim @pictures.batch == @overlays.batch and @pictures.dpi == @overlays.dpi

// Returns none if an overlay doesn't fit on the page as it lies. Where one does, so does a picture.
fn Layout.lying(batch: Batch, dpi: Dpi, picture: Piece, overlay: Piece) -> Layout? {
  proved require picture.width <= overlay.width
    and overlay == (Piece { ..picture, width: overlay.width })
  claim (result is none) == (room(batch, dpi, overlay) == 0)
  claim if result is some(found) {
    found.overlays.batch == batch
      and found.overlays.dpi == dpi
      and found.pictures.piece == picture
      and found.overlays.piece == overlay
  }

  overlays = try Grid.fill(batch, dpi, overlay)
  Layout { pictures: try Grid.fill(batch, dpi, picture), overlays }
}

// Transparencies count for more than card sheets.
fn Layout.cost(self) -> (Int, Int) { (@overlays.sheets(), @pictures.sheets()) }

// The smallest page that would do, in microns. It may be larger than any that can be asked for.
pub data NoRoom { width: Int, height: Int }

spec fn is_better_turned(batch: Batch, dpi: Int, picture: Piece, overlay: Piece) -> Bool {
  films_saved = sheets_for(batch.copies, room(batch, dpi, overlay))
    - sheets_for(batch.copies, room_turned(batch, dpi, overlay))
  cards_saved = sheets_for(batch.copies, room(batch, dpi, picture))
    - sheets_for(batch.copies, room_turned(batch, dpi, picture))
  films_saved > 0 or (films_saved == 0 and cards_saved > 0)
}

// Turns the page if that saves sheets, or if an overlay only fits that way.
pub fn Layout.new(batch: Batch, dpi: Dpi, picture: Piece, overlay_width: SheetDots) -> Layout {
  require overlay_width >= picture.width

  spec film = Piece { ..picture, width: overlay_width }
  claim succeeds == (room(batch, dpi, film) > 0 or room_turned(batch, dpi, film) > 0)
  claim if succeeds {
    result.pictures.piece == picture
      and result.overlays.piece == film
      and result.overlays.dpi == dpi
  }

  spec swapped = PageSize { width: batch.page.height, height: batch.page.width }
  claim if succeeds {
    result.overlays.batch
      == if is_better_turned(batch, dpi, picture, film) {
        Batch { ..batch, page: swapped }
      } else {
        batch
      }
  }

  overlay = Piece { ..picture, width: overlay_width }
  given = Layout.lying(batch, dpi, picture, overlay)
  turned = Layout.lying(batch.turned(), dpi, picture, overlay)
  prove room(batch.turned(), dpi, picture) == room_turned(batch, dpi, picture)
  prove room(batch.turned(), dpi, overlay) == room_turned(batch, dpi, overlay)
  if given is some(first) and turned is some(second) and second.cost() < first.cost() {
    return second
  }

  margins = 2 * batch.margin.dots_to_cover(dpi)
  given else turned else fail NoRoom {
    width: units.microns_to_hold(overlay.bordered_width() + margins, dpi),
    height: units.microns_to_hold(overlay.bordered_height() + margins, dpi),
  }
}

// Finds places for a card's pictures and overlays on their pages.
pub fn lay_out(plan: Plan, batch: Batch) -> Layout {
  // The places are the size of this card's pieces, and their marks suit its printer.
  claim if succeeds {
    result.pictures.piece.width == plan.card.width
      and result.overlays.piece.width == overlay.width_of(plan)
  }

  claim if succeeds {
    every grid in [result.pictures, result.overlays] {
      grid.dpi == plan.request.dpi
        and grid.piece.height == plan.card.height
        and grid.piece.line * 25_400 >= plan.request.line.microns * plan.request.dpi
    }
  }

  // The page is the one that was asked for, lying the better way, unless no overlay fits on it.
  spec picture = Piece(plan.card, plan.request.line, plan.request.dpi)
  spec film = Piece { ..picture, width: overlay.width_of(plan) }
  claim succeeds
    == (room(batch, plan.request.dpi, film) > 0 or room_turned(batch, plan.request.dpi, film) > 0)
  spec swapped = PageSize { width: batch.page.height, height: batch.page.width }
  claim if succeeds {
    result.overlays.batch
      == if is_better_turned(batch, plan.request.dpi, picture, film) {
        Batch { ..batch, page: swapped }
      } else {
        batch
      }
  }

  dpi = plan.request.dpi
  Layout(batch, dpi, Piece(plan.card, plan.request.line, dpi), overlay.width_of(plan))
}
