// The marks for cutting a piece out and lining it up. They lie in the outer step of its border, and
// their places are in dots from the piece's top left corner.
import ./layout { Piece }
import ./raster { Area }
import ./stripes { Span, Stripes }

// Says that a mark is inside its piece's border, and at least a step from the piece.
spec fn is_in_outer_step(mark: Area, piece: Piece) -> Bool {
  Area { across, down } = mark
  Piece { width, height, step, .. } = piece
  -2 * step <= across.start
    and across.end <= width + 2 * step
    and -2 * step <= down.start
    and down.end <= height + 2 * step
    and (across.end <= -step
      or across.start >= width + step
      or down.end <= -step
      or down.start >= height + step)
}

spec fn thickness(mark: Area) -> Int {
  min(mark.across.end - mark.across.start, mark.down.end - mark.down.start)
}

// Returns the spans just before and just after a side, which are `gap` away from it.
fn flanks(side: Int, gap: Int, size: Int) -> [Span; 2] {
  [Span { start: -gap - size, end: -gap }, Span { start: side + gap, end: side + gap + size }]
}

fn crossed(columns: [Span], rows: [Span]) -> List<Area> {
  rows.flat_map(down => columns.map(across => Area { across, down }))
}

// Each mark is just outside an edge's line, so the gap between two is the size of the piece.
fn cut_marks(piece: Piece) -> List<Area> {
  Piece { width, height, line, step } = piece
  upright = crossed(flanks(width, 0, line), flanks(height, step, step))
  level = crossed(flanks(width, step, step), flanks(height, 0, line))
  upright + level
}

// Repeats `first` at every pitch, above and below the piece, and keeps clear of the cut marks.
fn bands(piece: Piece, first: Span, pitch: Int) -> List<Area> {
  Piece { width, height, step, .. } = piece
  columns = List.filled_by(width.ceil_div(pitch), index => {
    Span { start: first.start + index * pitch, end: first.end + index * pitch }
  })

  clear = columns.filter(span => span.start >= step and span.end <= width - step)
  crossed(clear, flanks(height, step, step))
}

// A picture's bands have the first frame's strips, which fill the slits in an overlay's.
pub fn for_picture(piece: Piece, stripes: Stripes) -> List<Area> {
  claim every mark in result {
    is_in_outer_step(mark, piece) and thickness(mark) >= min(piece.line, stripes.strip)
  }

  cut_marks(piece) + bands(piece, Span { start: 0, end: stripes.strip }, stripes.pitch())
}

pub fn for_overlay(piece: Piece, stripes: Stripes) -> List<Area> {
  claim every mark in result {
    is_in_outer_step(mark, piece) and thickness(mark) >= min(piece.line, stripes.strip)
  }

  cut_marks(piece) + bands(piece, stripes.bar(0), stripes.pitch())
}
