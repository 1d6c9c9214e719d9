// Pictures on the printer's grid. A card has millions of dots but few changes of color, so each
// column is kept as runs.
import ./stripes { Span, Stripes }
import ./units { Card }

// Red, green and blue, as in 0xrrggbb.
pub type Color = u32

pub const paper: Color = 0xffffff
pub const black: Color = 0

// The dots from `start` up to, but not including, `end`.
pub data Run { start: Int, end: Int, color: Color }

// A column or a row. Its runs cover it in order, and neighboring runs have different colors.
pub type Line { pub readonly runs: List<Run> }

pub fn Line.blank(size: Int) -> Line {
  var line = Line { runs: [] }
  line.extend_to(size, paper)
  line
}

pub fn Line.size(self) -> Int { @runs.last()?.end else 0 }

// Bare paper at the card's edge is no detail, however narrow it is.
pub fn Line.is_margin(self, run: Run) -> Bool {
  run.color == paper and (run.start == 0 or run.end == @size())
}

// Adds dots of one color, if the line doesn't reach `end` yet.
pub fn Line.extend_to(edit self, end: Int, color: Color) {
  start = @size()
  if end <= start { return }
  if edit @runs.last() is some(last) and last.color == color {
    last.end = end
    return
  }

  @runs.push(Run { start, end, color })
}

// Paints over part of the line.
pub fn Line.paint(edit self, stroke: Run) {
  require 0 <= stroke.start < stroke.end <= @size()

  // A line may have thousands of runs, so this only replaces those that the stroke covers or meets.
  from = @runs.partition_point(run => run.end < stroke.start)
  to = @runs.partition_point(run => run.start <= stroke.end)
  (first, last) = (@runs[from], @runs[to - 1])
  start = if first.color == stroke.color { first.start } else { stroke.start }
  end = if last.color == stroke.color { last.end } else { stroke.end }
  parts = [Run { ..first, end: start }, Run { ..stroke, start, end }, Run { ..last, start: end }]
  @runs.replace_range(from, to, parts.filter(run => run.start < run.end))
}

// Visits each stretch where two lines differ, as a run of the first, with the second's color there.
fn for_each_change(first: Line, second: Line, visit: fn(Run, Color)) {
  require first.size() == second.size()

  var first_at = 0, second_at = 0
  while first_at < first.runs.size {
    a = first.runs[first_at]
    b = second.runs[second_at]
    end = min(a.end, b.end)
    if a.color != b.color {
      visit(Run { start: max(a.start, b.start), end, color: a.color }, b.color)
    }

    if a.end == end { first_at += 1 }
    if b.end == end { second_at += 1 }
  }
}

// A rectangle of dots.
pub data Area { across: Span, down: Span }

// Returns the smallest area that covers both.
pub fn Area.joined(self, other: Area) -> Area {
  Area { across: @across.joined(other.across), down: @down.joined(other.down) }
}

pub data Raster { columns: List<Line> }

pub fn Raster.blank(card: Card) -> Raster {
  Raster { columns: List.filled(card.width, Line.blank(card.height)) }
}

// Returns a dot's color, or none if it's off the picture.
pub fn Raster.color_at(self, x: Int, y: Int) -> Color? {
  column = try @columns.get(x)
  if not (0 <= y < column.size()) { return none }
  column.runs[column.runs.partition_point(run => run.end <= y)].color
}

// Returns whether any of an area's dots has a color that's wanted.
fn Raster.has_any(self, area: Area, is_wanted: fn(Color) -> Bool) -> Bool {
  Area { across, down } = area
  if down.size() == 0 { return false }
  for column in @columns[across.start..across.end] {
    for run in column.runs[column.runs.partition_point(above => above.end <= down.start)..] {
      if is_wanted(run.color) { return true }
      if run.end >= down.end { break }
    }
  }

  false
}

// These return whether some of an area's dots have a color, and whether all of them do.
pub fn Raster.has(self, color: Color, area: Area) -> Bool {
  @has_any(area, found => found == color)
}

pub fn Raster.is_all(self, color: Color, area: Area) -> Bool {
  not @has_any(area, found => found != color)
}

pub fn Raster.rows(self) -> List<Line> {
  last = @columns.last() else return []
  var rows = List.filled(last.size(), Line.blank(0))
  for x in 1..@columns.size {
    for_each_change(@columns[x - 1], @columns[x], (ended, _) => {
      for y in ended.start..ended.end { rows[y].extend_to(x, ended.color) }
    })
  }

  for run in last.runs {
    for y in run.start..run.end { rows[y].extend_to(@columns.size, run.color) }
  }

  rows
}

fn color_distance(a: Color, b: Color) -> Int {
  [0, 8, 16].sum(shift => (Int((a >> shift) & 0xff) - Int((b >> shift) & 0xff)).abs())
}

// How unlike two pictures are: the differences in red, green and blue, added up over every dot.
pub fn difference(first: Raster, second: Raster) -> Size {
  require first.columns.size == second.columns.size

  var total = 0
  for x, column in first.columns {
    for_each_change(column, second.columns[x], (run, other) => {
      total += (run.end - run.start) * color_distance(run.color, other)
    })
  }

  total
}

// Clips each frame to its own strips, and puts them together. The picture stops at the last whole
// strip, since part of one could be too fine to print.
pub fn interleave(frames: [Raster], stripes: Stripes, card: Card) -> Raster {
  require frames.size == stripes.frames
  require frames.all(frame => frame.columns.size == card.width)
  claim result.columns.size % stripes.strip == 0
  claim 0 <= card.width - result.columns.size < stripes.strip
  claim every x, column in result.columns { column == frames[stripes.frame_at(x)].columns[x] }

  width = card.width / stripes.strip * stripes.strip
  Raster { columns: List.filled_by(width, x => frames[stripes.frame_at(x)].columns[x]) }
}
