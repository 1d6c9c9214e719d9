// Finds the parts of a frame's dots that are too narrow to survive, by going along its rows. A gap
// between shapes counts too.
import graph
import /src/raster { Area, Color, Line, Raster, Run }
import /src/stripes { Span, Stripes }
import /src/units { Dots }
import ./details { Detail, Limits }
import ./touching

// This is added to the color of a dot whose run is too thin from top to bottom to print.
const flat: Color = 1 << 24

fn ink(run: Run) -> Color { run.color % flat }

// A frame's rows, in which flat dots have runs of their own.
pub type Rows { lines: List<Line>, limits: Limits }

pub fn Rows.new(frame: Raster, limits: Limits) -> Rows {
  columns = frame.columns.map(column => {
    var marked = Line.blank(0)
    for run in column.runs {
      is_flat = run.end - run.start < limits.line and not column.is_margin(run)
      marked.extend_to(run.end, if is_flat { run.color + flat } else { run.color })
    }

    marked
  })

  Rows { lines: Raster { columns }.rows(), limits }
}

// Lost runs of one ink that touch. `fine` spans the columns of those that the printer can't make,
// and `is_bold` says that it can make some.
data Patch { area: Area, dots: Int, fine: Span?, is_bold: Bool, is_attached: Bool = false }

fn Patch.joined(self, other: Patch) -> Patch {
  Patch {
    area: @area.joined(other.area),
    dots: @dots + other.dots,
    fine: @fine.map(span => span.joined(other.fine else span)) else other.fine,
    is_bold: @is_bold or other.is_bold,
    is_attached: @is_attached or other.is_attached,
  }
}

// Width only counts where it's too fine, since a wide bar can hide 2 mm of the top of any circle.
fn Patch.is_worth_reporting(self, noticeable: Dots) -> Bool {
  not @is_attached or @area.down.size() >= noticeable or (@fine?.size() else 0) >= noticeable
}

// Visits the positions of each two runs of one ink that touch, if only at a corner.
fn for_each_contact(first: Line, second: Line, visit: fn(Int, Int)) {
  var passed = 0  // How many of the second line's runs end before this one starts.
  for first_at, run in first.runs {
    while passed < second.runs.size and second.runs[passed].end < run.start { passed += 1 }
    for second_at in passed..second.runs.size {
      other = second.runs[second_at]
      if other.start > run.end { break }
      if ink(other) == ink(run) { visit(first_at, second_at) }
    }
  }
}

// Returns a run of row `y` as a patch of its own, unless a slit over one of the frame's strips
// shows a printable piece of it.
fn Rows.patch_of(self, y: Size, run: Run, place: Size, stripes: Stripes) -> Patch? {
  if @lines[y].is_margin(run) { return none }
  across = Span { start: run.start, end: run.end }
  is_bold = run.color < flat and across.size() >= @limits.line
  printed = Span { ..across, end: min(run.end, @lines[y].size() / stripes.strip * stripes.strip) }
  if is_bold and stripes.catches(place, printed, @limits.line) { return none }
  Patch {
    area: Area { across, down: Span { start: y, end: y + 1 } },
    dots: across.size(),
    fine: if is_bold { none } else { across },
    is_bold,
  }
}

// Returns what a frame loses. `place` is its position among those that were kept. What's too flat
// and what's too narrow are found together, so that a hairline is one detail however it bends.
pub fn Rows.lost(self, place: Size, stripes: Stripes) -> List<Detail> {
  // `ids` has the patch of each run in the latest row. Patches that touch are joined at the end.
  var patches = List<Patch>(), sets = graph.UnionFind.new(), ids = List<Int?>()
  for y, row in @lines {
    above = replace(edit ids, List.filled(row.runs.size, none))
    for at, run in row.runs {
      patches.push(@patch_of(y, run, place, stripes) else continue)
      ids[at] = patches.size - 1
    }

    for at in 1..row.runs.size {
      if ink(row.runs[at - 1]) == ink(row.runs[at]) {
        connect(edit patches, edit sets, ids[at - 1], ids[at])
      }
    }

    if y == 0 { continue }
    for_each_contact(@lines[y - 1], row, (above_at, at) => {
      connect(edit patches, edit sets, above[above_at], ids[at])
    })
  }

  touching
    .merge(patches, sets, (a, b) => a.joined(b))
    .filter(patch => patch.is_worth_reporting(@limits.noticeable))
    .map(patch => Detail {
      cause: if patch.is_bold { :hidden } else { :too_fine },
      area: patch.area,
      dots: patch.dots,
    })
}

// Records that two runs of one ink touch. One that survives has no patch.
fn connect(edit patches: List<Patch>, edit sets: graph.UnionFind, first: Int?, second: Int?) {
  match (first, second) {
    (some(a), some(b)) => _ = sets.union(a, b)
    (some(lost), none) | (none, some(lost)) => patches[lost].is_attached = true
    (none, none) => {}
  }
}
