// Finds the parts of a frame that are too narrow to survive. A gap between shapes counts too.
import graph
import ./drawing { Area }
import ./raster { Line, Raster, Run }
import ./stripes { Span, Stripes }
import ./units { Dots }

pub table Cause | description: Str {
  hidden        | "hides behind a bar"
  too_fine      | "is finer than the printer's line"
}

// `dots` is how many are lost, all of them within `area`.
pub data Detail { cause: Cause, area: Area, dots: Int }

// `line` is the printer's finest. The top of every circle is narrow for a few rows, so the tip or
// neck of something that survives only counts if it's `noticeable` dots long.
pub data Limits { line: Dots, noticeable: Dots }

// Lost runs of one color that touch. They're in `lines`, and lie `along` them.
data Patch { lines: Span, along: Span, dots: Int, longest_run: Int, is_attached: Bool }

fn Patch.joined(self, other: Patch) -> Patch {
  Patch {
    lines: @lines.joined(other.lines),
    along: @along.joined(other.along),
    dots: @dots + other.dots,
    longest_run: max(@longest_run, other.longest_run),
    is_attached: @is_attached or other.is_attached,
  }
}

// Visits the positions of each two runs of one color that touch, if only at a corner.
fn for_each_contact(first: Line, second: Line, visit: fn(Int, Int)) {
  var passed = 0  // How many of the second line's runs end before this one starts.
  for first_at, run in first.runs {
    while passed < second.runs.size and second.runs[passed].end < run.start { passed += 1 }
    for second_at in passed..second.runs.size {
      other = second.runs[second_at]
      if other.start > run.end { break }
      if other.color == run.color { visit(first_at, second_at) }
    }
  }
}

fn lost_patches(lines: [Line], noticeable: Dots, survives: fn(Span) -> Bool) -> List<Patch> {
  // Each lost run starts as a patch of its own. `ids` finds that by the run's line and position.
  var patches = List<Patch>(), ids = Map<(Int, Int), Int>()
  var has_loss = List.filled(lines.size, false)
  for index, line in lines {
    for at, run in line.runs {
      along = Span { start: run.start, end: run.end }
      if is_margin(run, line) or survives(along) { continue }
      has_loss[index] = true
      ids[(index, at)] = patches.size
      patches.push(Patch {
        lines: Span { start: index, end: index + 1 },
        along,
        dots: along.size(),
        longest_run: along.size(),
        is_attached: false,
      })
    }
  }

  var sets = graph.UnionFind.new()
  for index in 1..lines.size {
    if not (has_loss[index - 1] or has_loss[index]) { continue }
    for_each_contact(lines[index - 1], lines[index], (above, below) => {
      match (ids.get((index - 1, above)), ids.get((index, below))) {
        (some(a), some(b)) => _ = sets.union(a, b)
        (some(lost), none) | (none, some(lost)) => patches[lost].is_attached = true
        (none, none) => {}
      }
    })
  }

  var merged = Map<Int, Patch>()
  for id, patch in patches {
    root = sets.find(id)
    merged[root] = merged.get(root)?.joined(patch) else patch
  }

  merged.values().filter(patch => not patch.is_attached or patch.lines.size() >= noticeable)
}

// Bare paper at the card's edge is no detail, however narrow it is.
fn is_margin(run: Run, line: Line) -> Bool {
  run.color == raster.paper and (run.start == 0 or run.end == line.size())
}

// Returns what's lost from side to side, because none of the frame's strips has a printable width
// of it. `place` is the frame's position among those that were kept.
pub fn too_narrow(rows: [Line], place: Size, stripes: Stripes, limits: Limits) -> List<Detail> {
  picture_width = rows[0].size() / stripes.strip * stripes.strip
  patches = lost_patches(rows, limits.noticeable, span => {
    stripes.catches(place, Span { ..span, end: min(span.end, picture_width) }, limits.line)
  })

  patches.map(patch => Detail {
    cause: if patch.longest_run < limits.line { :too_fine } else { :hidden },
    area: Area { across: patch.along, down: patch.lines },
    dots: patch.dots,
  })
}

// Returns what's too thin from top to bottom to print, whatever the stripes are.
pub fn too_flat(frame: Raster, limits: Limits) -> List<Detail> {
  patches = lost_patches(frame.columns, limits.noticeable, span => span.size() >= limits.line)
  patches.map(patch => Detail {
    cause: :too_fine,
    area: Area { across: patch.lines, down: patch.along },
    dots: patch.dots,
  })
}

// Returns whether a run's color goes on across all of `columns` in some row, with each of those
// dots in a run that's at least `line` tall.
fn is_bold_across(columns: [Line], run: Run, line: Dots) -> Bool {
  if run.end - run.start < line { return false }
  var rows: List<Span> = [Span { start: run.start, end: run.end }]
  for column in columns {
    for span in replace(edit rows, []) {
      for other in column.runs[column.runs.partition_point(above => above.end <= span.start)..] {
        if other.start >= span.end { break }
        if other.color != run.color or other.end - other.start < line { continue }
        rows.push(Span { start: max(span.start, other.start), end: min(span.end, other.end) })
      }
    }

    if rows.is_empty() { return false }
  }

  true
}

// Dots of one color that touch. `is_bold` says that the printer can make some piece of them, and
// `is_spared` that one of the frame's strips has such a piece, or that they're the card's margin.
data Blob { area: Area, dots: Int = 0, is_bold: Bool = false, is_spared: Bool = false }

fn Blob.joined(self, other: Blob) -> Blob {
  Blob {
    area: Area {
      across: @area.across.joined(other.area.across),
      down: @area.down.joined(other.area.down),
    },
    dots: @dots + other.dots,
    is_bold: @is_bold or other.is_bold,
    is_spared: @is_spared or other.is_spared,
  }
}

// Returns the shapes and gaps that are lost whole. The searches above miss some, such as a small
// cross of hairlines, since each search takes one arm for the tip of the other.
pub fn lost_whole(frame: Raster, place: Size, stripes: Stripes, line: Dots) -> List<Detail> {
  columns = frame.columns
  picture_width = columns.size / stripes.strip * stripes.strip

  // `ids` has the blob of each run in the latest column. Blobs that meet later are joined at the
  // end.
  var blobs = List<Blob>(), sets = graph.UnionFind.new(), ids = List<Int?>()
  for x, column in columns {
    left = replace(edit ids, List.filled(column.runs.size, none))
    if x > 0 {
      for_each_contact(columns[x - 1], column, (left_at, at) => {
        id = left[left_at] else panic("each earlier run has a blob")
        if ids[at] is some(known) { _ = sets.union(known, id) } else { ids[at] = id }
      })
    }

    across = Span { start: x, end: x + 1 }
    is_in_strip =
      x < picture_width and stripes.catches(place, Span { start: x, end: x + line }, line)
    for at, run in column.runs {
      area = Area { across, down: Span { start: run.start, end: run.end } }
      id = ids[at] else blobs.size
      if id == blobs.size { blobs.push(Blob { area }) }
      ids[at] = id

      edit blob = blobs[id]
      is_news = if is_in_strip { not blob.is_spared } else { not blob.is_bold }
      is_bold =
        is_news and x + line <= columns.size and is_bold_across(columns[x + 1..x + line], run, line)
      is_edge =
        is_margin(run, column) or (run.color == raster.paper and (x == 0 or x + 1 == columns.size))
      blob = blob.joined(Blob {
        area,
        dots: area.down.size(),
        is_bold,
        is_spared: is_edge or (is_bold and is_in_strip),
      })
    }
  }

  var merged = Map<Int, Blob>()
  for id, blob in blobs {
    root = sets.find(id)
    merged[root] = merged.get(root)?.joined(blob) else blob
  }

  merged.values().filter(blob => not blob.is_spared).map(blob => Detail {
    cause: if blob.is_bold { :hidden } else { :too_fine },
    area: blob.area,
    dots: blob.dots,
  })
}
