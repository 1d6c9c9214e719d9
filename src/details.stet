// Finds the parts of a frame that are too narrow to survive. A gap between shapes counts too.
import graph
import ./drawing { Area }
import ./raster { Line, Raster, Run }
import ./stripes { Span, Stripes }
import ./units { Dots }

pub table Cause | description: Str {
  hidden        | "hides behind a bar"
  too_fine      | "is finer than the printer's line"
}

// `dots` is how many are lost, all of them within `area`.
pub data Detail { cause: Cause, area: Area, dots: Int }

// `line` is the printer's finest. The top of every circle is narrow for a few rows, so the tip or
// neck of something that survives only counts if it's `noticeable` dots long.
pub data Limits { line: Dots, noticeable: Dots }

// Lost runs of one color that touch. They're in `lines`, and lie `along` them.
data Patch { lines: Span, along: Span, dots: Int, longest_run: Int, is_attached: Bool }

fn Patch.joined(self, other: Patch) -> Patch {
  Patch {
    lines: @lines.joined(other.lines),
    along: @along.joined(other.along),
    dots: @dots + other.dots,
    longest_run: max(@longest_run, other.longest_run),
    is_attached: @is_attached or other.is_attached,
  }
}

// Visits the positions of each two runs of one color that touch, if only at a corner.
fn for_each_contact(first: Line, second: Line, visit: fn(Int, Int)) {
  for first_at, run in first.runs {
    for second_at in second.runs.partition_point(other => other.end < run.start)..second.runs.size {
      other = second.runs[second_at]
      if other.start > run.end { break }
      if other.color == run.color { visit(first_at, second_at) }
    }
  }
}

fn lost_patches(lines: [Line], noticeable: Dots, survives: fn(Span) -> Bool) -> List<Patch> {
  // Each lost run starts as a patch of its own. `ids` finds that by the run's line and position.
  var patches = List<Patch>(), ids = Map<(Int, Int), Int>()
  var has_loss = List.filled(lines.size, false)
  for index, line in lines {
    for at, run in line.runs {
      along = Span { start: run.start, end: run.end }
      if is_margin(run, line) or survives(along) { continue }
      has_loss[index] = true
      ids[(index, at)] = patches.size
      patches.push(Patch {
        lines: Span { start: index, end: index + 1 },
        along,
        dots: along.size(),
        longest_run: along.size(),
        is_attached: false,
      })
    }
  }

  var sets = graph.UnionFind.new()
  for index in 1..lines.size {
    if not (has_loss[index - 1] or has_loss[index]) { continue }
    for_each_contact(lines[index - 1], lines[index], (above, below) => {
      match (ids.get((index - 1, above)), ids.get((index, below))) {
        (some(a), some(b)) => _ = sets.union(a, b)
        (some(lost), none) | (none, some(lost)) => patches[lost].is_attached = true
        (none, none) => {}
      }
    })
  }

  var merged = Map<Int, Patch>()
  for id, patch in patches {
    root = sets.find(id)
    merged[root] = merged.get(root)?.joined(patch) else patch
  }

  merged.values().filter(patch => not patch.is_attached or patch.lines.size() >= noticeable)
}

// Bare paper at the card's edge is no detail, however narrow it is.
fn is_margin(run: Run, line: Line) -> Bool {
  run.color == raster.paper and (run.start == 0 or run.end == line.size())
}

// Returns what's lost from side to side, because none of the frame's strips has a printable width
// of it. `place` is the frame's position among those that were kept.
pub fn too_narrow(rows: [Line], place: Size, stripes: Stripes, limits: Limits) -> List<Detail> {
  picture_width = rows[0].size() / stripes.strip * stripes.strip
  patches = lost_patches(rows, limits.noticeable, span => {
    stripes.catches(place, Span { ..span, end: min(span.end, picture_width) }, limits.line)
  })

  patches.map(patch => Detail {
    cause: if patch.longest_run < limits.line { :too_fine } else { :hidden },
    area: Area { across: patch.along, down: patch.lines },
    dots: patch.dots,
  })
}

// Returns what's too thin from top to bottom to print, whatever the stripes are.
pub fn too_flat(frame: Raster, limits: Limits) -> List<Detail> {
  patches = lost_patches(frame.columns, limits.noticeable, span => span.size() >= limits.line)
  patches.map(patch => Detail {
    cause: :too_fine,
    area: Area { across: patch.lines, down: patch.along },
    dots: patch.dots,
  })
}
