// Finds the parts of a drawing that are under a dot wide and miss dots, whatever shapes make them.
// Anything that's over a dot long crosses the middle of a column or a row, so it looks along those.
import graph
import /src/drawing { Drawing }
import /src/raster { Area, Color, Raster }
import /src/stripes { Span }
import /src/units { Dots }
import ./touching

// The steps that each dot's height or width is divided into.
const steps = 100

// Rounded numbers leave seams between shapes, which are no loss. So a hairline
// has to be this many steps wide, and this many dots long, since a seam looks wider at the one or
// two dots where it's crossed at a glancing angle.
const narrowest = 10
const shortest = 3

// A dot that something thinner than a dot passes through.
data Mark { x: Int, y: Int, color: Color }

fn column_marks(drawn: Drawing) -> List<Mark> {
  var found = List<Mark>()
  for x, column in drawn.fine_columns(steps) {
    for run in column.runs {
      if narrowest <= run.end - run.start < steps and not column.is_margin(run) {
        found.push(Mark { x, y: (run.start + run.end) / 2 / steps, color: run.color })
      }
    }
  }

  found
}

fn Mark.is_rendered(self, picture: Raster) -> Bool { picture.color_at(@x, @y) == @color }

// Returns the marks of the same color that could be within `reach` dots.
fn Mark.around(self, reach: Int) -> List<Mark> {
  side = 2 * reach + 1
  List.filled_by(side * side, at => Mark {
    ..self,
    x: @x + at % side - reach,
    y: @y + at / side - reach,
  })
}

// Marks of one color that touch. `is_attached` says that they also touch something wider.
data Hairline { area: Area, misses_dots: Bool, is_attached: Bool }

fn Hairline.joined(self, other: Hairline) -> Hairline {
  Hairline {
    area: @area.joined(other.area),
    misses_dots: @misses_dots or other.misses_dots,
    is_attached: @is_attached or other.is_attached,
  }
}

fn Hairline.is_worth_reporting(self, noticeable: Dots) -> Bool {
  length = max(@area.across.size(), @area.down.size())
  @misses_dots and length >= shortest and (not @is_attached or length >= noticeable)
}

// Returns where `picture`, which is the drawing's rendering, lacks some or all of a hairline. Every
// sharp corner ends in one, so the tip of something wider has to be `noticeable` dots long.
pub fn find(drawn: Drawing, picture: Raster, noticeable: Dots) -> List<Area> {
  row_marks = column_marks(drawn.transposed()).map(mark => Mark { ..mark, x: mark.y, y: mark.x })
  var ids = Map<Mark, Int>()
  for mark in column_marks(drawn) + row_marks { _ = ids.get_or_insert(mark, ids.size) }

  var parts = List<Hairline>(), sets = graph.UnionFind.new()
  for mark, id in ids {
    (across, down) =
      (Span { start: mark.x, end: mark.x + 1 }, Span { start: mark.y, end: mark.y + 1 })
    for next in mark.around(1) { _ = sets.union(id, ids.get(next) else continue) }
    parts.push(Hairline {
      area: Area { across, down },
      misses_dots: not mark.is_rendered(picture),
      // A corner can miss the dot that's next to it, so this looks one further.
      is_attached: mark.around(2).any(next => next.is_rendered(picture) and not ids.has(next)),
    })
  }

  touching
    .merge(parts, sets, (a, b) => a.joined(b))
    .filter(hair => hair.is_worth_reporting(noticeable))
    .map(hair => hair.area)
}
