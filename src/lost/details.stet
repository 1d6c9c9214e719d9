// Finds the details that a frame loses. It takes four searches, each for one kind of loss:
// - rows.stet: dots that are finer than the printer's line, or that hide behind a bar.
// - fine_outlines.stet: a whole outline that covers no dot, such as a speck or a pinhole.
// - slivers.stet: an outline that covers dots, but that others hide until what's left covers none.
// - hairlines.stet: a long part that's under a dot wide, even if the rest of its outline shows.
//
// Only the first depends on the strips, so it's run for each width of strip that's tried. The rest
// look between the dots, by comparing the drawing with its rendering, and are run once.
import /src/drawing { Drawing }
import /src/raster { Area, Raster }
import /src/stripes { Span }
import /src/units { Dots }
import ./fine_outlines
import ./hairlines
import ./slivers

// To the card maker, what falls between the dots is just another thing that's too fine.
pub table Cause | description: Str {
  hidden        | "hides behind a bar"
  too_fine      | "is finer than the printer's line"
  between_dots  | "is finer than the printer's line"
}

// `dots` is how many are lost, all of them within `area`.
pub data Detail { cause: Cause, area: Area, dots: Int }
  where (cause is :between_dots) == (dots == 0)

// `line` is the printer's finest. The top of every circle is narrow for a few rows, so the tip or
// neck of something that survives only counts if it's `noticeable` dots long.
pub data Limits { line: Dots, noticeable: Dots }

// The searches round in different ways, so two can put a detail's side this many dots apart.
const leeway = 1

fn is_nearly_same(a: Span, b: Span) -> Bool {
  (a.start - b.start).abs() <= leeway and (a.end - b.end).abs() <= leeway
}

// The areas that were already found. There may be 100,000, so they're kept by top left corner.
data Known { by_corner: Map<(Int, Int), List<Area>> }

fn Known.new(areas: [Area]) -> Known {
  Known { by_corner: areas.group_by(area => (area.across.start, area.down.start)) }
}

// Returns whether one of them is nearly the same as `area`.
fn Known.has_like(self, area: Area) -> Bool {
  Area { across, down } = area
  for left in across.start - leeway..=across.start + leeway {
    for top in down.start - leeway..=down.start + leeway {
      others = @by_corner.get((left, top)) else continue
      for other in others {
        if is_nearly_same(other.across, across) and is_nearly_same(other.down, down) { return true }
      }
    }
  }

  false
}

// Returns all that a frame loses, largest first. `picture` is the drawing's rendering, and
// `in_dots` is what its rows lose to the strips. A speck that's found in two ways is listed once.
pub fn find(drawn: Drawing, picture: Raster, in_dots: [Detail], limits: Limits) -> List<Detail> {
  missed = fine_outlines.find(drawn, picture) + slivers.find(drawn, picture)
  known = Known(missed + in_dots.map(detail => detail.area))
  hairs = hairlines.find(drawn, picture, limits.noticeable).filter(hair => not known.has_like(hair))
  unseen = (missed + hairs).map(area => Detail { cause: :between_dots, area, dots: 0 })
  var found = in_dots + unseen, listed = Set<Area>()
  found.sort_by(detail => (-detail.dots, detail.area.down.start, detail.area.across.start))
  found.retain(detail => listed.add(detail.area))
  found
}
