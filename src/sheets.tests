import vectors { vec2 }
import ./design { Request }
import ./drawing { Drawing, Page, Shape }
import ./sketches { Ink, to_rows }
import ./svg/frame
import ./svg/geometry
import ./svg/tags
import ./units { Card, CardSize, Length }

const card = Card { width: 41, height: 6 }

type Place = Int where 0 <= it <= 41
type Triangle = (Place, Place, Place, Ink)
type Triangles = List<Triangle> where 2 <= it.size <= 8
type LineMicrons = Int where 1 <= it <= 600

// At 254 dpi, a dot is a tenth of a millimeter.
fn design_of(drawings: [Drawing], line: LineMicrons) -> Design {
  request = Request {
    size: CardSize { width: Length { microns: 4100 }, height: Length { microns: 600 } },
    line: Length { microns: line },
    dpi: 254,
    pitch: Length { microns: 1200 },
    slide: Length { microns: 2000 },
  }

  Design(request, drawings)
}

fn drawing_of(triangle: Triangle) -> Drawing {
  (a, b, c, ink) = triangle
  shape = Shape {
    outlines: [[vec2(F64(a), 0.0), vec2(F64(b), 6.0), vec2(F64(c), 6.0)]],
    color: ink.color,
    rule: :nonzero,
  }

  Drawing { page: Page(vec2(0.0, 0.0), vec2(41.0, 6.0), card), shapes: [shape] }
}

// Reads a sheet back from its SVG, dot for dot.
fn printed(sheet: Str) -> List<Text> {
  view = tags.parse(sheet)[0].attributes.get("viewBox") else panic("a sheet has a viewBox")
  width = geometry.parse_numbers(view)[2].to_int() else panic("a sheet has a width")
  size = Card { ..card, width }
  to_rows(frame.parse(sheet, size).render(size))
}

test "the printed overlay shows each frame of the printed picture in turn" (
  triangles: Triangles,
  line: LineMicrons,
) {
  drawings = triangles.map(drawing_of)
  made = design_of(drawings, line)
  (under, over) = (printed(picture(made)), printed(overlay(made)))
  slit = over[0].find('#') else panic("an overlay has bars")
  expect slit * 100 >= line

  kept = made.reel.kept
  start = spare_bars(made) * slit * kept.size
  for step in 0..=20 / slit {
    wanted = to_rows(drawings[kept[step % kept.size]].render(card))
    for y in 0..card.height {
      for x in 0..card.width {
        is_clear = over[y][start + x - step * slit] == '.'
        expect is_clear == (x / slit % kept.size == step % kept.size)
        is_whole_strip = (x / slit + 1) * slit <= card.width
        if is_clear {
          expect under[y][x] == if is_whole_strip { wanted[y][x] } else { '.' }
        }
      }
    }
  }
}

test "the preview slides the same bars over the same picture, from the first frame" {
  made = design_of([drawing_of((0, 9, 30, :red)), drawing_of((5, 20, 41, :black))], 600)
  shown = preview(made)
  expect shown.contains("{ink_paths(made.picture)}\n<g transform=\"translate(-24)\">")
  expect shown.contains("values=\"-24;-6;-24\" dur=\"0.75s\"/>\n{bars(made)}\n</g>")
}
