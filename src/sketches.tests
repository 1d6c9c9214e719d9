// Small pictures for tests, written with a character for each dot or built from plain shapes.
import vectors { vec2 }
import ./drawing { Canvas, Drawing, FillRule, Outline, Point, Shape }
import ./edges { Edge }
import ./raster { Color, Line, Raster }
import ./units { Card }

pub table Ink | mark: u8 | color: Color {
  white       | '.'      | 0xffffff
  black       | '#'      | 0
  red         | 'r'      | 0xff0000
}

pub fn from_rows(rows: [Text]) -> Raster {
  columns = List.filled_by(rows[0].size, x => {
    var column = Line.blank(0)
    for y, row in rows {
      ink = Ink.all.first_where(found => found.mark == row[x]) else panic("unknown mark")
      column.extend_to(y + 1, ink.color)
    }

    column
  })

  Raster { columns }
}

pub fn dots(line: Line) -> List<Color> {
  line.runs.flat_map(run => List.filled(run.end - run.start, run.color))
}

pub fn to_rows(picture: Raster) -> List<Text> {
  var rows: List<Text> = List.filled(picture.columns[0].size(), "")
  for column in picture.columns {
    for y, color in dots(column) {
      ink = Ink.all.first_where(found => found.color == color) else panic("unknown color")
      rows[y].push_char(Char(ink.mark))
    }
  }

  rows
}

pub fn polygon(corners: [Point]) -> Outline {
  List.filled_by(corners.size, at => Edge {
    from: corners[at],
    to: corners[(at + 1) % corners.size],
  })
}

pub fn rectangle(left: F64, top: F64, right: F64, bottom: F64) -> Outline {
  polygon([vec2(left, top), vec2(right, top), vec2(right, bottom), vec2(left, bottom)])
}

pub fn shape(outlines: List<Outline>, ink: Ink, rule: FillRule = :nonzero) -> Shape {
  Shape { outlines, color: ink.color, rule }
}

// Returns a drawing whose canvas is the whole card.
pub fn drawing_on(card: Card, shapes: List<Shape>) -> Drawing {
  Drawing { canvas: Canvas(vec2(0.0, 0.0), vec2(F64(card.width), F64(card.height)), card), shapes }
}
