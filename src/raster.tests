import ./sketches { Ink, dots, from_rows, to_rows }

type Position = Int where 0 <= it < 12

test "painting runs is the same as painting dots" (strokes: List<(Position, Position, Ink)>) {
  var line = Line.blank(12), model = List.filled(12, paper)
  for (a, b, ink) in strokes {
    line.paint(Run { start: min(a, b), end: max(a, b) + 1, color: ink.color })
    for at in min(a, b)..=max(a, b) { model[at] = ink.color }
  }

  expect dots(line) == model
  model.dedup()
  expect line.runs.size == model.size
}

test "a difference counts how far each dot's color has moved" {
  picture = from_rows(["##.", ".r."])
  expect difference(picture, picture) == 0
  expect difference(picture, from_rows(["#r.", ".r."])) == 255
  expect difference(from_rows([".##", "..."]), picture) == (3 + 3 + 2) * 255
}

test "each frame is clipped to its strips, and a part of a strip is left off" {
  frames = [
    from_rows(["###########", "#.........."]),
    from_rows(["rrrrrrrrrrr", "...r....r.."]),
    from_rows(["...........", "###########"]),
  ]
  picture = interleave(frames, Stripes { strip: 2, frames: 3 }, Card { width: 11, height: 2 })
  expect to_rows(picture) == ["##rr..##rr", "#..r##..r."]
}

test "the rows have the same dots as the columns" (inks: [[Ink; 5]; 4]) {
  picture = from_rows(inks.map(row => row.map(ink => "{Char(ink.mark)}").join("")))
  expect picture.rows().map(dots) == inks.map(row => row.map(ink => ink.color))
}

test "searching an area for a color is the same as looking at its dots" (
  inks: [[Ink; 3]; 4],
  wanted: Ink,
) {
  picture = from_rows(inks.map(row => row.map(ink => "{Char(ink.mark)}").join("")))
  (left, top) = (each(0..=3), each(0..=4))
  (right, bottom) = (each(left..=3), each(top..=4))
  area = Area { across: Span { start: left, end: right }, down: Span { start: top, end: bottom } }
  inside = inks[top..bottom].flat_map(row => copy row[left..right])
  expect picture.has(wanted.color, area) == inside.has(wanted)
  expect picture.is_all(wanted.color, area) == inside.all(ink => ink == wanted)
}
