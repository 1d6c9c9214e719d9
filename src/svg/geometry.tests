import /src/drawing { Outline }
import /src/sketches { polygon }

fn outlines(path: Str) -> List<Outline> {
  var pen = Pen(Transform {})
  draw_path(edit pen, path)
  pen.finish()
}

test "numbers may be packed together" {
  expect parse_numbers(" 1.5.5-2,1e2 ") == [1.5, 0.5, -2.0, 100.0]
}

test "a closed outline returns to its start" {
  expect outlines("M1 1H5V4zl2 0 0 2") == [
    polygon([vec2(1.0, 1.0), vec2(5.0, 1.0), vec2(5.0, 4.0)]),
    polygon([vec2(1.0, 1.0), vec2(3.0, 1.0), vec2(3.0, 3.0)]),
  ]
}

test "short forms draw the same as long ones" {
  expect outlines("m1 1 4 0v3h-2") == outlines("M1 1 L5 1 L5 4 L3 4")
  expect outlines("M1 1c0 9 9 9 9 0s9-9 9 0") == outlines("M1 1C1 10 10 10 10 1 10-8 19-8 19 1")
  expect outlines("M1 1q6 9 12 0t12 0") == outlines("M1 1Q7 10 13 1Q19-8 25 1")
  expect outlines("M0 0Q3 9 6 0S9 9 12 0") == outlines("M0 0Q3 9 6 0C6 0 9 9 12 0")
  expect outlines("M1 1a5 5 0 015 5") == outlines("M1 1 A5,5 0 0,1 6,6")
}

test "a quadratic curve follows its parabola" {
  points = outlines("M-10 100Q0-100 10 100")[0]
    .flat_map(edge => edge.segments())
    .map(segment => segment.to)
  expect points.size > 20 and points.all(point => (point.y - point.x * point.x).abs() < 1.0e-9)
}

test "broken path data is refused" {
  expect outlines("M1") fails Refused { message: "expected a number at the end" }
  expect outlines(each("1 2", "M0 0z1", "M0 0X1", "M0 0A1 1 0 2 0 1 1", "M1e999 0")) fails Refused {
    ..,
  }
}

test "transforms apply from right to left" {
  (text, x, y) = each(
    ("", 1.0, 2.0),
    ("translate(10) scale(2, 3)", 12.0, 6.0),
    ("scale(2) translate(10 20)", 22.0, 44.0),
    ("rotate(90 1 1)", 0.0, 1.0),
    ("skewX(45)", 3.0, 2.0),
    ("skewY (45)", 1.0, 3.0),
    ("matrix(1 2 3 4 5 6)", 12.0, 16.0),
  )
  expect (parse_transform(text).apply(vec2(1.0, 2.0)) - vec2(x, y)).length() < 1.0e-9
}

test "a broken transform is refused" {
  expect parse_transform(each("spin(1)", "scale()", "scale(1", "scale")) fails Refused { .. }
}
