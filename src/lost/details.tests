test "an area is like a known one only if each of its sides is within a dot" {
  side = Span { start: 10, end: 20 }
  known = Known([
    Area { across: Span { ..side, end: 90 }, down: side },
    Area { across: side, down: side },
  ])
  offs = [each(-2..=2), each(-2..=2), each(-2..=2), each(-2..=2)]
  area = Area {
    across: Span { start: 10 + offs[0], end: 20 + offs[1] },
    down: Span { start: 10 + offs[2], end: 20 + offs[3] },
  }

  expect known.has_like(area) == offs.all(off => off.abs() <= 1)
}
