// A slow, plain account of a card, written from NOTES.md. It works a dot at a time on the marks of
// `sketches.Ink`, and calls none of the program's code.

// A picture, with a character for each dot.
pub type Grid = List<Text>

// Columns `left` up to `right`, and rows `top` up to `bottom`.
pub data Bounds { left: Int, top: Int, right: Int, bottom: Int }

pub fn Bounds.has(self, other: Bounds) -> Bool {
  @left <= other.left and other.right <= @right and @top <= other.top and other.bottom <= @bottom
}

// All in dots. `place` is the frame's position among the `frames` that were kept.
pub data Setup { strip: Int, frames: Int, place: Int, line: Int, noticeable: Int, overlap: Int = 0 }

pub type Dot = (Int, Int)

fn mark(grid: Grid, x: Int, y: Int) -> u8? { grid.get(y)?.get(x) }

fn all_dots(grid: Grid) -> List<Dot> {
  List.filled_by(grid.size * grid[0].size, at => (at % grid[0].size, at / grid[0].size))
}

table light(mark: u8) -> [Int; 3] {
  '.'  => [255, 255, 255]
  'r'  => [255, 0, 0]
  else => [0, 0, 0]
}

fn unlikeness(a: Grid, b: Grid) -> Int {
  all_dots(a).sum(((x, y)) => [0, 1, 2].sum(at => (light(a[y][x])[at] - light(b[y][x])[at]).abs()))
}

// Returns the frames that are kept, and the others in the order that they go. `apart` says how
// unlike two of the `given` frames are.
pub fn thin(given: Int, room: Int, apart: fn(Int, Int) -> Int) -> (List<Int>, List<Int>) {
  var kept = List.filled_by(given, frame => frame), dropped = List<Int>()
  while kept.size > room {
    ring = kept.last_items(1) + kept + kept.first_items(1)
    scores = List.filled_by(kept.size, at => {
      apart(ring[at], ring[at + 1]) + apart(ring[at + 1], ring[at + 2])
    })

    ranks = List.filled_by(kept.size, at => {
      var steps = 0
      for goal in ring[at + 1..at + 3] {
        steps += 1
        while (ring[at] + steps) % given != goal { steps += 1 }
      }

      (100 * scores[at] > 101 * scores.sorted()[0], steps, -at)
    })

    dropped.push(kept.remove(-ranks.sorted()[0].2))
  }

  (kept, dropped)
}

pub fn cut(grids: [Grid], room: Int) -> (List<Int>, List<Int>) {
  thin(grids.size, room, (a, b) => unlikeness(grids[a], grids[b]))
}

// Returns the dots that touch one, if only at a corner, and have its color.
fn neighbors(grid: Grid, dot: Dot) -> List<Dot> {
  around = List.filled_by(9, at => (dot.0 + at % 3 - 1, dot.1 + at / 3 - 1))
  around.filter(((x, y)) => mark(grid, x, y) == mark(grid, dot.0, dot.1))
}

// Sorts some of the dots into groups of one color that touch.
fn groups(grid: Grid, dots: [Dot]) -> List<List<Dot>> {
  var left = Set.of(dots), found = List<List<Dot>>()
  for first in dots {
    if not left.swap_remove(first) { continue }
    var group: List<Dot> = [first], at = 0
    while at < group.size {
      for next in neighbors(grid, group[at]) {
        if left.swap_remove(next) { group.push(next) }
      }

      at += 1
    }

    found.push(group)
  }

  found
}

fn bounds(group: [Dot]) -> Bounds {
  (xs, ys) = (group.map(dot => dot.0).sorted(), group.map(dot => dot.1).sorted())
  Bounds { left: xs[0], top: ys[0], right: xs[xs.size - 1] + 1, bottom: ys[ys.size - 1] + 1 }
}

// Returns the unbroken stretch of a dot's color, in the direction of `step` and against it.
fn stretch(grid: Grid, dot: Dot, step: Dot) -> List<Dot> {
  var found: List<Dot> = [dot]
  for sign in [1, -1] {
    var x = dot.0 + sign * step.0, y = dot.1 + sign * step.1
    while mark(grid, x, y) == mark(grid, dot.0, dot.1) {
      found.push((x, y))
      x += sign * step.0
      y += sign * step.1
    }
  }

  found
}

fn is_margin(grid: Grid, dots: [Dot], step: Dot) -> Bool {
  dots.any(((x, y)) => {
    grid[y][x] == '.'
      and (mark(grid, x - step.0, y - step.1) is none or mark(grid, x + step.0, y + step.1) is none)
  })
}

// Returns whether one of the frame's strips has a line's width of these dots, all of one row, where
// no bar overlaps it.
fn is_held(grid: Grid, dots: [Dot], setup: Setup) -> Bool {
  strips = List.filled_by(grid[0].size / setup.strip, strip => strip)
  clear = dots.filter(dot => setup.overlap <= dot.0 % setup.strip < setup.strip - setup.overlap)
  strips.any(strip => {
    strip % setup.frames == setup.place
      and clear.count(dot => dot.0 / setup.strip == strip) >= setup.line
  })
}

// Returns the parts that are lost in one direction, except for short tips and necks.
fn lost_parts(grid: Grid, step: Dot, setup: Setup, survives: fn([Dot]) -> Bool) -> List<Bounds> {
  lost = all_dots(grid).filter(dot => {
    run = stretch(grid, dot, step)
    not is_margin(grid, run, step) and not survives(run)
  })

  groups(grid, lost).filter_map(group => {
    box = bounds(group)
    length = if step.0 == 1 { box.bottom - box.top } else { box.right - box.left }
    is_tip = group.any(dot => neighbors(grid, dot).any(next => not group.has(next)))
    if is_tip and length < setup.noticeable { none } else { box }
  })
}

// Returns what's lost just from side to side, and what's lost just from top to bottom.
pub fn narrow_or_flat(grid: Grid, setup: Setup) -> List<Bounds> {
  narrow = lost_parts(grid, (1, 0), setup, run => is_held(grid, run, setup))
  narrow + lost_parts(grid, (0, 1), setup, run => run.size >= setup.line)
}

// Returns the shapes and gaps of which the card shows nothing that the printer can make.
pub fn vanished(grid: Grid, setup: Setup) -> List<Bounds> {
  groups(grid, all_dots(grid))
    .filter(shape => {
      tall = Set.of(shape.filter(dot => stretch(grid, dot, (0, 1)).size >= setup.line))
      shows = tall.any(((x, y)) => {
        piece = List.filled_by(setup.line, at => (x + at, y))
        piece.all(dot => tall.has(dot)) and is_held(grid, piece, setup)
      })

      not shows and not is_margin(grid, shape, (1, 0)) and not is_margin(grid, shape, (0, 1))
    })
    .map(shape => bounds(shape))
}

// Returns the pieces of a row, a line wide and all of them a line tall, that a dot is part of.
fn printable_pieces(grid: Grid, dot: Dot, line: Int) -> List<List<Dot>> {
  pieces = List.filled_by(line, back => List.filled_by(line, at => (dot.0 - back + at, dot.1)))
  pieces.filter(piece => piece.all(((x, y)) => {
    mark(grid, x, y) == mark(grid, dot.0, dot.1) and stretch(grid, (x, y), (0, 1)).size >= line
  }))
}

// Returns the ink that's too fine to print and too long to overlook, whichever way it runs.
pub fn hairlines(grid: Grid, setup: Setup) -> List<Bounds> {
  fine = all_dots(grid).filter(dot => {
    mark(grid, dot.0, dot.1) != '.' and printable_pieces(grid, dot, setup.line).is_empty()
  })

  groups(grid, fine)
    .map(group => bounds(group))
    .filter(box => max(box.right - box.left, box.bottom - box.top) >= setup.noticeable)
}

// Returns the stretch of a dot's row that's of its color and tall enough to print.
fn tall_stretch(grid: Grid, dot: Dot, line: Int) -> List<Dot> {
  tall = stretch(grid, dot, (1, 0)).filter(other => {
    column = stretch(grid, other, (0, 1))
    column.size >= line or is_margin(grid, column, (0, 1))
  })

  groups(grid, tall).first_where(group => group.has(dot)) else []
}

// Returns the dots of each detail that's lost, leaving out short tips and necks.
pub fn lost_dots(grid: Grid, setup: Setup) -> List<List<Dot>> {
  var lost = List<Dot>(), fine = Set<Dot>()
  for dot in all_dots(grid) {
    run = tall_stretch(grid, dot, setup.line)
    if not is_margin(grid, run, (1, 0)) and not is_held(grid, run, setup) { lost.push(dot) }
    if run.size < setup.line { _ = fine.add(dot) }
  }

  groups(grid, lost).filter(group => {
    (box, hair) = (bounds(group), group.filter(dot => fine.has(dot)))
    box.bottom - box.top >= setup.noticeable
      or hair.any(a => hair.any(b => b.0 + 1 - a.0 >= setup.noticeable))
      or group.all(dot => neighbors(grid, dot).all(next => group.has(next)))
  })
}

// Returns all that should be reported of a frame.
pub fn lost(grid: Grid, setup: Setup) -> Set<Bounds> {
  Set.of(lost_dots(grid, setup).map(detail => bounds(detail)))
}
