// Compares all that the command says and saves with the plain model in model.tests.
import server/scenarios { run_command, write_file }
import /src/main { with_machine }
import /src/model { Bounds, Setup }
import /src/sketches { Ink, to_rows }
import /src/svg/frame
import /src/svg/tags
import ./films { Blocks, Few, Film, Spare, at_50_dpi, crowded_film, drawn_card, file_of, grid_of }
import ./fixtures { saved }

test "from files to report, a card is what the model says" (film: Film, line: Few, spare: Spare)
    with scenarios {
  with_machine(() => check_card(film, line, 2 * line + spare))
}

test "a crowded card is what the model says" (seed: u32, line: Few, spare: Spare) with scenarios {
  // Two frames leave room for several widths of strip, and five need drops.
  film = crowded_film(seed, each(2, 5))
  with_machine(() => check_card(film, line, 2 * line + spare))
}

test "a card whose bars overlap is what the model says" (seed: u32, line: Few, spare: Spare)
    with scenarios {
  (film, overlap) = (crowded_film(seed, 2), each(1, 2))
  with_machine(() => check_card(film, line, 11 + spare, overlap))
}

// Runs the command on the frames' files, and compares all that it says and saves with the model.
fn check_card(film: [(Ink, Blocks)], line: Few, pitch: Int, overlap: Size = 0) {
  names = List.filled_by(film.size, frame => "f{frame}")
  grids = film.map(((background, blocks)) => grid_of(background, blocks))
  for at, (background, blocks) in film { write_file(names[at], file_of(background, blocks)) }
  lengths =
    "--card {at_50_dpi(20)}x{at_50_dpi(9)} --line {at_50_dpi(line)} --pitch {at_50_dpi(pitch)}"
  command = "{names.join(" ")} {lengths} --dpi 50 -o out"
  outcome = run_command(command)
  expect outcome.exit_code == 0

  var said = outcome.stdout
  (kept, dropped) = model.cut(grids, pitch / line)
  expect said.contains("Frames:  {kept.map(frame => names[frame]).join(", ")}\n")
  expect said.contains("Dropped: {dropped.map(frame => names[frame]).join(", then ")} (")
    == (dropped != [])

  strip =
    said.cut('(').1?.words().first()?.to_int() else panic("the report gives the strips' width")
  expect line <= strip <= pitch / kept.size

  // On these cards, every width from the line up is tried.
  widths = List.filled_by(pitch / kept.size - line + 1, at => pitch / kept.size - at)
  expect strip == widths.min_by(width => {
    List
      .filled_by(kept.size, place => {
        setup = Setup { strip: width, frames: kept.size, place, line, noticeable: 4 }
        model.lost_dots(grids[kept[place]], setup).sum(detail => detail.size)
      })
      .sum()
  })

  // The rest is checked on a card with the overlap, unless that has to be refused.
  if overlap > 0 {
    overlapped = run_command("{command} --overlap {at_50_dpi(overlap)}")
    expect overlapped.exit_code == if strip - 2 * overlap < line { 2 } else { 0 }
    if overlapped.exit_code == 2 { return }
    said = overlapped.stdout
  }

  picture = to_rows(frame.parse(saved("picture.svg"), drawn_card).render(drawn_card))
  for y, row in picture {
    for x, mark in row.bytes {
      expect mark
        == if x < 20 / strip * strip { grids[kept[x / strip % kept.size]][y][x] } else { '.' }
    }
  }

  sheet = saved("details.svg")
  panels = ringed(sheet)
  expect panels.size == kept.size
  for place, rings in panels {
    (grid, setup) =
      (grids[kept[place]], Setup { strip, frames: kept.size, place, line, noticeable: 4, overlap })
    expect model.vanished(grid, setup).all(shape => rings.has(shape))
    parts = model.hairlines(grid, setup) + model.narrow_or_flat(grid, setup)
    expect parts.all(part => rings.any(ring => ring.has(part)))
    expect Set.of(rings) == model.lost(grid, setup) and Set.of(rings).size == rings.size
    expect sheet.contains("Frame {kept[place] + 1}: {rings.size} lost")
    check_listed(said, names[kept[place]], rings)
  }

  total = panels.sum(rings => rings.size)
  expect said.contains(
    if total == 0 { "Details: none found" } else { "Details: {total} too narrow" }
  )
}

// Returns what's ringed in each panel of details.svg. On these cards, a ring stands off by 2 dots.
fn ringed(sheet: Str) -> List<List<Bounds>> {
  var panels = List<List<Bounds>>()
  for tag in tags.parse(sheet) {
    if tag.name == "text" { panels.push([]) }
    if tag.name != "rect" { continue }
    [x, y, width, height] = ["x", "y", "width", "height"].filter_map(
      name => tag.attributes.get(name)?.to_int()
    ) else panic("a ring has a corner and a size")
    panels[panels.size - 1].push(Bounds {
      left: x + 2,
      top: y + 2,
      right: x + width - 2,
      bottom: y + height - 2,
    })
  }

  panels
}

// Checks that the report lists what's ringed, under the name of the frame that loses it.
fn check_listed(said: Str, name: Str, rings: [Bounds]) {
  listed = said.lines().filter_map(line => line.strip_prefix("  {name}: "))
  expect listed.size == min(rings.size, 6)
  if rings.size > 5 { expect listed[5] == "and {rings.size - 5} more" }
  for at, ring in rings.first_items(5) {
    dots =
      listed[at].words().filter_map(word => word.to_float()).map(number => (number / 0.508).round())
    expect dots
      == [ring.right - ring.left, ring.bottom - ring.top, ring.left, ring.top].map(n => F64(n))
  }
}
