// These tests run the real main on a simulated machine. At 254 dpi, a dot is a tenth of a
// millimeter.
import random
import server/scenarios { CommandResult, read_file, run_command, write_file }
import ./model { Bounds, Grid, Setup }
import ./sketches { Ink, to_rows }
import ./svg/tags

const small_card = "--card 1.3x1 --dpi 254 --line 0.2 -o out"

fn drawing_of(body: Str) -> Text { "<svg viewBox='0 0 13 10'>{body}</svg>" }

// The frames a, b, c and d are a blind that's drawn down by 1, 4, 5 and 9 dots.
fn with_tool(scene: fn()) {
  scenarios.run(main, autostart: false, () => {
    write_file("a", drawing_of("<rect width='13' height='1'/>"))
    write_file("b", drawing_of("<rect width='13' height='4'/>"))
    write_file("c", drawing_of("<rect width='13' height='5'/>"))
    write_file("d", drawing_of("<rect width='13' height='9'/>"))
    scene()
  })
}

fn saved(name: Str) -> Text { read_file("out/{name}") else panic("the file wasn't saved") }

test "the picture and the overlay are saved at their true size" with scenarios {
  with_tool(() => {
    expect run_command("a b d {small_card} --pitch 0.6 --slide 0.6").stdout.starts_with("""
      Strips:  0.2 mm (2 dots at 254 dpi)
      Overlay: 0.2 mm slits and 0.4 mm bars, which play every frame in 0.6 mm
      Frames:  a, b, d
      """)
    expect saved("picture.svg") == """
      <svg xmlns="http://www.w3.org/2000/svg" width="1.3mm" height="1mm"
        viewBox="0 0 13 10" preserveAspectRatio="none" shape-rendering="crispEdges">
      <path fill="#000000" d="M0 0h2v1h-2zM2 0h2v4h-2zM4 0h2v9h-2zM6 0h2v1h-2zM8 0h2v4h-2zM10 0h2v9h-2z"/>
      </svg>

      """
    expect saved("overlay.svg") == """
      <svg xmlns="http://www.w3.org/2000/svg" width="2.4mm" height="1mm"
        viewBox="0 0 24 10" preserveAspectRatio="none" shape-rendering="crispEdges">
      <path fill="#000000" d="M2 0h4v10h-4zM8 0h4v10h-4zM14 0h4v10h-4zM20 0h4v10h-4z"/>
      </svg>

      """
  })
}

test "a frame is dropped if the pitch or the slide has no room for it" with scenarios {
  limit = each("--pitch 0.7", "--pitch 1 --slide 0.7")
  with_tool(() => {
    expect run_command("a b c d {small_card} {limit}").stdout.contains("a, c, d\nDropped: b (")
    thinned = saved("picture.svg")
    expect not run_command("a c d {small_card} {limit}").stdout.contains("Dropped")
    expect saved("picture.svg") == thinned
  })
}

test "the strips are the widest that lose the least" with scenarios {
  // With strips of 6, 5, 4 or 3 dots, columns 6 and 7 belong to the first frame only at 3.
  (post, strip) = each(("x='2'", "6 dots"), ("x='6'", "3 dots"))
  with_tool(() => {
    write_file("post", drawing_of("<rect {post} width='2' height='10'/>"))
    said = run_command("post b {small_card} --pitch 1.2").stdout
    expect said.contains(strip) and said.ends_with("Details: none found too narrow to survive\n")
  })
}

test "the strips are narrowed to save a shape whose hairline alone would show" with scenarios {
  with_tool(() => {
    write_file("flag", drawing_of("<path d='M6 2h2v3H6zM1 3h6v1H1z'/>"))
    said = run_command("flag b {small_card} --pitch 1.2").stdout
    expect said.contains("3 dots") and said.ends_with("Details: none found too narrow to survive\n")
  })
}

test "a card has 80 slits if the printer allows, and drops frames to keep 40" with scenarios {
  (line, overlay) = each(
    ("0.1", "0.2 mm slits and 0.4 mm bars"),
    ("0.4", "0.4 mm slits and 0.8 mm bars"),
    ("0.5", "0.5 mm slits and 0.5 mm bars"),
  )
  with_tool(() => {
    expect run_command("a b d --card 48x9 --dpi 254 --line {line} -o out").stdout.contains(overlay)
  })
}

test "the help gives the default pitch that a card gets" with scenarios {
  with_tool(() => {
    help = run_command("--help").stdout.words().list().join(" ")
    expect help.contains("card width / 80, or up to width / 40 if that saves frames")

    // An eightieth of 48 mm is 0.6 mm, and a fortieth is 1.2 mm.
    card = "--card 48x9 --dpi 254 -o out"
    expect run_command("a b {card} --line 0.1").stdout.contains("every frame in 0.6 mm")
    expect run_command("a b c d {card} --line 0.3").stdout
      .contains("in 1.2 mm\nFrames:  a, b, c, d")
    expect run_command("a b c d {card.replace("48", "47.9")} --line 0.3").stdout.contains("Dropped")
  })
}

test "each lost detail is reported once, under its own frame's name" with scenarios {
  with_tool(() => {
    write_file("fussy", drawing_of("<path d='M4 2h2v6h-2zM10 4h1v1h-1zM8.1 1h.2v8h-.2z'/>"))
    outcome = run_command("b c fussy {small_card} --pitch 0.4")
    expect outcome.exit_code == 0
    expect outcome.stdout.lines()[5..] == [
      "  fussy: 0.2 x 0.6 mm at 0.4 across, 0.2 down hides behind a bar",
      "  fussy: 0.1 x 0.1 mm at 1 across, 0.4 down is finer than the printer's line",
      "  fussy: 0.1 x 0.9 mm at 0.8 across, 0 down is finer than the printer's line",
    ]

    sheet = saved("details.svg")
    expect sheet.contains("Frame 3: 3 lost") and sheet.count("<rect") == 3
    expect sheet.contains(`<rect x="2" y="0" rx="2"`) and sheet.contains(`width="6" height="10"`)
  })
}

test "a small cross of hairlines is reported" with scenarios {
  with_tool(() => {
    write_file("cross", drawing_of("<path d='M2 4h7v1H2zM5 1h1v7H5z'/>"))
    expect run_command("cross d {small_card} --pitch 0.4").stdout
      .ends_with("  cross: 0.7 x 0.7 mm at 0.2 across, 0.1 down is finer than the printer's line\n")
  })
}

test "a long hairline on a bold shape is reported, though no straight part of it is long"
    with scenarios {
  steps = List.filled_by(5, at => "M{10 + 8 * at} {9 + 8 * at}h9v9h-1v-8h-8z").join("")
  with_tool(() => {
    write_file("tail", "<svg viewBox='0 0 60 60'><path d='M0 0h10v10H0z{steps}'/></svg>")
    expect run_command("tail d --card 6x6 --dpi 254 --line 0.2 --pitch 0.4 -o out").stdout
      .ends_with("  tail: 4.1 x 4.1 mm at 1 across, 0.9 down is finer than the printer's line\n")
  })
}

test "a hairline that a later shape leaves is reported" with scenarios {
  with_tool(() => {
    write_file(
      "border",
      drawing_of("<path d='M1.8 1.8h8.4v6.4H1.8z'/><path d='M2 2h8v6H2z' fill='white'/>"),
    )
    expect run_command("border d {small_card} --pitch 0.4").stdout
      .ends_with("  border: 1 x 0.8 mm at 0.1 across, 0.1 down is finer than the printer's line\n")
  })
}

test "a long hairline between the dots is reported, though the rest of its outline shows"
    with scenarios {
  body = each(
    "<path d='M0 0h10v5h40v.3H10V10H0z'/>",
    "<path d='M10 5h40v5H10z'/><path d='M0 5.3h60V8H0z' fill='white'/>",
  )
  with_tool(() => {
    write_file("hair", "<svg viewBox='0 0 60 10'>{body}</svg>")
    expect run_command("hair d --card 6x1 --dpi 254 --line 0.2 --pitch 0.4 -o out").stdout
      .ends_with("  hair: 4 x 0.1 mm at 1 across, 0.5 down is finer than the printer's line\n")
  })
}

test "a long list of details is cut short, but all are ringed" with scenarios {
  specks = List.filled_by(7, at => "M{4 * at + 2} 2h2v2h-2z").join("")
  with_tool(() => {
    write_file("specks", "<svg viewBox='0 0 40 10'><path d='{specks}'/></svg>")
    said = run_command("specks d --card 4x1 --dpi 254 --line 0.2 --pitch 0.4 -o out").stdout
    expect said.ends_with("  specks: and 2 more\n")
    expect saved("details.svg").count("<rect") == 7
  })
}

test "a mistake is explained, and nothing is saved" with scenarios {
  (arguments, message) = each(
    ("a {small_card} --pitch 1", "needs from 2"),
    ("a x {small_card} --pitch 1", "stripes: x: no such file or folder"),
    ("a words {small_card} --pitch 1", "stripes: words:1:26: <text> isn't supported"),
    ("a b {small_card} --pitch 0.3", "two strips of --line don't fit"),
    ("a b {small_card}", "two strips of --line don't fit"),
    ("a b --card 9x0.01 --line 1 -o out", "smaller than one of the printer's dots"),
    ("a b --card 9 --line 1 -o out", "such as 105x148"),
  )
  with_tool(() => {
    write_file("words", drawing_of("<text>Hello</text>"))
    outcome = run_command(arguments)
    expect outcome.exit_code == 2
    expect outcome.stderr.contains(message)
    expect read_file("out/picture.svg") is none
  })
}

test "whichever sheet would replace a frame, none is saved" with scenarios {
  names = ["picture.svg", "overlay.svg", "preview.svg", "details.svg"]
  name = names[each(0..4)]
  frames = each("out/{name} a", "a b out/../out/{name}")
  with_tool(() => {
    write_file("out/{name}", drawing_of(""))
    expect run_command("{frames} {small_card} --pitch 0.4").exit_code == 2
    for sheet in names {
      expect read_file("out/{sheet}") == if sheet == name { drawing_of("") } else { none }
    }
  })
}

test "a frame is never written over" with scenarios {
  with_tool(() => {
    write_file("out/overlay.svg", drawing_of(""))
    expect run_command("a ./out/overlay.svg {small_card} --pitch 1") == CommandResult {
      exit_code: 2,
      stderr: "stripes: overlay.svg would replace the frame ./out/overlay.svg\n",
    }

    expect saved("overlay.svg") == drawing_of("")
  })
}

test "a disk that fills up leaves the old sheets" with scenarios {
  with_tool(() => {
    expect run_command("a b {small_card} --pitch 0.4").exit_code == 0
    before = saved("picture.svg")
    scenarios.main_host().edit_disk(disk => disk.free_bytes = before.size + 50)
    expect run_command("a b c {small_card} --pitch 0.6").exit_code == 3
    expect saved("picture.svg") == before
  })
}

// These frames are a block that moves to the right.
fn with_blocks(scene: fn()) {
  with_tool(() => {
    for (name, x) in [("a.svg", 10), ("b.svg", 30), ("c.svg", 60)] {
      block = "<rect x='{x}' y='20' width='30' height='40'/>"
      write_file(name, "<svg viewBox='0 0 100 100'>{block}</svg>")
    }

    scene()
  })
}

const blocks_a6 = "a.svg b.svg c.svg --card 105x148 --line 0.25 -o out"
const blocks_small = "a.svg b.svg c.svg --card 60x40 --line 0.5 --dpi 254 --pitch 1.5 -o out"

test "with --page, the same report ends with the page, what to print and what to measure"
    with scenarios {
  (card, paging, page, counts, widths) = each(
    ("{blocks_a6}", "A4", "210 x 297", [1, 1, 1, 1], ["104.99", "115.57"]),
    ("{blocks_a6}", "A4 --copies 9", "297 x 210", [5, 2, 5, 2], ["104.99", "115.57"]),
    (
      "a.svg b.svg c.svg --card 55x85 --line 0.25 -o out",
      "letter --copies 20",
      "279.4 x 215.9",
      [3, 8, 4, 6],
      ["54.99", "66.29"],
    ),
    ("{blocks_small}", "165x104 --margin 0 --copies 5", "165 x 104", [2, 4, 2, 4], ["60", "70.5"]),
    ("{blocks_small}", "62.125x92.5", "92.5 x 62.125", [1, 1, 1, 1], ["60", "70.5"]),
    (
      "a.svg b.svg c.svg --card 200x100 --line 4 --dpi 254 --pitch 8 -o out",
      "485x241.9 --copies 4",
      "485 x 241.9",
      [2, 2, 2, 2],
      ["200", "216"],
    ),
  )
  with_blocks(() => {
    plain = run_command(card).stdout
    for_screen = (saved("preview.svg"), saved("details.svg"))
    expect run_command("{card} --page {paging}") == CommandResult {
      stdout: """
        {plain}Page:    {page} mm
        Print:   {counts[0]} of picture.svg ({counts[1]} to a page) and {counts[2]} of overlay.svg ({counts[3]} to a page)
        Measure: {widths[0]} mm between a picture's cut marks, {widths[1]} mm between an overlay's

        """,
    }

    expect (saved("preview.svg"), saved("details.svg")) == for_screen
  })
}

test "a page has the paper's size for the browser, and its whole dots for the printer"
    with scenarios {
  with_blocks(() => {
    expect run_command("{blocks_a6} --page A4 --copies 9").exit_code == 0
    expect saved(each("picture.svg", "overlay.svg")).starts_with("""
      <svg xmlns="http://www.w3.org/2000/svg" width="296.968333mm" height="209.973333mm"
        viewBox="0 0 7015 4960" preserveAspectRatio="none" shape-rendering="crispEdges">
      <style>@page \{ size: 297mm 210mm; margin: 0 }</style>
      """)
  })
}

test "a mistake about the page is explained, and nothing is saved" with scenarios {
  (paging, message) = each(
    ("--copies 2", "need --page"),
    ("--copies 1", "need --page"),
    ("--margin 5", "need --page"),
    ("--margin 0", "need --page"),
    ("--page A5", "must be A4, Letter"),
    ("--page A4 --copies 0", "--copies"),
    ("--page A4 --copies 1001", "--copies"),
    ("--page A4 --margin -1", "--margin"),
    ("--page 92.5x62 --margin 5.001", "--page either way round. They need 92.7x62.2 mm\n"),
    ("--page A4 --margin 460", "They need 1002.5x972 mm, which is more than --page takes"),
  )
  with_blocks(() => {
    outcome = run_command("{blocks_small} {paging}")
    expect outcome.exit_code == 2 and outcome.stdout == ""
    expect outcome.stderr.contains(message)
    for sheet in ["picture", "overlay", "preview", "details"] {
      expect read_file("out/{sheet}.svg") is none
    }
  })
}

test "a frame that's styled as 100% makes the same card" with scenarios {
  with_blocks(() => {
    plain = (run_command(blocks_a6), saved("picture.svg"))
    frame = read_file("a.svg") else panic("that's a frame")
    write_file("a.svg", frame.replace("<svg", "<svg style='width:100%;height:100%'"))
    expect (run_command(blocks_a6), saved("picture.svg")) == plain
    expect plain.0.stdout == """
      Strips:  0.42 mm (10 dots at 600 dpi)
      Overlay: 0.42 mm slits and 0.85 mm bars, which play every frame in 1.27 mm
      Frames:  a.svg, b.svg, c.svg
      Details: none found too narrow to survive

      """
  })
}

fn saved_sheets() -> List<Text?> {
  ["picture", "overlay", "preview", "details"].map(sheet => read_file("out/{sheet}.svg"))
}

test "with --overlap, the report gives the slits and bars as they're printed" with scenarios {
  (card, overlap, widths, pitch) = each(
    ("{blocks_a6}", "0.04", ["0.34", "0.93"], "1.27"),
    ("{blocks_a6.replace("0.25", "0.1")}", "0.043", ["0.25", "1.02"], "1.27"),
    ("{blocks_a6}", "0", ["0.42", "0.85"], "1.27"),
    ("{blocks_a6.replace("b.svg ", "")}", "0.1", ["0.38", "0.89"], "1.27"),
    (
      "a.svg b.svg c.svg --card 200x100 --line 1 --dpi 254 --pitch 8 -o out",
      "0.3",
      ["2", "5.8"],
      "7.8",
    ),
    ("{blocks_a6} --page A4 --copies 9", "0.04", ["0.34", "0.93"], "1.27"),
    ("{blocks_a6}", "0.084mm", ["0.25", "1.02"], "1.27"),  // The slits are just a line wide.
  )
  with_blocks(() => {
    var lines = run_command(card).stdout.lines().map(line => "{line}\n")
    picture = saved("picture.svg")
    lines[1] = "Overlay: {widths[0]} mm slits and {widths[1]} mm bars, which play every frame in {pitch} mm\n"
    expect run_command("{card} --overlap {overlap}") == CommandResult { stdout: lines.join("") }
    expect saved("picture.svg") == picture
  })
}

test "the bars grow on both sides, but not past the overlay's edge" with scenarios {
  with_tool(() => {
    expect run_command("a b {small_card} --pitch 0.8 --slide 0.8 --overlap 0.001").exit_code == 0
    bars = `<path fill="#000000" d="M3 0h6v10h-6zM11 0h6v10h-6zM19 0h5v10h-5z"/>`
    expect saved("overlay.svg") == """
      <svg xmlns="http://www.w3.org/2000/svg" width="2.4mm" height="1mm"
        viewBox="0 0 24 10" preserveAspectRatio="none" shape-rendering="crispEdges">
      {bars}
      </svg>

      """
    expect saved("preview.svg").contains(bars)
  })
}

test "a shape that only the overlap hides is reported" with scenarios {
  // The first frame has columns 0 to 5, and the post is in column 1.
  card = "post b --card 1.3x1 --dpi 254 --line 0.1 --pitch 1.2 -o out"
  with_tool(() => {
    write_file("post", drawing_of("<rect x='1' width='1' height='10'/>"))
    expect run_command("{card} --overlap 0.1").stdout.contains("Details: none found")
    said = run_command("{card} --overlap 0.2").stdout
    expect said.contains("6 dots")
    expect said.ends_with("  post: 0.1 x 1 mm at 0.1 across, 0 down hides behind a bar\n")
    expect saved("details.svg").contains("Frame 1: 1 lost")
  })
}

test "an overlap of 0 changes nothing" with scenarios {
  card = "{blocks_small}{each("", " --page A4")}"
  with_blocks(() => {
    plain = (run_command(card), saved_sheets())
    expect plain.0.exit_code == 0
    expect (run_command("{card} --overlap {each("0", "0.000mm")}"), saved_sheets()) == plain
  })
}

test "an overlap that leaves no slit that the printer can make is refused, and nothing is saved"
    with scenarios {
  (arguments, message) = each(
    ("{blocks_a6} --overlap 0.2", "Strips of 10 dots allow at most 0.084 mm."),
    ("{blocks_a6} --overlap 1000 --page A4", "at most 0.084 mm."),
    ("{blocks_a6} --overlap 0.085", "at most 0.084 mm."),  // Slits of 4 dots, for a line of 6.
    ("{blocks_small} --overlap 0.001", "Strips of 5 dots allow at most 0 mm."),
    ("{blocks_a6} --overlap -0.04", "must be from 0 to 1000"),
    ("{blocks_a6} --overlap 0.0001", "must be from 0 to 1000"),
  )
  with_blocks(() => {
    outcome = run_command(arguments)
    expect outcome.exit_code == 2 and outcome.stdout == ""
    expect outcome.stderr.contains("--overlap") and outcome.stderr.contains(message)
    expect saved_sheets().all(sheet => sheet is none)
  })
}

// The drawn cards are 20 by 9 dots at 50 dpi, where a dot is 0.508 mm and 2 mm takes four.
const drawn_card = Card { width: 20, height: 9 }

fn at_50_dpi(dots: Int) -> Length { Length { microns: dots * 508 } }

// The ways that a file can give a rectangle.
type Spelling = plain | prefixed | styled | moved

data Block { x: Across, y: Down, width: Extent, height: Extent, ink: Ink, spelling: Spelling }
type Across = Int where 0 <= it < 20
type Down = Int where 0 <= it < 9
type Extent = Int where 1 <= it <= 7
type Blocks = List<Block> where it.size <= 7
type Film = List<(Ink, Blocks)> where 2 <= it.size <= 5  // Each frame's background and blocks.
type Few = Int where 1 <= it <= 3
type Spare = Int where 0 <= it <= 8

fn Block.tag(self) -> Text {
  (corner, size, color) = ("x='{@x}' y='{@y}'", "width='{@width}' height='{@height}'", @ink.name)
  match @spelling {
    :plain => "<rect {corner} {size} fill='{color}'/>"
    :prefixed => "<s:rect {corner} {size} fill='{color}'/>"
    :styled => "<rect {corner} {size} fill='none' style='/* ink */ FILL: {color}'/>"
    :moved => "<g fill='{color}' transform='translate({@x} {@y})'><rect {size}/></g>"
  }
}

fn file_of(background: Ink, blocks: Blocks) -> Text {
  """
    <svg xmlns:s="http://www.w3.org/2000/svg" viewBox="0 0 20 9">
    <rect width="20" height="9" fill="{background.name}"/>{blocks.map(block => block.tag()).join("")}
    </svg>
    """
}

fn grid_of(background: Ink, blocks: Blocks) -> Grid {
  List.filled_by(
    9,
    y => List
      .filled_by(20, x => {
        top = blocks.last_where(
          block => 0 <= x - block.x < block.width and 0 <= y - block.y < block.height
        )
        "{Char((top?.ink else background).mark)}"
      })
      .join(""),
  )
}

// Returns what's ringed in each panel of details.svg. On these cards, a ring stands off by 2 dots.
fn ringed(sheet: Str) -> List<List<Bounds>> {
  var panels = List<List<Bounds>>()
  for tag in tags.parse(sheet) {
    if tag.name == "text" { panels.push([]) }
    if tag.name != "rect" { continue }
    [x, y, width, height] = ["x", "y", "width", "height"].filter_map(
      name => tag.attributes.get(name)?.to_int()
    ) else panic("a ring has a corner and a size")
    panels[panels.size - 1].push(Bounds {
      left: x + 2,
      top: y + 2,
      right: x + width - 2,
      bottom: y + height - 2,
    })
  }

  panels
}

// Checks that the report lists what's ringed, under the name of the frame that loses it.
fn check_listed(said: Str, name: Str, rings: [Bounds]) {
  listed = said.lines().filter_map(line => line.strip_prefix("  {name}: "))
  expect listed.size == min(rings.size, 6)
  if rings.size > 5 { expect listed[5] == "and {rings.size - 5} more" }
  for at, ring in rings.first_items(5) {
    dots =
      listed[at].words().filter_map(word => word.to_float()).map(number => (number / 0.508).round())
    expect dots
      == [ring.right - ring.left, ring.bottom - ring.top, ring.left, ring.top].map(n => F64(n))
  }
}

// Runs the command on the frames' files, and compares all that it says and saves with the model.
fn check_card(film: [(Ink, Blocks)], line: Few, pitch: Int, overlap: Size = 0) {
  names = List.filled_by(film.size, frame => "f{frame}")
  grids = film.map(((background, blocks)) => grid_of(background, blocks))
  for at, (background, blocks) in film { write_file(names[at], file_of(background, blocks)) }
  lengths =
    "--card {at_50_dpi(20)}x{at_50_dpi(9)} --line {at_50_dpi(line)} --pitch {at_50_dpi(pitch)}"
  command = "{names.join(" ")} {lengths} --dpi 50 -o out"
  outcome = run_command(command)
  expect outcome.exit_code == 0

  var said = outcome.stdout
  (kept, dropped) = model.cut(grids, pitch / line)
  expect said.contains("Frames:  {kept.map(frame => names[frame]).join(", ")}\n")
  expect said.contains("Dropped: {dropped.map(frame => names[frame]).join(", then ")} (")
    == (dropped != [])

  strip =
    said.cut('(').1?.words().first()?.to_int() else panic("the report gives the strips' width")
  expect line <= strip <= pitch / kept.size

  // On these cards, every width from the line up is tried.
  widths = List.filled_by(pitch / kept.size - line + 1, at => pitch / kept.size - at)
  expect strip == widths.min_by(width => {
    List
      .filled_by(kept.size, place => {
        setup = Setup { strip: width, frames: kept.size, place, line, noticeable: 4 }
        model.lost_dots(grids[kept[place]], setup).sum(detail => detail.size)
      })
      .sum()
  })

  // The rest is checked on a card with the overlap, unless that has to be refused.
  if overlap > 0 {
    overlapped = run_command("{command} --overlap {at_50_dpi(overlap)}")
    expect overlapped.exit_code == if strip - 2 * overlap < line { 2 } else { 0 }
    if overlapped.exit_code == 2 { return }
    said = overlapped.stdout
  }

  picture = to_rows(frame.parse(saved("picture.svg"), drawn_card).render(drawn_card))
  for y, row in picture {
    for x, mark in row.bytes {
      expect mark
        == if x < 20 / strip * strip { grids[kept[x / strip % kept.size]][y][x] } else { '.' }
    }
  }

  sheet = saved("details.svg")
  panels = ringed(sheet)
  expect panels.size == kept.size
  for place, rings in panels {
    (grid, setup) =
      (grids[kept[place]], Setup { strip, frames: kept.size, place, line, noticeable: 4, overlap })
    expect model.vanished(grid, setup).all(shape => rings.has(shape))
    parts = model.hairlines(grid, setup) + model.narrow_or_flat(grid, setup)
    expect parts.all(part => rings.any(ring => ring.has(part)))
    expect Set.of(rings) == model.lost(grid, setup) and Set.of(rings).size == rings.size
    expect sheet.contains("Frame {kept[place] + 1}: {rings.size} lost")
    check_listed(said, names[kept[place]], rings)
  }

  total = panels.sum(rings => rings.size)
  expect said.contains(
    if total == 0 { "Details: none found" } else { "Details: {total} too narrow" }
  )
}

test "from files to report, a card is what the model says" (film: Film, line: Few, spare: Spare)
    with scenarios {
  scenarios.run(main, autostart: false, () => check_card(film, line, 2 * line + spare))
}

// Drawn lists lean toward few blocks and small numbers, so these fill every frame evenly.
fn crowded_film(seed: u32, frames: Size) -> List<(Ink, Blocks)> {
  var rng = random.new(seed)
  List.filled_by(
    frames,
    _ => (
      Ink.all[rng.below(3)],
      List.filled_by(7, _ => Block {
        x: rng.below(20),
        y: rng.below(9),
        width: 1 + rng.below(7),
        height: 1 + rng.below(7),
        ink: Ink.all[rng.below(3)],
        spelling: Spelling.all[rng.below(4)],
      }),
    ),
  )
}

test "so is a crowded card" (seed: u32, line: Few, spare: Spare) with scenarios {
  // Two frames leave room for several widths of strip, and five need drops.
  film = crowded_film(seed, each(2, 5))
  scenarios.run(main, autostart: false, () => check_card(film, line, 2 * line + spare))
}

test "so is a card whose bars overlap" (seed: u32, line: Few, spare: Spare) with scenarios {
  (film, overlap) = (crowded_film(seed, 2), each(1, 2))
  scenarios.run(main, autostart: false, () => check_card(film, line, 11 + spare, overlap))
}

fn write_a6(name: Str, body: Str) { write_file(name, "<svg viewBox='0 0 105 148'>{body}</svg>") }

test "a ball that crosses the card is thinned along its whole path" with scenarios {
  with_tool(() => {
    for at in 0..8 {
      write_a6("{at + 1}", "<circle cx='{9 + 12 * at}' cy='60' r='5'/>")
    }

    expect run_command("1 2 3 4 5 6 7 8 --card 55x85 --line 0.3 -o out").stdout == """
      Strips:  0.34 mm (8 dots at 600 dpi)
      Overlay: 0.34 mm slits and 1.02 mm bars, which play every frame in 1.35 mm
      Frames:  1, 3, 5, 7
      Dropped: 8, then 6, then 4, then 2 (--pitch and --slide leave room for 4)
      Details: none found too narrow to survive

      """
  })
}

test "frames are equally alike up to 1% above the least, and no further" with scenarios {
  // In height, the fourth frame differs from its neighbors by 202, and the second by 200 or 199.8.
  (height, dropped) = each(("49.5", "4"), ("49.4", "3"))
  with_tool(() => {
    for at, tall in ["50.5", height, "50.5", "50.5"] {
      block = "<rect x='{15 + 45 * at}' y='20' width='30' height='{tall}'/>"
      write_file("{at + 1}", "<svg viewBox='0 0 200 100'>{block}</svg>")
    }

    said = run_command("1 2 3 4 --card 200x100 --line 1 --dpi 254 --pitch 3 -o out").stdout
    expect said.contains("Dropped: {dropped} (")
  })
}

const twice_on_a6 = "f f --card 105x148 --line 0.25 -o out"
const no_details = "Details: none found too narrow to survive\n"

test "a background that's short of its page by a rounding error isn't reported" with scenarios {
  with_tool(() => {
    write_file(
      "f",
      """
        <svg width="105mm" height="148mm" viewBox="0 0 396.85 559.37">
        <rect width="100%" height="100%" fill="navy"/><circle cx="200" cy="280" r="80" fill="gold"/>
        </svg>
        """,
    )
    expect run_command(twice_on_a6).stdout.ends_with(no_details)
  })
}

test "a hairline on such a background still is" with scenarios {
  with_tool(() => {
    write_a6(
      "f",
      """
        <rect width="104.999" height="148" fill="navy"/>
        <rect x="30" y="20" width="0.01" height="30" fill="gold"/>
        """,
    )
    expect run_command(twice_on_a6).stdout.ends_with("""
      Details: 2 too narrow to survive, ringed in details.svg
        f: 0.04 x 30.06 mm at 29.97 across, 19.98 down is finer than the printer's line
        f: 0.04 x 30.06 mm at 29.97 across, 19.98 down is finer than the printer's line

      """)
  })
}

test "a wedge on a disc leaves no specks along its arc" with scenarios {
  (wedge, rest) = each(
    (
      "<path d='M50 70L82 46A40 40 0 0 1 82 94z' fill='white'/>",
      "d='M50 70L82 46A40 40 0 1 0 82 94z'",
    ),
    (
      "<path d='M50 70L90 70A40 40 0 0 1 50 110z' fill='gold' transform='rotate(30 50 70)'/>",
      "d='M50 70L90 70A40 40 0 1 0 50 110z' transform='rotate(30 50 70)'",
    ),
  )
  with_tool(() => {
    write_a6("f", "<circle cx='50' cy='70' r='40' fill='navy'/>{wedge}")
    expect run_command(twice_on_a6).stdout.ends_with(no_details)

    // It's printed just as if the disc had never been under the wedge.
    picture = saved("picture.svg")
    write_a6("f", "<path {rest} fill='navy'/>{wedge}")
    expect run_command(twice_on_a6).exit_code == 0 and saved("picture.svg") == picture
  })
}

test "shapes that meet on a dot's center have no bare line between them" with scenarios {
  posts = ["0", "0.1", "0.2", "0.3"].map(x => "<rect x='{x}' width='0.1' height='0.4'/>")
  with_tool(() => {
    write_file("f", "<svg viewBox='0 0 0.4 0.4'>{posts.join("")}</svg>")
    expect run_command("f f --card 55x85 --line 0.25 -o out").stdout.ends_with(no_details)
    expect saved("picture.svg").contains(`d="M0 354h1296v1299h-1296z"`)
  })
}

test "a black speck on a black square isn't reported" with scenarios {
  with_tool(() => {
    write_a6("f", "<rect x='10' y='10' width='50' height='50'/><circle cx='30' cy='30' r='0.005'/>")
    expect run_command(twice_on_a6).stdout.ends_with(no_details)
  })
}

test "an overlap that no pitch allows is refused with no advice to try one" with scenarios {
  with_tool(() => {
    for radius in [10.0, 20.0, 30.0] {
      circles = [radius, radius - 0.8].map(r => {
        "M{52.5 - r} 74a{r} {r} 0 1 0 {2.0 * r} 0a{r} {r} 0 1 0 {-2.0 * r} 0z"
      })

      write_a6("{radius}", "<path fill-rule='evenodd' d='{circles.join("")}'/>")
    }

    outcome = run_command("10 20 30 --card 105x148 --line 0.25 --overlap 0.04 -o out")
    expect outcome.exit_code == 2
    expect outcome.stderr.ends_with("at most 0 mm. No --pitch was found that allows it\n")
  })
}

test "a refused overlap is given a pitch that allows it" with scenarios {
  with_blocks(() => {
    command = "{blocks_a6} --overlap 0.2"
    expect run_command(command).stderr.ends_with("at most 0.084 mm. Try --pitch 2.159\n")
    expect run_command("{command} --pitch 2.159").stdout.contains("Frames:  a.svg, b.svg, c.svg\n")
  })
}

// Returns how many frames a command keeps, or none if it's refused.
fn frames_kept(command: Str) -> Int? {
  listed = try run_command(command).stdout.cut_text("Frames:  ").1
  listed.lines()[0].count(",") + 1
}

test "a pitch that a refusal names works, and if it names none, none keeps all the frames" (
  seed: u32,
  line: Few,
  spare: Spare,
) with scenarios {
  var rng = random.new(seed)
  film = crowded_film(seed, 2 + rng.below(3))
    .map(((ink, blocks)) => { (ink, copy blocks[..rng.below(3)]) })

  // The page has room for the overlay at some pitches, and not at others.
  (slide, overlap) = (12 + rng.below(12), 1 + rng.below(2))
  page: Text = each("", "--margin 0 --page {at_50_dpi(60 + rng.below(8))}x{at_50_dpi(33)}")
  names = List.filled_by(film.size, frame => "f{frame}")
  card = """
    {names.join(" ")} --card {at_50_dpi(20)}x{at_50_dpi(9)} --dpi 50 --line {at_50_dpi(line)} -o out
    """
  lapped = "{card} --slide {at_50_dpi(slide)} --overlap {at_50_dpi(overlap)} {page}"
  pitch = 2 * line + spare
  scenarios.run(main, autostart: false, () => {
    for at, (background, blocks) in film { write_file(names[at], file_of(background, blocks)) }
    said = run_command("{lapped} --pitch {at_50_dpi(pitch)}").stderr
    if not said.contains("--overlap would") { return }
    if said.cut_text("Try --pitch ").1 is some(named) {
      kept = frames_kept("{lapped} --pitch {named.trim()}") else 0
      expect kept >= min(film.size, min(pitch, slide) / line)
    } else {
      // These strips are so narrow that the search tries every width.
      expect said.ends_with(". No --pitch was found that allows it\n")
      for strip in line..=min(slide, 20) / film.size {
        expect frames_kept("{lapped} --pitch {at_50_dpi(strip * film.size)}") is none
      }
    }
  })
}

const card_60x40 = "--card 60x40 --dpi 254 --line 0.5 -o out"

// Writes a frame of rectangles for that card, each as its x, y, width and height in millimeters.
fn write_60x40(name: Str, rectangles: [(F64, F64, F64, F64)]) {
  body = rectangles.map(((x, y, width, height)) => {
    "<rect x='{x}' y='{y}' width='{width}' height='{height}'/>"
  })

  write_file(name, "<svg viewBox='0 0 60 40'>\n{body.join("")}\n</svg>\n")
}

test "the report gives each lost detail's size, place and cause" with scenarios {
  with_tool(() => {
    write_60x40("a.svg", [(30.0, 5.0, 20.0, 20.0), (10.0, 30.0, 20.0, 0.3), (2.0, 10.0, 1.0, 10.0)])
    write_60x40("b.svg", [(25.0, 10.0, 15.0, 15.0)])
    write_60x40("c.svg", [(40.0, 10.0, 15.0, 15.0)])
    expect run_command("a.svg b.svg c.svg {card_60x40} --pitch 1.5") == CommandResult {
      stdout: """
        Strips:  0.5 mm (5 dots at 254 dpi)
        Overlay: 0.5 mm slits and 1 mm bars, which play every frame in 1.5 mm
        Frames:  a.svg, b.svg, c.svg
        Details: 2 too narrow to survive, ringed in details.svg
          a.svg: 1 x 10 mm at 2 across, 10 down hides behind a bar
          a.svg: 20 x 0.3 mm at 10 across, 30 down is finer than the printer's line

        """,
    }
  })
}

test "the report lists equal details from left to right, and counts those after the fifth"
    with scenarios {
  with_tool(() => {
    write_60x40("a.svg", [(10.0, 10.0, 15.0, 15.0)])
    write_60x40("b.svg", List.filled_by(7, at => (F64(35 - 5 * at), 5.0, 0.3, 0.3)))
    write_60x40("c.svg", [(40.0, 10.0, 15.0, 15.0)])
    expect run_command("a.svg b.svg c.svg {card_60x40} --pitch 1.5") == CommandResult {
      stdout: """
        Strips:  0.5 mm (5 dots at 254 dpi)
        Overlay: 0.5 mm slits and 1 mm bars, which play every frame in 1.5 mm
        Frames:  a.svg, b.svg, c.svg
        Details: 7 too narrow to survive, ringed in details.svg
          b.svg: 0.3 x 0.3 mm at 5 across, 5 down is finer than the printer's line
          b.svg: 0.3 x 0.3 mm at 10 across, 5 down is finer than the printer's line
          b.svg: 0.3 x 0.3 mm at 15 across, 5 down is finer than the printer's line
          b.svg: 0.3 x 0.3 mm at 20 across, 5 down is finer than the printer's line
          b.svg: 0.3 x 0.3 mm at 25 across, 5 down is finer than the printer's line
          b.svg: and 2 more

        """,
    }
  })
}

// These frames are a blind that's drawn down by 5, 20, 22 and 38 mm.
fn with_blinds(scene: fn()) {
  with_tool(() => {
    for (name, height) in [("a.svg", 5.0), ("b.svg", 20.0), ("c.svg", 22.0), ("d.svg", 38.0)] {
      write_60x40(name, [(0.0, 0.0, 60.0, height)])
    }

    scene()
  })
}

const blinds = "a.svg b.svg c.svg d.svg {card_60x40}"

test "the report names the frame that a short slide leaves no room for" with scenarios {
  with_blinds(() => {
    expect run_command("{blinds} --pitch 3 --slide 1.5") == CommandResult {
      stdout: """
        Strips:  0.5 mm (5 dots at 254 dpi)
        Overlay: 0.5 mm slits and 1 mm bars, which play every frame in 1.5 mm
        Frames:  a.svg, c.svg, d.svg
        Dropped: b.svg (--pitch and --slide leave room for 3)
        Details: none found too narrow to survive

        """,
    }
  })
}

test "the pitch that a refusal names may keep more frames than the refused card" with scenarios {
  with_blinds(() => {
    expect run_command("{blinds} --pitch 1.5").stdout.contains("Dropped: b.svg")
    refused = run_command("{blinds} --pitch 1.5 --overlap 0.1")
    expect refused.exit_code == 2 and refused.stdout == ""
    expect refused.stderr.ends_with("Try --pitch 2.8\n")
    expect run_command("{blinds} --pitch 2.8 --overlap 0.1") == CommandResult {
      stdout: """
        Strips:  0.7 mm (7 dots at 254 dpi)
        Overlay: 0.5 mm slits and 2.3 mm bars, which play every frame in 2.8 mm
        Frames:  a.svg, b.svg, c.svg, d.svg
        Details: none found too narrow to survive

        """,
    }
  })
}

test "a run that fails for a frame or a folder saves no sheet, and leaves the given files alone"
    with scenarios {
  square = drawing_of("<rect width='5' height='5'/>")
  stroked = drawing_of("\n<circle r='5' stroke='red'/>")
  (second, name, text, exit_code, message): (Str, Str, Text, Int, Str) = each(
    ("b.svg", "b.svg", stroked, 2, "b.svg:2:1: strokes"),
    ("out/picture.svg", "out/picture.svg", square, 2, "would replace"),
    ("b", "out", "This is a file, not a folder.\n", 3, "out: it isn't a folder"),
  )
  with_tool(() => {
    write_file(name, text)
    given = ["a", second, name].map(file => read_file(file))
    before = saved_sheets()
    outcome = run_command("a {second} {card_60x40}")
    expect outcome.exit_code == exit_code and outcome.stdout == ""
    expect outcome.stderr.contains(message)
    expect saved_sheets() == before
    expect ["a", second, name].map(file => read_file(file)) == given
  })
}
