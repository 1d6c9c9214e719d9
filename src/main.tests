// These tests run the real main on a simulated machine. At 254 dpi, a dot is a tenth of a
// millimeter.
import server/scenarios { CommandResult, read_file, run_command, write_file }

const small_card = "--card 1.3x1 --dpi 254 --line 0.2 -o out"

fn drawing_of(body: Str) -> Text { "<svg viewBox='0 0 13 10'>{body}</svg>" }

// The frames a, b, c and d are a blind that's drawn down by 1, 4, 5 and 9 dots.
fn with_tool(scene: fn()) {
  scenarios.run(main, autostart: false, () => {
    write_file("a", drawing_of("<rect width='13' height='1'/>"))
    write_file("b", drawing_of("<rect width='13' height='4'/>"))
    write_file("c", drawing_of("<rect width='13' height='5'/>"))
    write_file("d", drawing_of("<rect width='13' height='9'/>"))
    scene()
  })
}

fn saved(name: Str) -> Text { read_file("out/{name}") else panic("the file wasn't saved") }

test "the picture and the overlay are saved at their true size" with scenarios {
  with_tool(() => {
    expect run_command("a b d {small_card} --pitch 0.6 --slide 0.6").stdout.starts_with("""
      Strips:  0.2 mm (2 dots at 254 dpi)
      Overlay: 0.2 mm slits and 0.4 mm bars, which play every frame in 0.6 mm
      Frames:  a, b, d
      """)
    expect saved("picture.svg") == """
      <svg xmlns="http://www.w3.org/2000/svg" width="1.3mm" height="1mm"
        viewBox="0 0 13 10" shape-rendering="crispEdges">
      <path fill="#000000" d="M0 0h2v1h-2zM2 0h2v4h-2zM4 0h2v9h-2zM6 0h2v1h-2zM8 0h2v4h-2zM10 0h2v9h-2z"/>
      </svg>

      """
    expect saved("overlay.svg") == """
      <svg xmlns="http://www.w3.org/2000/svg" width="2.4mm" height="1mm"
        viewBox="0 0 24 10" shape-rendering="crispEdges">
      <path fill="#000000" d="M2 0h4v10h-4zM8 0h4v10h-4zM14 0h4v10h-4zM20 0h4v10h-4z"/>
      </svg>

      """
  })
}

test "a frame is dropped if the pitch or the slide has no room for it" with scenarios {
  limit = each("--pitch 0.7", "--pitch 1 --slide 0.7")
  with_tool(() => {
    expect run_command("a b c d {small_card} {limit}").stdout.contains("a, c, d\nDropped: b (")
    thinned = saved("picture.svg")
    expect not run_command("a c d {small_card} {limit}").stdout.contains("Dropped")
    expect saved("picture.svg") == thinned
  })
}

test "the strips are the widest that lose the least" with scenarios {
  // With strips of 6, 5, 4 or 3 dots, columns 6 and 7 belong to the first frame only at 3.
  (post, strip) = each(("x='2'", "6 dots"), ("x='6'", "3 dots"))
  with_tool(() => {
    write_file("post", drawing_of("<rect {post} width='2' height='10'/>"))
    said = run_command("post b {small_card} --pitch 1.2").stdout
    expect said.contains(strip) and said.ends_with("Details: none found too narrow to survive\n")
  })
}

test "a card has 80 slits if the printer allows, and drops frames to keep 40" with scenarios {
  (line, overlay) = each(
    ("0.1", "0.2 mm slits and 0.4 mm bars"),
    ("0.4", "0.4 mm slits and 0.8 mm bars"),
    ("0.5", "0.5 mm slits and 0.5 mm bars"),
  )
  with_tool(() => {
    expect run_command("a b d --card 48x9 --dpi 254 --line {line} -o out").stdout.contains(overlay)
  })
}

test "the help gives the default pitch that a card gets" with scenarios {
  with_tool(() => {
    help = run_command("--help").stdout.words().list().join(" ")
    expect help.contains("card width / 80, or up to width / 40 if that saves frames")

    // An eightieth of 48 mm is 0.6 mm, and a fortieth is 1.2 mm.
    card = "--card 48x9 --dpi 254 -o out"
    expect run_command("a b {card} --line 0.1").stdout.contains("every frame in 0.6 mm")
    expect run_command("a b c d {card} --line 0.3").stdout
      .contains("in 1.2 mm\nFrames:  a, b, c, d")
    expect run_command("a b c d {card.replace("48", "47.9")} --line 0.3").stdout.contains("Dropped")
  })
}

test "each lost detail is reported once, under its own frame's name" with scenarios {
  with_tool(() => {
    write_file("fussy", drawing_of("<path d='M4 2h2v6h-2zM10 4h1v1h-1zM8.1 1h.2v8h-.2z'/>"))
    outcome = run_command("b c fussy {small_card} --pitch 0.4")
    expect outcome.exit_code == 0
    expect outcome.stdout.lines()[5..] == [
      "  fussy: 0.2 x 0.6 mm at 0.4 across, 0.2 down hides behind a bar",
      "  fussy: 0.1 x 0.1 mm at 1 across, 0.4 down is finer than the printer's line",
      "  fussy: 0.1 x 0.9 mm at 0.8 across, 0 down is finer than the printer's line",
    ]

    sheet = saved("details.svg")
    expect sheet.contains("Frame 3: 3 lost") and sheet.count("<rect") == 3
    expect sheet.contains(`<rect x="2" y="0" rx="2"`) and sheet.contains(`width="6" height="10"`)
  })
}

test "a small cross of hairlines is reported" with scenarios {
  with_tool(() => {
    write_file("cross", drawing_of("<path d='M2 4h7v1H2zM5 1h1v7H5z'/>"))
    expect run_command("cross d {small_card} --pitch 0.4").stdout
      .ends_with("  cross: 0.7 x 0.7 mm at 0.2 across, 0.1 down is finer than the printer's line\n")
  })
}

test "a long list of details is cut short, but all are ringed" with scenarios {
  specks = List.filled_by(7, at => "M{4 * at + 2} 2h2v2h-2z").join("")
  with_tool(() => {
    write_file("specks", "<svg viewBox='0 0 40 10'><path d='{specks}'/></svg>")
    said = run_command("specks d --card 4x1 --dpi 254 --line 0.2 --pitch 0.4 -o out").stdout
    expect said.ends_with("  specks: and 2 more\n")
    expect saved("details.svg").count("<rect") == 7
  })
}

test "a mistake is explained, and nothing is saved" with scenarios {
  (arguments, message) = each(
    ("a {small_card} --pitch 1", "needs from 2"),
    ("a x {small_card} --pitch 1", "stripes: x: no such file or folder"),
    ("a words {small_card} --pitch 1", "stripes: words:1:26: <text> isn't supported"),
    ("a b {small_card} --pitch 0.3", "two strips of --line don't fit"),
    ("a b {small_card}", "two strips of --line don't fit"),
    ("a b --card 9x0.01 --line 1 -o out", "smaller than one of the printer's dots"),
    ("a b --card 9 --line 1 -o out", "such as 105x148"),
  )
  with_tool(() => {
    write_file("words", drawing_of("<text>Hello</text>"))
    outcome = run_command(arguments)
    expect outcome.exit_code == 2
    expect outcome.stderr.contains(message)
    expect read_file("out/picture.svg") is none
  })
}

test "a frame is never written over" with scenarios {
  with_tool(() => {
    write_file("out/overlay.svg", drawing_of(""))
    expect run_command("a ./out/overlay.svg {small_card} --pitch 1") == CommandResult {
      exit_code: 2,
      stderr: "stripes: overlay.svg would replace the frame ./out/overlay.svg\n",
    }

    expect saved("overlay.svg") == drawing_of("")
  })
}

test "a disk that fills up leaves the old sheets" with scenarios {
  with_tool(() => {
    expect run_command("a b {small_card} --pitch 0.4").exit_code == 0
    before = saved("picture.svg")
    scenarios.main_host().edit_disk(disk => disk.free_bytes = before.size + 50)
    expect run_command("a b c {small_card} --pitch 0.6").exit_code == 3
    expect saved("picture.svg") == before
  })
}
