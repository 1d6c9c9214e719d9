// What the command saves, and what it leaves alone. The rest of its tests are in command/.
import server/scenarios { CommandResult, read_file, run_command, write_file }
import ./command/fixtures {
  blocks_a6, card_60x40, drawing_of, saved, saved_sheets, small_card, with_blocks, with_tool,
}

// Runs a scene on a simulated machine, where `run_command` runs the real main.
pub fn with_machine(scene: fn()) { scenarios.run(main, autostart: false, () => scene()) }

test "the picture and the overlay are saved at their true size" with scenarios {
  with_tool(() => {
    expect run_command("a b d {small_card} --pitch 0.6 --slide 0.6").stdout.starts_with("""
      Strips:  0.2 mm (2 dots at 254 dpi)
      Overlay: 0.2 mm slits and 0.4 mm bars, which play every frame in 0.6 mm
      Frames:  a, b, d
      """)
    expect saved("picture.svg") == """
      <svg xmlns="http://www.w3.org/2000/svg" width="1.3mm" height="1mm"
        viewBox="0 0 13 10" preserveAspectRatio="none" shape-rendering="crispEdges">
      <path fill="#000000" d="M0 0h2v1h-2zM2 0h2v4h-2zM4 0h2v9h-2zM6 0h2v1h-2zM8 0h2v4h-2zM10 0h2v9h-2z"/>
      </svg>

      """
    expect saved("overlay.svg") == """
      <svg xmlns="http://www.w3.org/2000/svg" width="2.4mm" height="1mm"
        viewBox="0 0 24 10" preserveAspectRatio="none" shape-rendering="crispEdges">
      <path fill="#000000" d="M2 0h4v10h-4zM8 0h4v10h-4zM14 0h4v10h-4zM20 0h4v10h-4z"/>
      </svg>

      """
  })
}

test "a frame that's styled as 100% makes the same card" with scenarios {
  with_blocks(() => {
    plain = (run_command(blocks_a6), saved("picture.svg"))
    frame = read_file("a.svg") else panic("that's a frame")
    write_file("a.svg", frame.replace("<svg", "<svg style='width:100%;height:100%'"))
    expect (run_command(blocks_a6), saved("picture.svg")) == plain
    expect plain.0.stdout == """
      Strips:  0.42 mm (10 dots at 600 dpi)
      Overlay: 0.42 mm slits and 0.85 mm bars, which play every frame in 1.27 mm
      Frames:  a.svg, b.svg, c.svg
      Details: none found too narrow to survive

      """
  })
}

test "a mistake is explained, and nothing is saved" with scenarios {
  (arguments, message) = each(
    ("a {small_card} --pitch 1", "needs from 2"),
    ("a x {small_card} --pitch 1", "stripes: x: no such file or folder"),
    ("a words {small_card} --pitch 1", "stripes: words:1:26: <text> isn't supported"),
    ("a b {small_card} --pitch 0.3", "two strips of --line don't fit"),
    ("a b {small_card}", "two strips of --line don't fit"),
    ("a b --card 9x0.01 --line 1 -o out", "smaller than one of the printer's dots"),
    ("a b --card 9 --line 1 -o out", "such as 105x148"),
  )
  with_tool(() => {
    write_file("words", drawing_of("<text>Hello</text>"))
    outcome = run_command(arguments)
    expect outcome.exit_code == 2
    expect outcome.stderr.contains(message)
    expect read_file("out/picture.svg") is none
  })
}

test "a run that fails for a frame or a folder saves no sheet, and leaves the given files alone"
    with scenarios {
  square = drawing_of("<rect width='5' height='5'/>")
  stroked = drawing_of("\n<circle r='5' stroke='red'/>")
  (second, name, text, exit_code, message): (Str, Str, Text, Int, Str) = each(
    ("b.svg", "b.svg", stroked, 2, "b.svg:2:1: strokes"),
    ("out/picture.svg", "out/picture.svg", square, 2, "would replace"),
    ("b", "out", "This is a file, not a folder.\n", 3, "out: it isn't a folder"),
  )
  with_tool(() => {
    write_file(name, text)
    given = ["a", second, name].map(file => read_file(file))
    before = saved_sheets()
    outcome = run_command("a {second} {card_60x40}")
    expect outcome.exit_code == exit_code and outcome.stdout == ""
    expect outcome.stderr.contains(message)
    expect saved_sheets() == before
    expect ["a", second, name].map(file => read_file(file)) == given
  })
}

test "a frame is never written over" with scenarios {
  with_tool(() => {
    write_file("out/overlay.svg", drawing_of(""))
    expect run_command("a ./out/overlay.svg {small_card} --pitch 1") == CommandResult {
      exit_code: 2,
      stderr: "stripes: overlay.svg would replace the frame ./out/overlay.svg\n",
    }

    expect saved("overlay.svg") == drawing_of("")
  })
}

test "whichever sheet would replace a frame, none is saved" with scenarios {
  names = ["picture.svg", "overlay.svg", "preview.svg", "details.svg"]
  name = names[each(0..4)]
  frames = each("out/{name} a", "a b out/../out/{name}")
  with_tool(() => {
    write_file("out/{name}", drawing_of(""))
    expect run_command("{frames} {small_card} --pitch 0.4").exit_code == 2
    for sheet in names {
      expect read_file("out/{sheet}") == if sheet == name { drawing_of("") } else { none }
    }
  })
}

test "a disk that fills up leaves the old sheets" with scenarios {
  with_tool(() => {
    expect run_command("a b {small_card} --pitch 0.4").exit_code == 0
    before = saved("picture.svg")
    scenarios.main_host().edit_disk(disk => disk.free_bytes = before.size + 50)
    expect run_command("a b c {small_card} --pitch 0.6").exit_code == 3
    expect saved("picture.svg") == before
  })
}
