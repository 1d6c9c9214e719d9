// What --overlap does, and when it's refused.
import server/scenarios { CommandResult, run_command, write_file }
import ./fixtures {
  blocks_a6, blocks_small, drawing_of, saved, saved_sheets, small_card, with_blocks, with_tool,
}

test "with --overlap, the report gives the slits and bars as they're printed" with scenarios {
  (card, overlap, widths, pitch) = each(
    ("{blocks_a6}", "0.04", ["0.34", "0.93"], "1.27"),
    ("{blocks_a6.replace("0.25", "0.1")}", "0.043", ["0.25", "1.02"], "1.27"),
    ("{blocks_a6}", "0", ["0.42", "0.85"], "1.27"),
    ("{blocks_a6.replace("b.svg ", "")}", "0.1", ["0.38", "0.89"], "1.27"),
    (
      "a.svg b.svg c.svg --card 200x100 --line 1 --dpi 254 --pitch 8 -o out",
      "0.3",
      ["2", "5.8"],
      "7.8",
    ),
    ("{blocks_a6} --page A4 --copies 9", "0.04", ["0.34", "0.93"], "1.27"),
    ("{blocks_a6}", "0.084mm", ["0.25", "1.02"], "1.27"),  // The slits are just a line wide.
  )
  with_blocks(() => {
    var lines = run_command(card).stdout.lines().map(line => "{line}\n")
    picture = saved("picture.svg")
    lines[1] = "Overlay: {widths[0]} mm slits and {widths[1]} mm bars, which play every frame in {pitch} mm\n"
    expect run_command("{card} --overlap {overlap}") == CommandResult { stdout: lines.join("") }
    expect saved("picture.svg") == picture
  })
}

test "the bars grow on both sides, but not past the overlay's edge" with scenarios {
  with_tool(() => {
    expect run_command("a b {small_card} --pitch 0.8 --slide 0.8 --overlap 0.001").exit_code == 0
    bars = `<path fill="#000000" d="M3 0h6v10h-6zM11 0h6v10h-6zM19 0h5v10h-5z"/>`
    expect saved("overlay.svg") == """
      <svg xmlns="http://www.w3.org/2000/svg" width="2.4mm" height="1mm"
        viewBox="0 0 24 10" preserveAspectRatio="none" shape-rendering="crispEdges">
      {bars}
      </svg>

      """
    expect saved("preview.svg").contains(bars)
  })
}

test "a shape that only the overlap hides is reported" with scenarios {
  // The first frame has columns 0 to 5, and the post is in column 1.
  card = "post b --card 1.3x1 --dpi 254 --line 0.1 --pitch 1.2 -o out"
  with_tool(() => {
    write_file("post", drawing_of("<rect x='1' width='1' height='10'/>"))
    expect run_command("{card} --overlap 0.1").stdout.contains("Details: none found")
    said = run_command("{card} --overlap 0.2").stdout
    expect said.contains("6 dots")
    expect said.ends_with("  post: 0.1 x 1 mm at 0.1 across, 0 down hides behind a bar\n")
    expect saved("details.svg").contains("Frame 1: 1 lost")
  })
}

test "an overlap of 0 changes nothing" with scenarios {
  card = "{blocks_small}{each("", " --page A4")}"
  with_blocks(() => {
    plain = (run_command(card), saved_sheets())
    expect plain.0.exit_code == 0
    expect (run_command("{card} --overlap {each("0", "0.000mm")}"), saved_sheets()) == plain
  })
}

test "an overlap that leaves no slit that the printer can make is refused, and nothing is saved"
    with scenarios {
  (arguments, message) = each(
    ("{blocks_a6} --overlap 0.2", "Strips of 10 dots allow at most 0.084 mm."),
    ("{blocks_a6} --overlap 1000 --page A4", "at most 0.084 mm."),
    ("{blocks_a6} --overlap 0.085", "at most 0.084 mm."),  // Slits of 4 dots, for a line of 6.
    ("{blocks_small} --overlap 0.001", "Strips of 5 dots allow at most 0 mm."),
    ("{blocks_a6} --overlap -0.04", "must be from 0 to 1000"),
    ("{blocks_a6} --overlap 0.0001", "must be from 0 to 1000"),
  )
  with_blocks(() => {
    outcome = run_command(arguments)
    expect outcome.exit_code == 2 and outcome.stdout == ""
    expect outcome.stderr.contains("--overlap") and outcome.stderr.contains(message)
    expect saved_sheets().all(sheet => sheet is none)
  })
}
