// What --page, --margin and --copies do.
import server/scenarios { CommandResult, read_file, run_command }
import ./fixtures { blocks_a6, blocks_small, saved, with_blocks }

test "with --page, the same report ends with the page, what to print and what to measure"
    with scenarios {
  (card, paging, page, counts, widths) = each(
    ("{blocks_a6}", "A4", "210 x 297", [1, 1, 1, 1], ["104.99", "115.57"]),
    ("{blocks_a6}", "A4 --copies 9", "297 x 210", [5, 2, 5, 2], ["104.99", "115.57"]),
    (
      "a.svg b.svg c.svg --card 55x85 --line 0.25 -o out",
      "letter --copies 20",
      "279.4 x 215.9",
      [3, 8, 4, 6],
      ["54.99", "66.29"],
    ),
    ("{blocks_small}", "165x104 --margin 0 --copies 5", "165 x 104", [2, 4, 2, 4], ["60", "70.5"]),
    ("{blocks_small}", "62.125x92.5", "92.5 x 62.125", [1, 1, 1, 1], ["60", "70.5"]),
    (
      "a.svg b.svg c.svg --card 200x100 --line 4 --dpi 254 --pitch 8 -o out",
      "485x241.9 --copies 4",
      "485 x 241.9",
      [2, 2, 2, 2],
      ["200", "216"],
    ),
  )
  with_blocks(() => {
    plain = run_command(card).stdout
    for_screen = (saved("preview.svg"), saved("details.svg"))
    expect run_command("{card} --page {paging}") == CommandResult {
      stdout: """
        {plain}Page:    {page} mm
        Print:   {counts[0]} of picture.svg ({counts[1]} to a page) and {counts[2]} of overlay.svg ({counts[3]} to a page)
        Measure: {widths[0]} mm between a picture's cut marks, {widths[1]} mm between an overlay's

        """,
    }

    expect (saved("preview.svg"), saved("details.svg")) == for_screen
  })
}

test "a page has the paper's size for the browser, and its whole dots for the printer"
    with scenarios {
  with_blocks(() => {
    expect run_command("{blocks_a6} --page A4 --copies 9").exit_code == 0
    expect saved(each("picture.svg", "overlay.svg")).starts_with("""
      <svg xmlns="http://www.w3.org/2000/svg" width="296.968333mm" height="209.973333mm"
        viewBox="0 0 7015 4960" preserveAspectRatio="none" shape-rendering="crispEdges">
      <style>@page \{ size: 297mm 210mm; margin: 0 }</style>
      """)
  })
}

test "a mistake about the page is explained, and nothing is saved" with scenarios {
  (paging, message) = each(
    ("--copies 2", "need --page"),
    ("--copies 1", "need --page"),
    ("--margin 5", "need --page"),
    ("--margin 0", "need --page"),
    ("--page A5", "must be A4, Letter"),
    ("--page A4 --copies 0", "--copies"),
    ("--page A4 --copies 1001", "--copies"),
    ("--page A4 --margin -1", "--margin"),
    ("--page 92.5x62 --margin 5.001", "--page either way round. They need 92.7x62.2 mm\n"),
    ("--page A4 --margin 460", "They need 1002.5x972 mm, which is more than --page takes"),
  )
  with_blocks(() => {
    outcome = run_command("{blocks_small} {paging}")
    expect outcome.exit_code == 2 and outcome.stdout == ""
    expect outcome.stderr.contains(message)
    for sheet in ["picture", "overlay", "preview", "details"] {
      expect read_file("out/{sheet}.svg") is none
    }
  })
}
