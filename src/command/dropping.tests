// Which frames are dropped, and when.
import server/scenarios { CommandResult, run_command, write_file }
import ./fixtures { blinds, saved, small_card, with_blinds, with_tool, write_a6 }

test "a frame is dropped if the pitch or the slide has no room for it" with scenarios {
  limit = each("--pitch 0.7", "--pitch 1 --slide 0.7")
  with_tool(() => {
    expect run_command("a b c d {small_card} {limit}").stdout.contains("a, c, d\nDropped: b (")
    thinned = saved("picture.svg")
    expect not run_command("a c d {small_card} {limit}").stdout.contains("Dropped")
    expect saved("picture.svg") == thinned
  })
}

test "the report names the frame that a short slide leaves no room for" with scenarios {
  with_blinds(() => {
    expect run_command("{blinds} --pitch 3 --slide 1.5") == CommandResult {
      stdout: """
        Strips:  0.5 mm (5 dots at 254 dpi)
        Overlay: 0.5 mm slits and 1 mm bars, which play every frame in 1.5 mm
        Frames:  a.svg, c.svg, d.svg
        Dropped: b.svg (--pitch and --slide leave room for 3)
        Details: none found too narrow to survive

        """,
    }
  })
}

test "a ball that crosses the card is thinned along its whole path" with scenarios {
  with_tool(() => {
    for at in 0..8 {
      write_a6("{at + 1}", "<circle cx='{9 + 12 * at}' cy='60' r='5'/>")
    }

    expect run_command("1 2 3 4 5 6 7 8 --card 55x85 --line 0.3 -o out").stdout == """
      Strips:  0.34 mm (8 dots at 600 dpi)
      Overlay: 0.34 mm slits and 1.02 mm bars, which play every frame in 1.35 mm
      Frames:  1, 3, 5, 7
      Dropped: 8, then 6, then 4, then 2 (--pitch and --slide leave room for 4)
      Details: none found too narrow to survive

      """
  })
}

test "frames are equally alike up to 1% above the least, and no further" with scenarios {
  // In height, the fourth frame differs from its neighbors by 202, and the second by 200 or 199.8.
  (height, dropped) = each(("49.5", "4"), ("49.4", "3"))
  with_tool(() => {
    for at, tall in ["50.5", height, "50.5", "50.5"] {
      block = "<rect x='{15 + 45 * at}' y='20' width='30' height='{tall}'/>"
      write_file("{at + 1}", "<svg viewBox='0 0 200 100'>{block}</svg>")
    }

    said = run_command("1 2 3 4 --card 200x100 --line 1 --dpi 254 --pitch 3 -o out").stdout
    expect said.contains("Dropped: {dropped} (")
  })
}
