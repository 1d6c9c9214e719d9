// Which details are reported as lost, and how they're listed.
import server/scenarios { CommandResult, run_command, write_file }
import ./fixtures { card_60x40, drawing_of, saved, small_card, with_tool, write_60x40, write_a6 }

test "the report gives each lost detail's size, place and cause" with scenarios {
  with_tool(() => {
    write_60x40("a.svg", [(30.0, 5.0, 20.0, 20.0), (10.0, 30.0, 20.0, 0.3), (2.0, 10.0, 1.0, 10.0)])
    write_60x40("b.svg", [(25.0, 10.0, 15.0, 15.0)])
    write_60x40("c.svg", [(40.0, 10.0, 15.0, 15.0)])
    expect run_command("a.svg b.svg c.svg {card_60x40} --pitch 1.5") == CommandResult {
      stdout: """
        Strips:  0.5 mm (5 dots at 254 dpi)
        Overlay: 0.5 mm slits and 1 mm bars, which play every frame in 1.5 mm
        Frames:  a.svg, b.svg, c.svg
        Details: 2 too narrow to survive, ringed in details.svg
          a.svg: 1 x 10 mm at 2 across, 10 down hides behind a bar
          a.svg: 20 x 0.3 mm at 10 across, 30 down is finer than the printer's line

        """,
    }
  })
}

test "each lost detail is reported once, under its own frame's name" with scenarios {
  with_tool(() => {
    write_file("fussy", drawing_of("<path d='M4 2h2v6h-2zM10 4h1v1h-1zM8.1 1h.2v8h-.2z'/>"))
    outcome = run_command("b c fussy {small_card} --pitch 0.4")
    expect outcome.exit_code == 0
    expect outcome.stdout.lines()[5..] == [
      "  fussy: 0.2 x 0.6 mm at 0.4 across, 0.2 down hides behind a bar",
      "  fussy: 0.1 x 0.1 mm at 1 across, 0.4 down is finer than the printer's line",
      "  fussy: 0.1 x 0.9 mm at 0.8 across, 0 down is finer than the printer's line",
    ]

    sheet = saved("details.svg")
    expect sheet.contains("Frame 3: 3 lost") and sheet.count("<rect") == 3
    expect sheet.contains(`<rect x="2" y="0" rx="2"`) and sheet.contains(`width="6" height="10"`)
  })
}

test "the report lists equal details from left to right, and counts those after the fifth"
    with scenarios {
  with_tool(() => {
    write_60x40("a.svg", [(10.0, 10.0, 15.0, 15.0)])
    write_60x40("b.svg", List.filled_by(7, at => (F64(35 - 5 * at), 5.0, 0.3, 0.3)))
    write_60x40("c.svg", [(40.0, 10.0, 15.0, 15.0)])
    expect run_command("a.svg b.svg c.svg {card_60x40} --pitch 1.5") == CommandResult {
      stdout: """
        Strips:  0.5 mm (5 dots at 254 dpi)
        Overlay: 0.5 mm slits and 1 mm bars, which play every frame in 1.5 mm
        Frames:  a.svg, b.svg, c.svg
        Details: 7 too narrow to survive, ringed in details.svg
          b.svg: 0.3 x 0.3 mm at 5 across, 5 down is finer than the printer's line
          b.svg: 0.3 x 0.3 mm at 10 across, 5 down is finer than the printer's line
          b.svg: 0.3 x 0.3 mm at 15 across, 5 down is finer than the printer's line
          b.svg: 0.3 x 0.3 mm at 20 across, 5 down is finer than the printer's line
          b.svg: 0.3 x 0.3 mm at 25 across, 5 down is finer than the printer's line
          b.svg: and 2 more

        """,
    }
  })
}

test "a long list of details is cut short, but all are ringed" with scenarios {
  specks = List.filled_by(7, at => "M{4 * at + 2} 2h2v2h-2z").join("")
  with_tool(() => {
    write_file("specks", "<svg viewBox='0 0 40 10'><path d='{specks}'/></svg>")
    said = run_command("specks d --card 4x1 --dpi 254 --line 0.2 --pitch 0.4 -o out").stdout
    expect said.ends_with("  specks: and 2 more\n")
    expect saved("details.svg").count("<rect") == 7
  })
}

test "a small cross of hairlines is reported" with scenarios {
  with_tool(() => {
    write_file("cross", drawing_of("<path d='M2 4h7v1H2zM5 1h1v7H5z'/>"))
    expect run_command("cross d {small_card} --pitch 0.4").stdout
      .ends_with("  cross: 0.7 x 0.7 mm at 0.2 across, 0.1 down is finer than the printer's line\n")
  })
}

test "a long hairline on a bold shape is reported, though no straight part of it is long"
    with scenarios {
  steps = List.filled_by(5, at => "M{10 + 8 * at} {9 + 8 * at}h9v9h-1v-8h-8z").join("")
  with_tool(() => {
    write_file("tail", "<svg viewBox='0 0 60 60'><path d='M0 0h10v10H0z{steps}'/></svg>")
    expect run_command("tail d --card 6x6 --dpi 254 --line 0.2 --pitch 0.4 -o out").stdout
      .ends_with("  tail: 4.1 x 4.1 mm at 1 across, 0.9 down is finer than the printer's line\n")
  })
}

test "a hairline that a later shape leaves is reported" with scenarios {
  with_tool(() => {
    write_file(
      "border",
      drawing_of("<path d='M1.8 1.8h8.4v6.4H1.8z'/><path d='M2 2h8v6H2z' fill='white'/>"),
    )
    expect run_command("border d {small_card} --pitch 0.4").stdout
      .ends_with("  border: 1 x 0.8 mm at 0.1 across, 0.1 down is finer than the printer's line\n")
  })
}

test "a long hairline between the dots is reported, though the rest of its outline shows"
    with scenarios {
  body = each(
    "<path d='M0 0h10v5h40v.3H10V10H0z'/>",
    "<path d='M10 5h40v5H10z'/><path d='M0 5.3h60V8H0z' fill='white'/>",
  )
  with_tool(() => {
    write_file("hair", "<svg viewBox='0 0 60 10'>{body}</svg>")
    expect run_command("hair d --card 6x1 --dpi 254 --line 0.2 --pitch 0.4 -o out").stdout
      .ends_with("  hair: 4 x 0.1 mm at 1 across, 0.5 down is finer than the printer's line\n")
  })
}

const twice_on_a6 = "f f --card 105x148 --line 0.25 -o out"
const no_details = "Details: none found too narrow to survive\n"

test "a background that's short of its page by a rounding error isn't reported" with scenarios {
  with_tool(() => {
    write_file(
      "f",
      """
        <svg width="105mm" height="148mm" viewBox="0 0 396.85 559.37">
        <rect width="100%" height="100%" fill="navy"/><circle cx="200" cy="280" r="80" fill="gold"/>
        </svg>
        """,
    )
    expect run_command(twice_on_a6).stdout.ends_with(no_details)
  })
}

test "a hairline is reported on a background that's short of its page" with scenarios {
  with_tool(() => {
    write_a6(
      "f",
      """
        <rect width="104.999" height="148" fill="navy"/>
        <rect x="30" y="20" width="0.01" height="30" fill="gold"/>
        """,
    )
    expect run_command(twice_on_a6).stdout.ends_with("""
      Details: 2 too narrow to survive, ringed in details.svg
        f: 0.04 x 30.06 mm at 29.97 across, 19.98 down is finer than the printer's line
        f: 0.04 x 30.06 mm at 29.97 across, 19.98 down is finer than the printer's line

      """)
  })
}

test "a wedge on a disc leaves no specks along its arc" with scenarios {
  (wedge, rest) = each(
    (
      "<path d='M50 70L82 46A40 40 0 0 1 82 94z' fill='white'/>",
      "d='M50 70L82 46A40 40 0 1 0 82 94z'",
    ),
    (
      "<path d='M50 70L90 70A40 40 0 0 1 50 110z' fill='gold' transform='rotate(30 50 70)'/>",
      "d='M50 70L90 70A40 40 0 1 0 50 110z' transform='rotate(30 50 70)'",
    ),
  )
  with_tool(() => {
    write_a6("f", "<circle cx='50' cy='70' r='40' fill='navy'/>{wedge}")
    expect run_command(twice_on_a6).stdout.ends_with(no_details)

    // It's printed just as if the disc had never been under the wedge.
    picture = saved("picture.svg")
    write_a6("f", "<path {rest} fill='navy'/>{wedge}")
    expect run_command(twice_on_a6).exit_code == 0 and saved("picture.svg") == picture
  })
}

test "shapes that meet on a dot's center have no bare line between them" with scenarios {
  posts = ["0", "0.1", "0.2", "0.3"].map(x => "<rect x='{x}' width='0.1' height='0.4'/>")
  with_tool(() => {
    write_file("f", "<svg viewBox='0 0 0.4 0.4'>{posts.join("")}</svg>")
    expect run_command("f f --card 55x85 --line 0.25 -o out").stdout.ends_with(no_details)
    expect saved("picture.svg").contains(`d="M0 354h1296v1299h-1296z"`)
  })
}

test "a black speck on a black square isn't reported" with scenarios {
  with_tool(() => {
    write_a6("f", "<rect x='10' y='10' width='50' height='50'/><circle cx='30' cy='30' r='0.005'/>")
    expect run_command(twice_on_a6).stdout.ends_with(no_details)
  })
}
