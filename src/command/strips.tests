// Which width of strip a card gets.
import server/scenarios { run_command, write_file }
import ./fixtures { drawing_of, small_card, with_tool }

test "the strips are the widest that lose the least" with scenarios {
  // With strips of 6, 5, 4 or 3 dots, columns 6 and 7 belong to the first frame only at 3.
  (post, strip) = each(("x='2'", "6 dots"), ("x='6'", "3 dots"))
  with_tool(() => {
    write_file("post", drawing_of("<rect {post} width='2' height='10'/>"))
    said = run_command("post b {small_card} --pitch 1.2").stdout
    expect said.contains(strip) and said.ends_with("Details: none found too narrow to survive\n")
  })
}

test "the strips are narrowed to save a shape whose hairline alone would show" with scenarios {
  with_tool(() => {
    write_file("flag", drawing_of("<path d='M6 2h2v3H6zM1 3h6v1H1z'/>"))
    said = run_command("flag b {small_card} --pitch 1.2").stdout
    expect said.contains("3 dots") and said.ends_with("Details: none found too narrow to survive\n")
  })
}

test "a card has 80 slits if the printer allows, and drops frames to keep 40" with scenarios {
  (line, overlay) = each(
    ("0.1", "0.2 mm slits and 0.4 mm bars"),
    ("0.4", "0.4 mm slits and 0.8 mm bars"),
    ("0.5", "0.5 mm slits and 0.5 mm bars"),
  )
  with_tool(() => {
    expect run_command("a b d --card 48x9 --dpi 254 --line {line} -o out").stdout.contains(overlay)
  })
}

test "the help gives the default pitch that a card gets" with scenarios {
  with_tool(() => {
    help = run_command("--help").stdout.words().list().join(" ")
    expect help.contains("card width / 80, or up to width / 40 if that saves frames")

    // An eightieth of 48 mm is 0.6 mm, and a fortieth is 1.2 mm.
    card = "--card 48x9 --dpi 254 -o out"
    expect run_command("a b {card} --line 0.1").stdout.contains("every frame in 0.6 mm")
    expect run_command("a b c d {card} --line 0.3").stdout
      .contains("in 1.2 mm\nFrames:  a, b, c, d")
    expect run_command("a b c d {card.replace("48", "47.9")} --line 0.3").stdout.contains("Dropped")
  })
}
