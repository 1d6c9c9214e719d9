// The pitch that's named when an overlap is refused.
import random
import server/scenarios { CommandResult, run_command, write_file }
import /src/main { with_machine }
import ./films { Few, Spare, at_50_dpi, crowded_film, file_of }
import ./fixtures { blinds, blocks_a6, with_blinds, with_blocks, with_tool, write_a6 }

test "a refused overlap is given a pitch that allows it" with scenarios {
  with_blocks(() => {
    command = "{blocks_a6} --overlap 0.2"
    expect run_command(command).stderr.ends_with("at most 0.084 mm. Try --pitch 2.159\n")
    expect run_command("{command} --pitch 2.159").stdout.contains("Frames:  a.svg, b.svg, c.svg\n")
  })
}

test "the pitch that a refusal names may keep more frames than the refused card" with scenarios {
  with_blinds(() => {
    expect run_command("{blinds} --pitch 1.5").stdout.contains("Dropped: b.svg")
    refused = run_command("{blinds} --pitch 1.5 --overlap 0.1")
    expect refused.exit_code == 2 and refused.stdout == ""
    expect refused.stderr.ends_with("Try --pitch 2.8\n")
    expect run_command("{blinds} --pitch 2.8 --overlap 0.1") == CommandResult {
      stdout: """
        Strips:  0.7 mm (7 dots at 254 dpi)
        Overlay: 0.5 mm slits and 2.3 mm bars, which play every frame in 2.8 mm
        Frames:  a.svg, b.svg, c.svg, d.svg
        Details: none found too narrow to survive

        """,
    }
  })
}

test "an overlap that no pitch allows is refused with no advice to try one" with scenarios {
  with_tool(() => {
    for radius in [10.0, 20.0, 30.0] {
      circles = [radius, radius - 0.8].map(r => {
        "M{52.5 - r} 74a{r} {r} 0 1 0 {2.0 * r} 0a{r} {r} 0 1 0 {-2.0 * r} 0z"
      })

      write_a6("{radius}", "<path fill-rule='evenodd' d='{circles.join("")}'/>")
    }

    outcome = run_command("10 20 30 --card 105x148 --line 0.25 --overlap 0.04 -o out")
    expect outcome.exit_code == 2
    expect outcome.stderr.ends_with("at most 0 mm. No --pitch was found that allows it\n")
  })
}

// Returns how many frames a command keeps, or none if it's refused.
fn frames_kept(command: Str) -> Int? {
  listed = try run_command(command).stdout.cut_text("Frames:  ").1
  listed.lines()[0].count(",") + 1
}

test "a pitch that a refusal names works, and if it names none, none keeps all the frames" (
  seed: u32,
  line: Few,
  spare: Spare,
) with scenarios {
  var rng = random.new(seed)
  film = crowded_film(seed, 2 + rng.below(3))
    .map(((ink, blocks)) => { (ink, copy blocks[..rng.below(3)]) })

  // The page has room for the overlay at some pitches, and not at others.
  (slide, overlap) = (12 + rng.below(12), 1 + rng.below(2))
  page: Text = each("", "--margin 0 --page {at_50_dpi(60 + rng.below(8))}x{at_50_dpi(33)}")
  names = List.filled_by(film.size, frame => "f{frame}")
  card = """
    {names.join(" ")} --card {at_50_dpi(20)}x{at_50_dpi(9)} --dpi 50 --line {at_50_dpi(line)} -o out
    """
  lapped = "{card} --slide {at_50_dpi(slide)} --overlap {at_50_dpi(overlap)} {page}"
  pitch = 2 * line + spare
  with_machine(() => {
    for at, (background, blocks) in film { write_file(names[at], file_of(background, blocks)) }
    said = run_command("{lapped} --pitch {at_50_dpi(pitch)}").stderr
    if not said.contains("--overlap would") { return }
    if said.cut_text("Try --pitch ").1 is some(named) {
      kept = frames_kept("{lapped} --pitch {named.trim()}") else 0
      expect kept >= min(film.size, min(pitch, slide) / line)
    } else {
      // These strips are so narrow that the search tries every width.
      expect said.ends_with(". No --pitch was found that allows it\n")
      for strip in line..=min(slide, 20) / film.size {
        expect frames_kept("{lapped} --pitch {at_50_dpi(strip * film.size)}") is none
      }
    }
  })
}
