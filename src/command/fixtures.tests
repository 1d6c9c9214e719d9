// Frames and cards for the tests in this folder, which run the whole command and have a file for
// each topic. At 254 dpi, a dot is a tenth of a millimeter.
import server/scenarios { read_file, write_file }
import /src/main { with_machine }

pub const small_card = "--card 1.3x1 --dpi 254 --line 0.2 -o out"

pub fn drawing_of(body: Str) -> Text { "<svg viewBox='0 0 13 10'>{body}</svg>" }

// The frames a, b, c and d are a blind that's drawn down by 1, 4, 5 and 9 dots.
pub fn with_tool(scene: fn()) {
  with_machine(() => {
    write_file("a", drawing_of("<rect width='13' height='1'/>"))
    write_file("b", drawing_of("<rect width='13' height='4'/>"))
    write_file("c", drawing_of("<rect width='13' height='5'/>"))
    write_file("d", drawing_of("<rect width='13' height='9'/>"))
    scene()
  })
}

// These frames are a block that moves to the right.
pub fn with_blocks(scene: fn()) {
  with_tool(() => {
    for (name, x) in [("a.svg", 10), ("b.svg", 30), ("c.svg", 60)] {
      block = "<rect x='{x}' y='20' width='30' height='40'/>"
      write_file(name, "<svg viewBox='0 0 100 100'>{block}</svg>")
    }

    scene()
  })
}

pub const blocks_a6 = "a.svg b.svg c.svg --card 105x148 --line 0.25 -o out"
pub const blocks_small = "a.svg b.svg c.svg --card 60x40 --line 0.5 --dpi 254 --pitch 1.5 -o out"

pub fn write_a6(name: Str, body: Str) {
  write_file(name, "<svg viewBox='0 0 105 148'>{body}</svg>")
}

pub const card_60x40 = "--card 60x40 --dpi 254 --line 0.5 -o out"

// Writes a frame of rectangles for that card, each as its x, y, width and height in millimeters.
pub fn write_60x40(name: Str, rectangles: [(F64, F64, F64, F64)]) {
  body = rectangles.map(((x, y, width, height)) => {
    "<rect x='{x}' y='{y}' width='{width}' height='{height}'/>"
  })

  write_file(name, "<svg viewBox='0 0 60 40'>\n{body.join("")}\n</svg>\n")
}

// These frames are a blind that's drawn down by 5, 20, 22 and 38 mm.
pub fn with_blinds(scene: fn()) {
  with_tool(() => {
    for (name, height) in [("a.svg", 5.0), ("b.svg", 20.0), ("c.svg", 22.0), ("d.svg", 38.0)] {
      write_60x40(name, [(0.0, 0.0, 60.0, height)])
    }

    scene()
  })
}

pub const blinds = "a.svg b.svg c.svg d.svg {card_60x40}"

pub fn saved(name: Str) -> Text { read_file("out/{name}") else panic("the file wasn't saved") }

pub fn saved_sheets() -> List<Text?> {
  ["picture", "overlay", "preview", "details"].map(sheet => read_file("out/{sheet}.svg"))
}
