// Generated frames of rectangles, as files for the command and as grids for the model.
import random
import /src/model { Grid }
import /src/sketches { Ink }
import /src/units { Card, Length }

// The drawn cards are 20 by 9 dots at 50 dpi, where a dot is 0.508 mm and 2 mm takes four.
pub const drawn_card = Card { width: 20, height: 9 }

pub fn at_50_dpi(dots: Int) -> Length { Length { microns: dots * 508 } }

// The ways that a file can give a rectangle.
pub type Spelling = plain | prefixed | styled | moved

pub data Block { x: Across, y: Down, width: Extent, height: Extent, ink: Ink, spelling: Spelling }
pub type Across = Int where 0 <= it < 20
pub type Down = Int where 0 <= it < 9
pub type Extent = Int where 1 <= it <= 7
pub type Blocks = List<Block> where it.size <= 7
pub type Film = List<(Ink, Blocks)> where 2 <= it.size <= 5  // Each frame's background and blocks.
pub type Few = Int where 1 <= it <= 3
pub type Spare = Int where 0 <= it <= 8

fn Block.tag(self) -> Text {
  (corner, size, color) = ("x='{@x}' y='{@y}'", "width='{@width}' height='{@height}'", @ink.name)
  match @spelling {
    :plain => "<rect {corner} {size} fill='{color}'/>"
    :prefixed => "<s:rect {corner} {size} fill='{color}'/>"
    :styled => "<rect {corner} {size} fill='none' style='/* ink */ FILL: {color}'/>"
    :moved => "<g fill='{color}' transform='translate({@x} {@y})'><rect {size}/></g>"
  }
}

pub fn file_of(background: Ink, blocks: Blocks) -> Text {
  """
    <svg xmlns:s="http://www.w3.org/2000/svg" viewBox="0 0 20 9">
    <rect width="20" height="9" fill="{background.name}"/>{blocks.map(block => block.tag()).join("")}
    </svg>
    """
}

pub fn grid_of(background: Ink, blocks: Blocks) -> Grid {
  List.filled_by(
    9,
    y => List
      .filled_by(20, x => {
        top = blocks.last_where(
          block => 0 <= x - block.x < block.width and 0 <= y - block.y < block.height
        )
        "{Char((top?.ink else background).mark)}"
      })
      .join(""),
  )
}

// Drawn lists lean toward few blocks and small numbers, so these fill every frame evenly.
pub fn crowded_film(seed: u32, frames: Size) -> List<(Ink, Blocks)> {
  var rng = random.new(seed)
  List.filled_by(
    frames,
    _ => (
      Ink.all[rng.below(3)],
      List.filled_by(7, _ => Block {
        x: rng.below(20),
        y: rng.below(9),
        width: 1 + rng.below(7),
        height: 1 + rng.below(7),
        ink: Ink.all[rng.below(3)],
        spelling: Spelling.all[rng.below(4)],
      }),
    ),
  )
}
