// Takes a card from what its maker asks for to what gets printed.
import ./drawing { Drawing }
import ./raster { Raster }
import ./reel { Differences, Reel, cut_to }
import ./stripes { FrameCount, Stripes, candidates }
import ./units { Card, CardSize, Dots, Dpi, Length }

// `pitch` is the most that a slit and a bar may take up, and `slide` is how far the overlay moves.
pub data Request { size: CardSize, line: Length, dpi: Dpi, pitch: Length?, slide: Length }

// With fewer slits than this across a card, the eye sees bars and not a picture.
const default_slits = 40

pub table Unworkable | message: Str {
  card_too_small     | "the card is smaller than one of the printer's dots"
  line_too_wide      | "two strips of --line don't fit in --pitch, --slide or the card's width. Unless it's given, --pitch is a fortieth of that width"
}

pub fn Request.card(self) -> Card {
  Card {
    width: Dots.of(@size.width.dots_within(@dpi)) else fail Unworkable.card_too_small,
    height: Dots.of(@size.height.dots_within(@dpi)) else fail Unworkable.card_too_small,
  }
}

// A pitch that's longer than the slide would have frames that never come into view.
fn Request.max_pitch(self, card: Card) -> Size {
  wanted = @pitch?.dots_within(@dpi) else (card.width / default_slits)
  min(wanted, min(@slide.dots_within(@dpi), card.width))
}

pub type Design {
  pub readonly request: Request,
  pub readonly card: Card,
  pub readonly stripes: Stripes,
  pub readonly reel: Reel,
  pub readonly frames: List<Raster>,  // The ones that were kept.
  pub readonly picture: Raster,
}
  // No strip is finer than the printer's line. An inch is 25,400 microns.
  claim @stripes.strip * 25_400 >= @request.line.microns * @request.dpi

  // The picture is made of whole strips, and each shows its own frame.
  claim @frames.size == @stripes.frames and @reel.kept.size == @stripes.frames
  claim @picture.columns.size % @stripes.strip == 0
  claim every x, column in @picture.columns {
    @frames[@stripes.frame_at(x)].columns.get(x) == column
  }

pub fn Design.new(request: Request, drawings: [Drawing]) -> Design {
  require FrameCount.of(drawings.size) is not none

  card = request.card()
  max_pitch = Dots.of(request.max_pitch(card)) else fail Unworkable.line_too_wide
  choices = candidates(drawings.size, request.line, request.dpi, max_pitch)
  stripes = choices.last() else fail Unworkable.line_too_wide

  given = drawings.map(drawing => drawing.render(card))
  reel = cut_to(stripes.frames, Differences(given))
  frames = reel.kept.map(frame => given[frame])
  picture = raster.interleave(frames, stripes, card)
  Design { request, card, stripes, reel, frames, picture }
}
