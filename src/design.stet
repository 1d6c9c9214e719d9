// Takes a card from what its maker asks for to what gets printed.
import ./drawing { Drawing }
import ./lost/details { Detail, Limits }
import ./lost/rows { Rows }
import ./raster { Raster }
import ./reel { Differences, Reel, cut_to, measures }
import ./stripes { FrameCount, Stripes, candidates }
import ./units { Card, CardSize, Dots, Dpi, Length, LengthOrZero }

// `pitch` is the most that a slit and a bar may take up, and `slide` is how far the overlay moves.
// Each bar grows by `overlap` on both sides.
pub data Request {
  size: CardSize,
  line: Length,
  dpi: Dpi,
  pitch: Length?,
  slide: Length,
  overlap: LengthOrZero = LengthOrZero { microns: 0 },
}

// Unless a pitch is given, these set it by the number of slits across the card. Curves look smooth
// with the first number, and below the second the eye sees bars and not a picture.
const preferred_slits = 80
const fewest_slits = 40

// The shortest tip or neck that's worth reporting.
const noticeable = Length { microns: 2000 }

pub table Unworkable | message: Str {
  card_too_small     | "the card is smaller than one of the printer's dots"
  line_too_wide      | "two strips of --line don't fit in --pitch, --slide or the card's width. Unless it's given, --pitch is a fortieth of that width"
}

pub fn Request.card(self) -> Card {
  Card {
    width: Dots.of(@size.width.dots_within(@dpi)) else fail Unworkable.card_too_small,
    height: Dots.of(@size.height.dots_within(@dpi)) else fail Unworkable.card_too_small,
  }
}

// A pitch that's longer than the slide would have frames that never come into view.
pub fn Request.max_pitch(self, card: Card) -> Size {
  wanted = @pitch?.dots_within(@dpi) else (card.width / fewest_slits)
  min(wanted, min(@slide.dots_within(@dpi), card.width))
}

pub fn Request.limits(self) -> Limits {
  Limits { line: @line.dots_to_cover(@dpi), noticeable: noticeable.dots_to_cover(@dpi) }
}

// Says that one strip of each of so many frames fits, at the printer's finest line. This restates
// the limits for the claims, in 25,400ths of a dot, and shares no code with `max_pitch`.
spec fn has_room(request: Request, frames: Int) -> Bool {
  Request { size, line, dpi, pitch, slide, overlap: _ } = request
  needed = frames * (line.microns * dpi).ceil_div(25_400) * 25_400
  needed <= slide.microns * dpi
    and needed <= size.width.microns * dpi
    and if pitch is some(most) {
      needed <= most.microns * dpi
    } else {
      40 * needed <= size.width.microns * dpi
    }
}

// The overlap would leave the slits closed, or finer than the printer's line. The strips that were
// picked are `strip` dots wide, hold so many `frames` and allow an overlap of `most` microns.
pub data TooMuchOverlap { strip: Dots, frames: FrameCount, most: Int }

// Says that a strip's slit is at least the printer's line, with an overlap of so many microns.
spec fn leaves_a_line(request: Request, strip: Int, overlap: Int) -> Bool {
  (strip - 2 * (overlap * request.dpi).ceil_div(25_400)) * 25_400
    >= request.line.microns * request.dpi
}

// Returns the same strips, with the bars overlapping them as far as was asked.
fn Request.overlapped(self, stripes: Stripes) -> Stripes {
  require stripes.strip >= @line.dots_to_cover(@dpi)
  claim succeeds == leaves_a_line(self, stripes.strip, @overlap.microns)
  claim if succeeds {
    result.strip == stripes.strip and result.frames == stripes.frames
  }

  // A refusal gives the very most that would do.
  claim if fails TooMuchOverlap(found) {
    found.strip == stripes.strip
      and found.frames == stripes.frames
      and leaves_a_line(self, stripes.strip, found.most)
      and not leaves_a_line(self, stripes.strip, found.most + 1)
  }

  overlap = @overlap.dots_to_cover(@dpi)
  most = (stripes.strip - @line.dots_to_cover(@dpi)) / 2
  if overlap > most {
    fail TooMuchOverlap {
      strip: stripes.strip,
      frames: stripes.frames,
      most: units.microns_within(most, @dpi),
    }
  }

  Stripes { ..stripes, overlap }
}

// A pattern, and the details that each frame would lose to it.
pub data Trial { stripes: Stripes, lost: List<List<Detail>>, dots_lost: Int }

pub fn Trial.new(stripes: Stripes, rows: [Rows]) -> Trial {
  claim result.stripes == stripes

  lost = List.filled_by(rows.size, place => rows[place].lost(place, stripes))
  Trial { stripes, lost, dots_lost: lost.sum(found => found.sum(detail => detail.dots)) }
}

// Wider strips are easier to line up by hand, so this takes the first, and widest, of the choices
// that lose the least.
fn best_trial(choices: [Stripes], rows: [Rows]) -> Trial {
  require not choices.is_empty()
  claim choices.has(result.stripes)

  var best = Trial(choices[0], rows)
  for stripes in choices[1..] {
    if best.dots_lost == 0 { break }
    trial = Trial(stripes, rows)
    if trial.dots_lost < best.dots_lost { best = trial }
  }

  best
}

pub type Design {
  pub readonly request: Request,
  pub readonly card: Card,
  pub readonly stripes: Stripes,
  pub readonly reel: Reel,
  pub readonly frames: List<Raster>,      // The ones that were kept.
  pub readonly lost: List<List<Detail>>,  // For each of those.
  pub readonly picture: Raster,
}
  // No strip is finer than the printer's line. An inch is 25,400 microns.
  claim @stripes.strip * 25_400 >= @request.line.microns * @request.dpi

  // The overlap is rounded up to whole dots, and leaves no slit finer than the printer's line.
  claim 0 <= @stripes.overlap * 25_400 - @request.overlap.microns * @request.dpi < 25_400
  claim (@stripes.strip - 2 * @stripes.overlap) * 25_400 >= @request.line.microns * @request.dpi

  // The card is the size that was asked for, rounded down to whole dots.
  claim 0 <= @request.size.width.microns * @request.dpi - @card.width * 25_400 < 25_400
  claim 0 <= @request.size.height.microns * @request.dpi - @card.height * 25_400 < 25_400

  // Every frame has a strip on the card, and the overlay slides far enough to show them all.
  claim @stripes.strip * @stripes.frames <= @card.width
  claim @stripes.strip * @stripes.frames * 25_400 <= @request.slide.microns * @request.dpi

  // A slit and a bar take up no more than the pitch that was asked for, or a fortieth of the card.
  claim if @request.pitch is some(most) {
    @stripes.strip * @stripes.frames * 25_400 <= most.microns * @request.dpi
  } else {
    40 * @stripes.strip * @stripes.frames <= @card.width
  }

  // The picture is made of whole strips, and each shows its own frame.
  claim @frames.size == @stripes.frames and @reel.kept.size == @stripes.frames
  claim @picture.columns.size % @stripes.strip == 0
  claim every x, column in @picture.columns {
    @frames[@stripes.frame_at(x)].columns.get(x) == column
  }

pub fn Design.new(request: Request, drawings: [Drawing]) -> Design {
  require FrameCount.of(drawings.size) is not none
  claim if succeeds { result.request == request }

  // A card is refused only if it's less than a dot tall or has no room for two frames, or else if
  // its strips are fine and it's the overlap that leaves too little of them.
  claim (succeeds or fails TooMuchOverlap)
    == (request.size.height.microns * request.dpi >= 25_400 and has_room(request, 2))
  claim if fails TooMuchOverlap(found) {
    leaves_a_line(request, found.strip, 0)
      and not leaves_a_line(request, found.strip, request.overlap.microns)
  }

  // The picture spans the card, short of less than a strip.
  claim if succeeds {
    0 <= result.card.width - result.picture.columns.size < result.stripes.strip
  }

  // Every frame is accounted for, and one is dropped only if there's no room for it.
  claim if succeeds {
    result.reel.kept.size + result.reel.dropped.size == drawings.size
  }

  claim if succeeds { has_room(request, result.frames.size) }
  claim if succeeds and not result.reel.dropped.is_empty() {
    not has_room(request, result.frames.size + 1)
  }

  // The drops were decided by comparing these drawings, and the design's frames are the kept ones.
  claim if succeeds {
    measures(result.reel.differences, drawings.map(drawing => drawing.render(result.card)))
  }

  claim if succeeds {
    every place, frame in result.reel.kept {
      result.frames[place] == drawings[frame].render(result.card)
    }
  }

  card = request.card()
  max_pitch = Dots.of(request.max_pitch(card)) else fail Unworkable.line_too_wide
  preferred = if request.pitch is none { card.width / preferred_slits } else { max_pitch }
  choices = candidates(drawings.size, request.line, request.dpi, max_pitch, preferred)
  widest = choices.first() else fail Unworkable.line_too_wide

  given = drawings.map(drawing => drawing.render(card))
  reel = cut_to(widest.frames, Differences(given))
  frames = reel.kept.map(frame => given[frame])

  limits = request.limits()

  // The strips are picked as if there were no overlap, but wider bars can hide more details.
  rows = frames.map(frame => Rows(frame, limits))
  best = best_trial(choices, rows)
  stripes = request.overlapped(best.stripes)
  printed = if stripes == best.stripes { best } else { Trial(stripes, rows) }
  lost = List.filled_by(frames.size, place => {
    details.find(drawings[reel.kept[place]], frames[place], printed.lost[place], limits)
  })

  picture = raster.interleave(frames, stripes, card)
  Design { request, card, stripes, reel, frames, lost, picture }
}

// All that decides the size of a card's pieces. It's known before any frame is drawn.
pub data Plan { request: Request, card: Card, stripes: Stripes }

pub fn Design.plan(self) -> Plan {
  claim result.request == @request and result.card == @card and result.stripes == @stripes

  Plan { request: @request, card: @card, stripes: @stripes }
}
