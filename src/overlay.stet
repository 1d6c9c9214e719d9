// The overlay's geometry: how wide it is, where its bars are and how it slides, all in dots.
import ./design { Design, Plan }
import ./stripes { Span }

// The bars that start off to the left of the card, so that it's covered all through the slide.
pub fn spare_bars(plan: Plan) -> Int {
  plan.request.slide.dots_to_cover(plan.request.dpi).ceil_div(plan.stripes.pitch())
}

pub fn bar_count(plan: Plan) -> Int {
  plan.card.width.ceil_div(plan.stripes.pitch()) + spare_bars(plan)
}

pub fn width_of(plan: Plan) -> Int { bar_count(plan) * plan.stripes.pitch() }

// Where the overlay's left edge lies, from the card's, when the card is shut and when it's open.
pub data Travel { shut: Int, open: Int }

pub fn travel(design: Design) -> Travel {
  // It starts with a slit on the first frame's strip, and moves by whole strips through every
  // frame.
  claim result.shut % design.stripes.pitch() == 0
  claim (result.open - result.shut) % design.stripes.strip == 0
  claim result.open - result.shut >= design.stripes.frames * design.stripes.strip

  // It moves as far as the card does, to within a strip. An inch is 25,400 microns.
  spec slide = design.request.slide.microns * design.request.dpi
  claim 0 <= slide - (result.open - result.shut) * 25_400 < design.stripes.strip * 25_400

  // No part of the card is ever bare, where all the frames would show at once.
  claim result.shut * 25_400 + slide <= 0
  claim result.shut + width_of(design.plan()) >= design.card.width

  shut = -spare_bars(design.plan()) * design.stripes.pitch()
  steps = design.request.slide.dots_within(design.request.dpi) / design.stripes.strip
  Travel { shut, open: shut + steps * design.stripes.strip }
}

// Returns the overlay's bars, from left to right. The last one's overlap is cut off at the edge.
pub fn bar_spans(design: Design) -> List<Span> {
  // Every bar is on the overlay, and no bar, or slit before it, is finer than the printer's line.
  spec line = design.request.line.microns * design.request.dpi
  claim every bar in result {
    bar.start * 25_400 >= line
      and (bar.end - bar.start) * 25_400 >= line
      and bar.end <= width_of(design.plan())
  }

  claim every index in 1..result.size {
    (result[index].start - result[index - 1].end) * 25_400 >= line
  }

  List.filled_by(bar_count(design.plan()), index => {
    bar = design.stripes.bar(index)
    Span { ..bar, end: min(bar.end, width_of(design.plan())) }
  })
}

// Nothing ghosts. At any step of the slide, with the overlay off its place by up to the overlap
// either way, a column of the card that's under it and behind none of its bars is of that step's
// frame.
pub proof fn slits_show_one_frame(design: Design, steps: Size, off: Int, column: Size) {
  spec place = travel(design).shut + steps * design.stripes.strip

  require place <= travel(design).open and off.abs() <= design.stripes.overlap
  require 0 <= column - place - off < width_of(design.plan())
  require every bar in bar_spans(design) { not (bar.start <= column - place - off < bar.end) }

  claim design.stripes.frame_at(column) == steps % design.stripes.frames

  // The column is between two bars, or before the first, and so within one strip.
  spec pattern = design.stripes
  spec at = column - place - off
  spec index = at / pattern.pitch()
  prove 0 <= index < bar_count(design.plan())
  prove at < bar_spans(design)[index].start
  prove if index > 0 { at >= bar_spans(design)[index - 1].end }
  prove place <= 0
  prove 0 <= column - place - index * pattern.pitch() < pattern.strip

  spec round = index - spare_bars(design.plan()) + steps / pattern.frames
  stripes.strips_repeat_in_order(pattern, round, steps % pattern.frames, column)
}
