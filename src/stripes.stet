// The pattern that the picture and the overlay share. Columns of dots are counted from the card's
// left edge, and frames from 0.
import ./units { Dots, Dpi, Length }

// It takes two frames to move, and each needs at least a dot.
pub type FrameCount = Int where 2 <= it <= 400_000

// The dots from `start` up to, but not including, `end`.
pub data Span { start: Int, end: Int }

pub fn Span.size(self) -> Int { @end - @start }

// Returns the shortest span that covers both.
pub fn Span.joined(self, other: Span) -> Span {
  Span { start: min(@start, other.start), end: max(@end, other.end) }
}

// Strips that are `strip` dots wide, dealt to `frames` frames in turn. The bars on either side of a
// slit each cover `overlap` dots of the strip that it shows.
pub data Stripes { strip: Dots, frames: FrameCount, overlap: Size = 0 } where 2 * overlap < strip

// The distance after which the pattern repeats.
pub fn Stripes.pitch(self) -> Int { @strip * @frames }

// Returns the frame that a column of the picture belongs to.
pub fn Stripes.frame_at(self, column: Size) -> Size {
  claim result < @frames

  column / @strip % @frames
}

// The width of a slit between two bars.
pub fn Stripes.slit(self) -> Int { @strip - 2 * @overlap }

// Returns one of the overlay's bars. Each has a slit to its left.
pub fn Stripes.bar(self, index: Size) -> Span {
  // It covers the other frames' strips, and the overlap on both sides. It's no finer than a strip.
  claim result.start - index * @pitch() == @strip - @overlap
  claim result.end == (index + 1) * @pitch() + @overlap and result.end - result.start >= @strip

  Span { start: index * @pitch() + @strip - @overlap, end: (index + 1) * @pitch() + @overlap }
}

// How many of a span's columns show in the slit over a frame's strip, in one round of the pattern.
spec fn held(stripes: Stripes, frame: Int, round: Int, span: Span) -> Int {
  start = (round * stripes.frames + frame) * stripes.strip
  min(span.end, start + stripes.strip - stripes.overlap) - max(span.start, start + stripes.overlap)
}

// Returns whether a slit over one of a frame's strips shows at least `least` of a span's columns.
pub fn Stripes.catches(self, frame: Size, span: Span, least: Dots) -> Bool {
  require frame < @frames and least <= @slit()
  claim result == any some_round: Int { held(self, frame, some_round, span) >= least }

  // Anything as wide as a bar, with `least` to spare on each side, is caught wherever it is.
  claim if span.end - span.start >= (@frames - 1) * @strip + 2 * @overlap + 2 * least { result }
  claim if span.end - span.start < least { not result }

  // Only the first slit that reaches far enough into the span needs trying.
  round = (span.start + least + @overlap - (frame + 1) * @strip).ceil_div(@pitch())
  start = max(span.start, round * @pitch() + frame * @strip + @overlap)
  prove (held(self, frame, round, span) >= least) == (start + least <= span.end)
  start + least <= span.end
}

// Every dot of a strip belongs to the same frame, and the strips go to the frames in turn.
pub proof fn strips_repeat_in_order(stripes: Stripes, round: Size, frame: Size, column: Size) {
  require frame < stripes.frames
  require 0 <= column - (round * stripes.frames + frame) * stripes.strip < stripes.strip
  claim stripes.frame_at(column) == frame
}

// Says that a column of the overlay is in the slit to the left of one of its bars.
spec fn is_in_slit(stripes: Stripes, index: Size, column: Int) -> Bool {
  stripes.bar(index).end - stripes.pitch() <= column < stripes.bar(index).start
}

// With the overlay moved right by `steps` strips, a column is in the slit of its round of the
// pattern exactly if it belongs to the frame that's `steps` further on, and is at least the overlap
// from both edges of its strip.
pub proof fn overlay_shows_one_frame(stripes: Stripes, steps: Size, round: Size, column: Size) {
  require 0 <= column - steps * stripes.strip - round * stripes.pitch() < stripes.pitch()
  claim is_in_slit(stripes, round, column - steps * stripes.strip)
    == (stripes.frame_at(column) == steps % stripes.frames
      and stripes.overlap <= column % stripes.strip < stripes.strip - stripes.overlap)
}

// Returns the patterns that are worth trying, from the widest strips to the finest. They all have
// as many of the `given` frames as fit in `max_pitch` dots. There are none if two don't fit.
// Their pitch only goes over `preferred` if the printer's line forces it to.
pub fn candidates(
  given: FrameCount,
  line: Length,
  dpi: Dpi,
  max_pitch: Dots,
  preferred: Size,
) -> List<Stripes> {
  claim result.is_empty() == (2 * line.dots_to_cover(dpi) > max_pitch)

  // No strip is finer than the printer's line. An inch is 25,400 microns.
  claim every stripes in result { stripes.strip * 25_400 >= line.microns * dpi }
  claim every stripes in result { stripes.strip * stripes.frames <= max_pitch }

  // A frame is left out only if even the finest strips leave no room for it.
  claim every stripes in result {
    stripes.frames == given
      or (stripes.frames < given and (stripes.frames + 1) * line.dots_to_cover(dpi) > max_pitch)
  }

  finest = line.dots_to_cover(dpi)
  frames = FrameCount.of(min(given, max_pitch / finest)) else return []
  var found = List<Stripes>(), strip = min(preferred, max_pitch) / frames
  while strip > finest {
    found.push(Stripes { strip, frames })
    strip -= max(strip / 8, 1)  // Widths that are closer than an eighth look much the same.
  }

  found.push(Stripes { strip: finest, frames })
  found
}
