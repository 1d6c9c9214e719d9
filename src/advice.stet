// Looks for a pitch at which a card that was refused its overlap can be made. Making a card is
// slow, so it first finds the strips that are likely to be picked, and leaves out those that don't
// fit the page. Then it makes the card at each of their pitches, until one works.
import ./design { Design, Plan, Request, Trial }
import ./drawing { Drawing }
import ./layout { Batch }
import ./lost/rows { Rows }
import ./reel { Differences, cut_to }
import ./stripes { FrameCount, Stripes, candidates }
import ./units { Length }

// Returns patterns that allow the overlap, and that would be picked if they just filled the pitch,
// since no finer strips lose less. They come finest first, with `fewest` frames and then with as
// many as any pitch has room for.
fn promising_stripes(request: Request, drawings: [Drawing], fewest: FrameCount) -> List<Stripes> {
  (card, limits) = (request.card(), request.limits())
  longest = Request { ..request, pitch: request.slide }.max_pitch(card)
  most = min(drawings.size, longest / limits.line)
  needed = limits.line + 2 * request.overlap.dots_to_cover(request.dpi)
  given = drawings.map(drawing => drawing.render(card))
  differences = Differences(given)
  var found = List<Stripes>()
  for count in Set.of([fewest, most]) {
    // A pitch with room for one more frame would be given it.
    max_pitch = if count == most { longest } else { (count + 1) * limits.line - 1 }
    if count * needed > max_pitch { continue }
    rows = cut_to(count, copy differences).kept.map(frame => Rows(given[frame], limits))
    var least = Int.max_value()
    for stripes in candidates(count, request.line, request.dpi, max_pitch, max_pitch).reversed() {
      lost = Trial(stripes, rows).dots_lost
      if lost <= least and stripes.strip >= needed { found.push(stripes) }
      least = min(least, lost)
    }
  }

  found
}

// Returns whether a card can be laid out on any page that was asked for.
fn fits(plan: Plan, batch: Batch?) -> Bool {
  wanted = batch else return true
  _ = layout.lay_out(plan, wanted) catch _ { return false }
  true
}

// Makes the card, to see that it keeps so many frames and fits its page.
fn works(request: Request, drawings: [Drawing], batch: Batch?, frames: Size) -> Bool {
  made = Design(request, drawings) catch _ { return false }
  made.frames.size >= frames and fits(made.plan(), batch)
}

// `frames` is how many the refused card would have kept.
pub fn find_pitch(request: Request, drawings: [Drawing], batch: Batch?, frames: Size) -> Length? {
  claim if succeeds and result is some(pitch) {
    works(Request { ..request, pitch }, drawings, batch, frames)
  }

  card = request.card()
  for stripes in promising_stripes(request, drawings, frames) {
    if not fits(Plan { request, card, stripes }, batch) { continue }
    pitch = Length { microns: units.microns_to_hold(stripes.pitch(), request.dpi) }
    if works(Request { ..request, pitch }, drawings, batch, frames) { return pitch }
  }

  none
}
