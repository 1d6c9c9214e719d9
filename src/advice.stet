// Looks for a pitch at which a card that was refused its overlap can be made.
import ./design { Design, Request, promising_stripes }
import ./drawing { Drawing }
import ./layout { Batch }
import ./sheets
import ./units { Length }

// Makes the card, to see that it keeps so many frames and fits any page that was asked for.
fn works(request: Request, drawings: [Drawing], batch: Batch?, frames: Size) -> Bool {
  made = Design(request, drawings) catch _ { return false }
  if batch is some(pages) {
    _ = sheets.lay_out(made, pages) catch _ { return false }
  }

  made.frames.size >= frames
}

// `frames` is how many the refused card would have kept.
pub fn find_pitch(request: Request, drawings: [Drawing], batch: Batch?, frames: Size) -> Length? {
  claim if succeeds and result is some(pitch) {
    works(Request { ..request, pitch }, drawings, batch, frames)
  }

  card = request.card()
  for stripes in promising_stripes(request, drawings, frames) {
    if batch is some(pages) and not sheets.fits(request, card, stripes, pages) { continue }
    pitch = Length { microns: units.microns_to_hold(stripes.pitch(), request.dpi) }
    if works(Request { ..request, pitch }, drawings, batch, frames) { return pitch }
  }

  none
}
