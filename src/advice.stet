// Looks for a pitch at which a card that was refused its overlap can be made.
import ./design { Design, Plan, Request, promising_stripes }
import ./drawing { Drawing }
import ./layout { Batch }
import ./units { Length }

// Returns whether a card can be laid out on any page that was asked for.
fn fits(plan: Plan, batch: Batch?) -> Bool {
  wanted = batch else return true
  _ = layout.lay_out(plan, wanted) catch _ { return false }
  true
}

// Makes the card, to see that it keeps so many frames and fits its page.
fn works(request: Request, drawings: [Drawing], batch: Batch?, frames: Size) -> Bool {
  made = Design(request, drawings) catch _ { return false }
  made.frames.size >= frames and fits(made.plan(), batch)
}

// `frames` is how many the refused card would have kept.
pub fn find_pitch(request: Request, drawings: [Drawing], batch: Batch?, frames: Size) -> Length? {
  claim if succeeds and result is some(pitch) {
    works(Request { ..request, pitch }, drawings, batch, frames)
  }

  card = request.card()
  for stripes in promising_stripes(request, drawings, frames) {
    if not fits(Plan { request, card, stripes }, batch) { continue }
    pitch = Length { microns: units.microns_to_hold(stripes.pitch(), request.dpi) }
    if works(Request { ..request, pitch }, drawings, batch, frames) { return pitch }
  }

  none
}
