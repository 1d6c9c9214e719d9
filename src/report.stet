// Tells the card maker what was decided for her.
import printf
import ./design { Design, TooMuchOverlap }
import ./layout { Grid, Layout, NoRoom }
import ./lost/details { Detail }
import ./units { Length, Microns }

const details_per_frame = 5

fn millimeters(design: Design, dots: Int) -> Text { units.millimeters(dots, design.request.dpi, 2) }

fn describe(design: Design, detail: Detail) -> Text {
  (across, down) = (detail.area.across, detail.area.down)
  size = "{millimeters(design, across.size())} x {millimeters(design, down.size())} mm"
  corner = "{millimeters(design, across.start)} across, {millimeters(design, down.start)} down"
  "{size} at {corner} {detail.cause.description}"
}

fn detail_lines(design: Design, names: [Text]) -> List<Text> {
  total = design.lost.sum(lost => lost.size)
  if total == 0 { return ["Details: none found too narrow to survive"] }

  var lines: List<Text> = ["Details: {total} too narrow to survive, ringed in details.svg"]
  for place, lost in design.lost {
    name = names[design.reel.kept[place]]
    listed = lost.first_items(details_per_frame)
    for detail in listed { lines.push("  {name}: {describe(design, detail)}") }
    if lost.size > listed.size { lines.push("  {name}: and {lost.size - listed.size} more") }
  }

  lines
}

fn print_run(grid: Grid, file: Str) -> Text { "{grid.sheets()} of {file} ({grid.count} to a page)" }

fn page_lines(design: Design, pages: Layout) -> List<Text> {
  (pictures, overlays) = (pages.pictures, pages.overlays)
  picture = millimeters(design, pictures.piece.width)
  overlay = millimeters(design, overlays.piece.width)
  [
    "Page:    {pictures.batch.page.width} x {pictures.batch.page.height} mm",
    "Print:   {print_run(pictures, "picture.svg")} and {print_run(overlays, "overlay.svg")}",
    "Measure: {picture} mm between a picture's cut marks, {overlay} mm between an overlay's",
  ]
}

// `names` has a name for each frame that was given.
pub fn summary(design: Design, pages: Layout?, names: [Text]) -> Text {
  safe_names = names.map(name => printf.replace_control_chars(name))
  stripes = design.stripes
  strip = millimeters(design, stripes.strip)
  slit = millimeters(design, stripes.slit())
  bar = millimeters(design, stripes.bar(0).size())
  pitch = millimeters(design, stripes.pitch())
  var lines: List<Text> = [
    "Strips:  {strip} mm ({stripes.strip.with_noun("dot", "dots")} at {design.request.dpi} dpi)",
    "Overlay: {slit} mm slits and {bar} mm bars, which play every frame in {pitch} mm",
    "Frames:  {design.reel.kept.map(frame => safe_names[frame]).join(", ")}",
  ]

  if not design.reel.dropped.is_empty() {
    dropped = design.reel.dropped.map(frame => safe_names[frame]).join(", then ")
    lines.push("Dropped: {dropped} (--pitch and --slide leave room for {stripes.frames})")
  }

  lines.append(detail_lines(design, safe_names))
  if pages is some(laid) { lines.append(page_lines(design, laid)) }
  lines.join("\n")
}

// Says what size of page would do, written as `--page` takes it.
pub fn no_room(needed: NoRoom) -> Text {
  size = "{units.microns_text(needed.width)}x{units.microns_text(needed.height)}"
  problem = "an overlay and its marks don't fit on --page either way round. They need {size} mm"
  if Microns.of(max(needed.width, needed.height)) is not none { return problem }
  "{problem}, which is more than --page takes, so try a smaller --card, --slide or --margin"
}

// Says how much overlap would do, and any pitch that allows it all, written as the options take
// them.
pub fn too_much_overlap(found: TooMuchOverlap, pitch: Length?) -> Text {
  problem = "--overlap would leave the slits closed, or finer than --line"
  (strip, most) = (found.strip.with_noun("dot", "dots"), units.microns_text(found.most))
  advice = pitch.map(named => "Try --pitch {named}") else "No --pitch was found that allows it"
  "{problem}. Strips of {strip} allow at most {most} mm. {advice}"
}
