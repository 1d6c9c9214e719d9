// Tells the card maker what was decided for her.
import printf
import ./design { Design }
import ./units

fn millimeters(design: Design, dots: Int) -> Text { units.millimeters(dots, design.request.dpi, 2) }

// `names` has a name for each frame that was given.
pub fn summary(design: Design, names: [Text]) -> Text {
  safe_names = names.map(name => printf.replace_control_chars(name))
  stripes = design.stripes
  strip = millimeters(design, stripes.strip)
  bar = millimeters(design, stripes.bar(0).size())
  pitch = millimeters(design, stripes.pitch())
  var lines: List<Text> = [
    "Strips:  {strip} mm ({stripes.strip.with_noun("dot", "dots")} at {design.request.dpi} dpi)",
    "Overlay: {strip} mm slits and {bar} mm bars, which play every frame in {pitch} mm",
    "Frames:  {design.reel.kept.map(frame => safe_names[frame]).join(", ")}",
  ]

  if not design.reel.dropped.is_empty() {
    dropped = design.reel.dropped.map(frame => safe_names[frame]).join(", then ")
    lines.push("Dropped: {dropped} (--pitch and --slide leave room for {stripes.frames})")
  }

  lines.join("\n")
}
