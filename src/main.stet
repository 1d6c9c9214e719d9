// The command. It reads the frames and saves the sheets, and no other module touches a file.
import cli
import file_changes
import io
import scan
import system
import ./advice
import ./design { Design, Request, TooMuchOverlap, Unworkable }
import ./drawing { Drawing }
import ./layout { Batch, Copies, NoRoom }
import ./report
import ./sheets
import ./stripes { FrameCount }
import ./svg/frame
import ./units { Card, CardSize, Dpi, Length, LengthOrZero, PageSize }

type FrameFiles = List<cli.File>
  where FrameCount.of(it.size) is not none, "needs from 2 to 400,000 files"

// Interleaves frames into a picture that moves when a striped transparency slides across it. Each
// FRAME is an SVG file of filled shapes. Lengths are in millimeters.
data Options {
  frames: FrameFiles,
  card: CardSize,  // the card's width and height, such as 105x148
  line: Length,    // the finest line that the printer makes reliably
  out: cli.File,   // the folder to save the sheets in
  dpi: Dpi = 600,  // the printer's dots per inch
  // the most for a slit and a bar together
  // (default: card width / 80, or up to width / 40 if that saves frames)
  pitch: Length?,
  slide: Length = Length { microns: 10_000 },  // how far the overlay moves as the card opens
  // how far each bar grows on both sides, to stop ghosting
  overlap: LengthOrZero = LengthOrZero { microns: 0 },
  // lay the sheets out on A4, Letter or WxH pages, with marks to cut and line up by
  page: PageSize?,
  margin: LengthOrZero?,  // the edge of the page that the printer can't reach (default: 5)
  copies: Copies?,        // how many cards to make, or one if left out
} where page is not none or (margin is none and copies is none), "--margin and --copies need --page"

Options is cli.Cli {
  frames as "FRAME"
  card as "--card WxH"
  line as "--line MM"
  out as "-o --out FOLDER"
  pitch as "--pitch MM"
  slide as "--slide MM"
  overlap as "--overlap MM"
  page as "--page SIZE"
  margin as "--margin MM"
}

const default_margin = LengthOrZero { microns: 5000 }

fn Options.batch(self) -> Batch? {
  Batch { page: try @page, margin: @margin else default_margin, copies: @copies else 1 }
}

// Only `save` changes a file.
claim never uses files except [files.read, save]

type Failure = bad_input(Text) | write_failed(Text)

fn read_frame(file: cli.File, card: Card) -> Drawing {
  frame.parse(io.read_text(file.path()), card) catch e {
    fail Failure.bad_input(match e {
      io.Error(unread) => unread.unquoted()
      scan.ParseError(bad) => "{file.text()}:{bad.line}:{bad.column}: {bad.message}"
    })
  }
}

fn sheet_path(out: Path, name: Str) -> Path { "{out}/{name}" }

fn check_not_a_frame(out: Path, name: Str, frames: [cli.File]) {
  claim if succeeds {
    every given in frames {
      io.is_same_file(sheet_path(out, name), given.path()) returned false
    }
  }

  for given in frames {
    if io.is_same_file(sheet_path(out, name), given.path()) {
      fail Failure.bad_input("{name} would replace the frame {given.text()}")
    }
  }
}

// All the sheets are written before any is put in place, so that a full disk can't leave a new
// picture beside an old overlay. Each has a batch of its own, since a batch that has grown to 64
// MiB is put in place as soon as it's given another file.
fn save(out: Path, unsaved: [(Text, Text)], frames: [cli.File]) {
  claim before file_changes.SaveBatch.stage(_, _, staged, _, _) {
    check_not_a_frame(out, staged, frames) returned _
  }

  claim before io.Folder.open_or_create(opened) { opened == out }

  // The later sheets go to the same folder, and are checked against the same frames.
  claim before save(rest_out, _, rest_frames) { rest_out == out and rest_frames == frames }
  claim never uses files except [
    files.read,
    io.Folder.open_or_create,
    file_changes.save_many,
    file_changes.SaveBatch.stage,
  ]

  (name, text) = unsaved.first() else return
  check_not_a_frame(out, name, frames)
  folder = io.Folder.open_or_create(out)
  file_changes.save_many(batch => {
    batch.stage(folder, name, file_changes.SaveOptions { mode: 0o666 }, add => add(text))
    save(out, unsaved[1..], frames)
  })
}

fn run(options: Options) {
  // The sheets go where they were asked for, and are checked against every frame that was given.
  claim before save(out, _, frames) { out == options.out.path() and frames == options.frames }

  request = Request {
    size: options.card,
    line: options.line,
    dpi: options.dpi,
    pitch: options.pitch,
    slide: options.slide,
    overlap: options.overlap,
  }

  card = request.card()
  drawings = options.frames.map(file => read_frame(file, card))
  design = Design(request, drawings) catch TooMuchOverlap(found) {
    pitch = advice.find_pitch(request, drawings, options.batch(), found.frames)
    fail Failure.bad_input(report.too_much_overlap(found, pitch))
  }

  pages = options.batch().map(batch => layout.lay_out(design.plan(), batch))
  (picture, overlay) = match pages {
    some(laid) => (sheets.picture_page(design, laid), sheets.overlay_page(design, laid))
    none => (sheets.bare_picture(design), sheets.bare_overlay(design))
  }

  files: List<(Text, Text)> = [
    ("picture.svg", picture),
    ("overlay.svg", overlay),
    ("preview.svg", sheets.preview(design)),
    ("details.svg", sheets.details(design)),
  ]

  save(options.out.path(), files, options.frames) catch io.Error(e) {
    fail Failure.write_failed(e.unquoted())
  }

  Console.print(report.summary(design, pages, options.frames.map(file => "{file.text()}")))
}

fn report_error(exit_code: u8, message: Str) -> u8 {
  io.report(exit_code, "stripes: {system.unquoted_line(message)}")
}

fn main() -> u8 {
  options = cli.read<Options>("stripes") catch e { return cli.report(e) }
  run(options) catch e {
    return match e {
      Unworkable(reason) => report_error(2, reason.message)
      NoRoom(needed) => report_error(2, report.no_room(needed))
      Failure(:bad_input(message)) => report_error(2, message)
      Failure(:write_failed(message)) => report_error(3, message)
    }
  }

  0
}
