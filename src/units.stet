// Lengths as the card maker gives them, and as the printer's dots. All of it is exact arithmetic,
// so that rounding can't make a strip a dot too fine.

const microns_per_inch = 25_400

// These two ranges are far beyond any card or printer, and keep all later arithmetic in an Int.
pub type Microns = Int where 1 <= it <= 1_000_000
pub type Dpi = Int where 1 <= it <= 10_000

// A length on the printer's grid. A meter at the highest resolution fits.
pub type Dots = Int where 1 <= it <= 400_000

// A card's size on the printer's grid.
pub data Card { width: Dots, height: Dots }

pub data Length { microns: Microns }
pub data CardSize { width: Length, height: Length }
pub data PageSize { width: Length, height: Length }

// A length that may also be 0, as a margin or an overlap may.
pub data LengthOrZero { microns: MicronsOrZero }
pub type MicronsOrZero = Int where 0 <= it <= 1_000_000

type Millimeters = Decimal(3)

// Writes a number of microns in millimeters, exactly.
pub fn microns_text(microns: Int) -> Text {
  Millimeters.units(microns).text().without_trailing_zeros()
}

// Reads a number of millimeters, with or without its unit.
fn read_microns(text: Str) -> Int? { Millimeters.read(text.trim_suffix("mm"))?.units }

pub Length is Shown {
  fn text(self) -> Text { microns_text(@microns) }
}

pub Length is FromText {
  misfit = "must be from 0.001 to 1000 millimeters, with at most three decimal places"

  fn read(text: Str) -> Length? { Length { microns: try Microns.of(try read_microns(text)) } }
}

pub CardSize is Shown {
  fn text(self) -> Text { "{@width}x{@height}" }
}

pub CardSize is FromText {
  misfit = "must be a width and a height of up to 1000 millimeters, such as 105x148"

  fn read(text: Str) -> CardSize? {
    (width, height) = text.cut('x')
    CardSize { width: try Length.read(width), height: try Length.read(try height) }
  }
}

pub PageSize is Shown {
  fn text(self) -> Text { "{@width}x{@height}" }
}

pub PageSize is FromText {
  misfit = "must be A4, Letter, or a width and a height of up to 1000 millimeters, such as 210x297"

  fn read(text: Str) -> PageSize? {
    size = try CardSize.read(match text.lower_ascii() {
      "a4" => "210x297"
      "letter" => "215.9x279.4"
      else => text
    })

    PageSize { width: size.width, height: size.height }
  }
}

pub LengthOrZero is Shown {
  fn text(self) -> Text { microns_text(@microns) }
}

pub LengthOrZero is FromText {
  misfit = "must be from 0 to 1000 millimeters, with at most three decimal places"

  fn read(text: Str) -> LengthOrZero? {
    LengthOrZero { microns: try MicronsOrZero.of(try read_microns(text)) }
  }
}

// Returns the fewest whole dots that are at least this long.
pub fn Length.dots_to_cover(self, dpi: Dpi) -> Dots {
  claim (result - 1) * 25_400 < @microns * dpi <= result * 25_400

  (@microns * dpi).ceil_div(microns_per_inch)
}

pub fn LengthOrZero.dots_to_cover(self, dpi: Dpi) -> Size {
  (@microns * dpi).ceil_div(microns_per_inch)
}

// Returns the most whole dots that fit in this length.
pub fn Length.dots_within(self, dpi: Dpi) -> Size {
  claim result * 25_400 <= @microns * dpi < (result + 1) * 25_400

  @microns * dpi / microns_per_inch
}

// Returns the fewest microns that hold so many dots.
pub fn microns_to_hold(dots: Int, dpi: Dpi) -> Int { (dots * microns_per_inch).ceil_div(dpi) }

// Returns the most microns that fit in so many dots.
pub fn microns_within(dots: Size, dpi: Dpi) -> Int { dots * microns_per_inch / dpi }

// A sheet's width or height. An overlay is wider than its card, by the slide and up to two pitches.
pub type SheetDots = Int where 0 <= it <= 1_600_000

type ExactMillimeters = Decimal(6)

// Returns the length of some dots, to the nearest millionth of a millimeter.
fn millimeters_of(dots: SheetDots, dpi: Dpi) -> ExactMillimeters {
  claim 2 * (result.units * dpi - dots * 25_400_000).abs() <= dpi

  ExactMillimeters.units((2 * dots * microns_per_inch * 1000 + dpi) / (2 * dpi))
}

// Writes a number of dots in millimeters, rounded to `places`.
pub fn millimeters(dots: SheetDots, dpi: Dpi, places: Size) -> Text {
  rounded = millimeters_of(dots, dpi).round(places, :half_up) else panic("the length is small")
  rounded.text().without_trailing_zeros()
}
