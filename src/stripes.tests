const six_dots = Length { microns: 254 }

test "strips go to the frames in turn" {
  stripes = Stripes { strip: 2, frames: 3 }
  expect List.filled_by(8, column => stripes.frame_at(column)) == [0, 0, 1, 1, 2, 2, 0, 0]
  expect stripes.bar(1) == Span { start: 8, end: 12 }
}

test "a bar grows by the overlap on both sides" {
  stripes = Stripes { strip: 5, frames: 3, overlap: 2 }
  expect [stripes.bar(0), stripes.bar(1)]
    == [Span { start: 3, end: 17 }, Span { start: 18, end: 32 }]
  expect stripes.slit() == 1 and stripes.pitch() == 15
}

test "the candidates run from the widest strips that fit to the printer's line" {
  expect candidates(4, six_dots, 600, 35, 35).map(found => found.strip) == [8, 7, 6]
  expect candidates(4, six_dots, 600, 24, 24) == [Stripes { strip: 6, frames: 4 }]
}

test "frames give way before the printer's line does" {
  expect candidates(4, six_dots, 600, 23, 23)
    == [Stripes { strip: 7, frames: 3 }, Stripes { strip: 6, frames: 3 }]
  expect candidates(4, six_dots, 600, 12, 12) == [Stripes { strip: 6, frames: 2 }]
  expect candidates(4, six_dots, 600, 11, 11).is_empty()
}

test "the preferred pitch gives way before a frame does" {
  expect candidates(4, six_dots, 600, 99, 30).map(found => found.strip) == [7, 6]
  expect candidates(4, six_dots, 600, 99, 10) == [Stripes { strip: 6, frames: 4 }]
}

test "a span is caught if counting its columns says so" {
  strip = each(1..=5)
  overlap = each(0..=(strip - 1) / 2)
  stripes = Stripes { strip, frames: each(2..=3), overlap }
  (frame, least) = (each(0..stripes.frames), each(1..=strip - 2 * overlap))
  for start in 0..15 {
    for size in 0..20 {
      shown = List.filled_by(size, at => {
        stripes.frame_at(start + at) == frame and overlap <= (start + at) % strip < strip - overlap
      })

      is_caught = shown.split_where(is_shown => not is_shown).any(piece => piece.size >= least)
      expect stripes.catches(frame, Span { start, end: start + size }, least) == is_caught
    }
  }
}
