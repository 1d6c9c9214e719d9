test "lengths are read exactly, in millimeters" {
  expect Length.read(each("0.25", "0.250mm")) == Length { microns: 250 }
  expect Length.read(each("", "0", "-1", "1000.001", "0.0001", "1in")) is none
}

test "a card's size is a width and a height" {
  size = CardSize.read("105x148.5mm") else panic("that's a size")
  expect "{size}" == "105x148.5"
  expect CardSize.read(each("105", "105x", "0x10", "1x2x3")) is none
}

test "a page's size is a name in any case, or is written like a card's" {
  expect "{PageSize.read(each("A4", "a4", "210x297mm")) else panic("that's a size")}" == "210x297"
  expect "{PageSize.read(each("Letter", "LETTER")) else panic("that's a size")}" == "215.9x279.4"
  expect PageSize.read(each("", "A5", "210", "210X297", "0x297", "210x1001")) is none
}

test "a margin is a length, or 0" {
  expect LengthOrZero.read(each("0", "0.000mm")) == LengthOrZero { microns: 0 }
  expect LengthOrZero.read("5.001") == LengthOrZero { microns: 5001 }
  expect LengthOrZero.read(each("", "-1", "0.0001", "1000.001")) is none
}

test "a line of exactly six dots takes six, and a micron more takes seven" {
  expect Length { microns: 254 }.dots_to_cover(600) == 6
  expect Length { microns: 255 }.dots_to_cover(600) == 7
  expect Length { microns: 253 }.dots_within(600) == 5
  expect millimeters(6, 600, 6) == "0.254"
}
