// The declarations in a style attribute, as CSS reads them. What can't be read is refused.
import scan
import ./geometry { Refused }

const name_bytes = ascii_set_where(c => c.is_letter() or c.is_digit() or c is '-' | '_')

fn unreadable(text: Str) -> Refused {
  Refused { message: "the style can't be read at '{text.trim().first_bytes(20)}'" }
}

// Splits a style at each semicolon that's outside quotes and brackets, and leaves out comments.
fn split(style: Str) -> List<Text> {
  var input = scan.new(style), pieces = List<Text>(), piece = "", depth = 0, quote: Char? = none
  while input.next() is some(next) {
    // An escape could spell any name, or hide a quote.
    if next == '\\' { fail unreadable(style) }
    if quote is some(closing) {
      if next == closing { quote = none }
    } else if next == '/' and input.eat("*") {
      _ = input.eat_until_text("*/")
      if not input.eat("*/") { fail unreadable(style) }
      piece.add(" ")
      continue
    } else if next == ';' and depth == 0 {
      pieces.push(replace(edit piece, ""))
      continue
    } else {
      match next {
        '"' | '\'' => quote = next
        '(' => depth += 1
        ')' if depth > 0 => depth -= 1
        ')' | '[' | ']' | '{' | '}' => fail unreadable(style)
        else => {}
      }
    }

    piece.push_char(next)
  }

  if depth > 0 or quote is not none { fail unreadable(style) }
  pieces + [piece]
}

// Returns each property's value, by its name in lower case. The last one that's given wins, unless
// an earlier one is marked as important.
pub fn parse(style: Str) -> Map<Text, Text> {
  var found = Map<Text, Text>(), important = Map<Text, Text>()
  for piece in split(style) {
    if piece.is_blank() { continue }
    (written, some(rest)) = piece.cut(':') else fail unreadable(piece)
    name = written.trim().lower_ascii()
    if name.is_empty() or not name.bytes.all(byte => name_bytes.has(byte)) {
      fail unreadable(piece)
    }

    if rest.cut_last('!') is (value, some(mark)) and mark.trim().equals_no_case_ascii("important") {
      important[name] = value.trim()
    } else {
      found[name] = rest.trim()
    }
  }

  for name, value in important { found[name] = value }
  found
}

// Unlike SVG, CSS needs a digit after a decimal point.
fn is_number(text: Str) -> Bool {
  (_, fraction) = text.cut('.')
  text.to_float() is not none and (fraction else "0").get(0)?.is_digit() == true
}

// Returns whether CSS reads a transform as SVG's attribute does. A browser ignores the attribute's
// other spellings in a style, where lengths and angles need units and numbers need commas.
pub fn is_plain_transform(value: Str) -> Bool {
  calls = value.strip_suffix(")") else return false
  calls.split(')').all(call => {
    (name, some(numbers)) = call.trim().cut('(') else return false
    name is "matrix" | "scale" and numbers.split(',').all(number => is_number(number.trim()))
  })
}
