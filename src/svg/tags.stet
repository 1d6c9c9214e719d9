// Just enough XML for a drawing: its tags and their attributes. Text is skipped, and entities are
// left as they're written.
import scan

// `depth` is how many elements enclose this one, and `offset` is where it starts in the file.
pub data Tag { name: Text, attributes: Map<Text, Text>, depth: Size, offset: Size }

const name_bytes = ascii_set_where(c => c.is_letter() or c.is_digit() or c is ':' | '-' | '_' | '.')

fn skip_past(edit input: scan.Scanner, end: Str) {
  _ = input.eat_until_text(end)
  input.expect_token(end)
}

fn read_name(edit input: scan.Scanner) -> Text {
  name: Text = input.eat_word(name_bytes)
  if name.is_empty() { fail input.error("expected a name") }
  name
}

fn read_attributes(edit input: scan.Scanner) -> Map<Text, Text> {
  var attributes = Map<Text, Text>()
  while input.skip_to_token() is not some('/' | '>') {
    name = read_name(edit input)
    input.expect_token("=")
    quote: Str = if input.skip_to_token() == '"' { `"` } else { "'" }
    input.expect_token(quote)
    attributes[name] = input.eat_until_text(quote).trim()
    input.expect_token(quote)
  }

  attributes
}

// Skips a comment, a declaration or the like, and returns whether one came next.
fn skip_aside(edit input: scan.Scanner) -> Bool {
  for (open, close) in [("<!--", "-->"), ("<![CDATA[", "]]>"), ("<?", "?>")] {
    if input.eat(open) {
      skip_past(edit input, close)
      return true
    }
  }

  // The rest of a DOCTYPE, or of a declaration inside one, can be skipped as text.
  input.eat("<!")
}

// Returns the opening tags in order, having checked that each is closed.
pub fn parse(text: Str) -> List<Tag> {
  var input = scan.new(text), tags = List<Tag>(), open = List<Text>()
  loop {
    _ = input.eat_until('<')
    offset = input.offset()
    if skip_aside(edit input) { continue }
    if input.eat("</") {
      name = read_name(edit input)
      if open.pop() != name { fail input.error_at(offset, "unexpected </{name}>") }
    } else if input.eat("<") {
      name = read_name(edit input)
      tags.push(Tag { name, attributes: read_attributes(edit input), depth: open.size, offset })
      if not input.eat("/") { open.push(name) }
    } else {
      break
    }

    input.expect_token(">")
  }

  if open.last() is some(name) { fail input.error("<{name}> is never closed") }
  tags
}
