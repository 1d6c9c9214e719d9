// Just enough XML for a drawing: its tags and their attributes. Text is skipped, and entities are
// left as they're written.
import scan

pub data Tag {
  name: Text,        // Without any prefix.
  namespace: Text?,  // None if the file doesn't declare one for it.
  attributes: Map<Text, Text>,
  depth: Size,   // How many elements enclose this one.
  offset: Size,  // Where it starts in the file.
}

// An element that isn't closed yet: its name as it was written, and its position among the tags.
data Open { written: Text, at: Size }

const name_bytes = ascii_set_where(c => c.is_letter() or c.is_digit() or c is ':' | '-' | '_' | '.')

fn skip_past(edit input: scan.Scanner, end: Str) {
  _ = input.eat_until_text(end)
  input.expect_token(end)
}

fn read_name(edit input: scan.Scanner) -> Text {
  name: Text = input.eat_word(name_bytes)
  if name.is_empty() { fail input.error("expected a name") }
  name
}

fn read_attributes(edit input: scan.Scanner) -> Map<Text, Text> {
  var attributes = Map<Text, Text>()
  while input.skip_to_token() is not some('/' | '>') {
    name = read_name(edit input)
    input.expect_token("=")
    quote: Str = if input.skip_to_token() == '"' { `"` } else { "'" }
    input.expect_token(quote)
    attributes[name] = input.eat_until_text(quote).trim()
    input.expect_token(quote)
  }

  attributes
}

// Skips a comment, a declaration or the like, and returns whether one came next.
fn skip_aside(edit input: scan.Scanner) -> Bool {
  for (open, close) in [("<!--", "-->"), ("<![CDATA[", "]]>"), ("<?", "?>")] {
    if input.eat(open) {
      skip_past(edit input, close)
      return true
    }
  }

  // The rest of a DOCTYPE, or of a declaration inside one, can be skipped as text.
  input.eat("<!")
}

// Returns the value that the innermost of the open elements gives to an attribute.
fn inherited(name: Str, tags: [Tag], open: [Open]) -> Text? {
  for element in reverse open {
    if tags[element.at].attributes.get(name) is some(value) { return value }
  }

  none
}

// Returns the opening tags in order, having checked that each is closed.
pub fn parse(text: Str) -> List<Tag> {
  var input = scan.new(text), tags = List<Tag>(), open = List<Open>()
  loop {
    _ = input.eat_until('<')
    offset = input.offset()
    if skip_aside(edit input) { continue }
    if input.eat("</") {
      name = read_name(edit input)
      if open.pop()?.written != name { fail input.error_at(offset, "unexpected </{name}>") }
    } else if input.eat("<") {
      written = read_name(edit input)
      attributes = read_attributes(edit input)
      (prefix, local) = written.cut(':')
      declaration: Text = if local is none { "xmlns" } else { "xmlns:{prefix}" }
      namespace = attributes.get(declaration) else inherited(declaration, tags, open)
      tags.push(Tag { name: local else written, namespace, attributes, depth: open.size, offset })
      if not input.eat("/") { open.push(Open { written, at: tags.size - 1 }) }
    } else {
      break
    }

    input.expect_token(">")
  }

  if open.last() is some(element) { fail input.error("<{element.written}> is never closed") }
  tags
}
