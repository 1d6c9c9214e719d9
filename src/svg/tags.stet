// Just enough XML for a drawing: its tags and their attributes. Text is skipped.
import scan

pub data Tag {
  name: Text,        // Without any prefix.
  namespace: Text?,  // None if the file doesn't declare one for it.
  attributes: Map<Text, Text>,
  depth: Size,   // How many elements enclose this one.
  offset: Size,  // Where it starts in the file.
}

// An element that isn't closed yet: its name as it was written, and its position among the tags.
data Open { written: Text, at: Size }

const name_bytes = ascii_set_where(c => c.is_letter() or c.is_digit() or c is ':' | '-' | '_' | '.')

type Entities = Map<Text, Text>

const predefined: Entities =
  Map.of_pairs([("lt", "<"), ("gt", ">"), ("amp", "&"), ("quot", `"`), ("apos", "'")])

fn skip_past(edit input: scan.Scanner, end: Str) {
  _ = input.eat_until_text(end)
  input.expect_token(end)
}

fn read_name(edit input: scan.Scanner) -> Text {
  name: Text = input.eat_word(name_bytes)
  if name.is_empty() { fail input.error("expected a name") }
  name
}

// Returns the text that `&name;` stands for.
fn reference(name: Str, entities: Entities) -> Text? {
  number = name.strip_prefix("#") else return entities.get(name)
  code = try if number.strip_prefix("x") is some(hex) {
    hex.parse_digits(16)
  } else {
    number.parse_digits(10)
  }

  "{try Char.of(try u32.of(code))}"
}

// Reads a value in quotes, and puts in what its references stand for.
fn read_quoted(edit input: scan.Scanner, entities: Entities) -> Text {
  quote: Str = if input.skip_to_token() == '"' { `"` } else { "'" }
  input.expect_token(quote)
  offset = input.offset()
  var rest = scan.new(input.eat_until_text(quote))
  input.expect_token(quote)

  var value: Text = rest.eat_until('&')
  while rest.eat("&") {
    name = rest.eat_until(';')
    meaning = if rest.eat(";") { reference(name, entities) } else { none }
    value.add(meaning else fail input.error_at(offset, "'&{name.first_bytes(12)}' isn't an entity"))
    value.add(rest.eat_until('&'))
  }

  value
}

fn read_attributes(edit input: scan.Scanner, entities: Entities) -> Map<Text, Text> {
  var attributes = Map<Text, Text>()
  while input.skip_to_token() is not some('/' | '>') {
    name = read_name(edit input)
    if attributes.has(name) { fail input.error("{name} is given twice") }
    input.expect_token("=")
    value = read_quoted(edit input, entities)
    attributes[name] = value.trim()
  }

  attributes
}

// Text between tags is skipped, so an entity that could hold a shape has to be refused.
fn read_entity(edit input: scan.Scanner, edit entities: Entities) {
  name = read_name(edit input)
  value = read_quoted(edit input, predefined)
  if value.has('<') or value.has('&') { fail input.error("the entity {name} has to be plain text") }
  _ = entities.get_or_insert(name, value)
}

// Skips a comment, a declaration or the like, and returns whether one came next.
fn skip_aside(edit input: scan.Scanner) -> Bool {
  // These two can change how any shape looks.
  for refused in ["<?xml-stylesheet", "<!ATTLIST"] {
    if input.rest.starts_with(refused) {
      fail input.error("{refused}> isn't supported, so save styles as attributes")
    }
  }

  for (open, close) in [("<!--", "-->"), ("<![CDATA[", "]]>"), ("<?", "?>")] {
    if input.eat(open) {
      skip_past(edit input, close)
      return true
    }
  }

  // The rest of a DOCTYPE, or of a declaration inside one, can be skipped as text.
  input.eat("<!")
}

// Returns the value that the innermost of the open elements gives to an attribute.
fn inherited(name: Str, tags: [Tag], open: [Open]) -> Text? {
  for element in reverse open {
    if tags[element.at].attributes.get(name) is some(value) { return value }
  }

  none
}

// Returns the opening tags in order, having checked that each is closed.
pub fn parse(text: Str) -> List<Tag> {
  var input = scan.new(text), tags = List<Tag>(), open = List<Open>()
  var entities = copy predefined
  loop {
    _ = input.eat_until('<')
    offset = input.offset()
    if input.eat("<!ENTITY") {
      read_entity(edit input, edit entities)
      continue
    }

    if skip_aside(edit input) { continue }
    if input.eat("</") {
      name = read_name(edit input)
      if open.pop()?.written != name { fail input.error_at(offset, "unexpected </{name}>") }
    } else if input.eat("<") {
      written = read_name(edit input)
      if open.is_empty() and not tags.is_empty() {
        fail input.error_at(offset, "<{written}> comes after the end of the drawing")
      }

      attributes = read_attributes(edit input, entities)
      (prefix, local) = written.cut(':')
      declaration: Text = if local is none { "xmlns" } else { "xmlns:{prefix}" }
      namespace = attributes.get(declaration) else inherited(declaration, tags, open)
      tags.push(Tag { name: local else written, namespace, attributes, depth: open.size, offset })
      if not input.eat("/") { open.push(Open { written, at: tags.size - 1 }) }
    } else {
      break
    }

    input.expect_token(">")
  }

  if open.last() is some(element) { fail input.error("<{element.written}> is never closed") }
  tags
}
