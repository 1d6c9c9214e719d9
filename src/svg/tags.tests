test "tags come with their depth and attributes" {
  found = parse(`<svg><g id = 'a"b'>words<rect x=" 1 " y=">"/></g ><path/></svg>`)
  expect found.map(tag => "{tag.name} {tag.depth}") == ["svg 0", "g 1", "rect 2", "path 1"]
  expect found[1].attributes.get("id") == `a"b`
  expect found[2].attributes.values() == ["1", ">"]
}

test "declarations and comments are skipped" {
  text =
    `<?xml version="1.0"?><!DOCTYPE svg [<!ENTITY a "b">]><svg><!-- <g> --><![CDATA[<g>]]></svg>`
  expect parse(text).map(tag => tag.name) == ["svg"]
}

test "a file that's cut short or badly nested is refused" {
  expect parse("<svg>\n<g></svg>") fails scan.ParseError { line: 2, column: 4, .. }
  whole = `<svg a="1"><!-- note --><g/></svg>`
  expect parse(whole.first_bytes(each(1..whole.size))) fails scan.ParseError { .. }
}

test "a prefix stands for the nearest namespace that's declared for it" {
  found =
    parse(`<a xmlns="1" xmlns:p="2"><p:b><p:c xmlns:p="3"><p:d/></p:c><e/></p:b><p:f/><q:g/></a>`)
  expect found.map(tag => "{tag.name}{tag.namespace else "?"}")
    == ["a1", "b2", "c3", "d3", "e1", "f2", "g?"]
}

test "an attribute's references are replaced" {
  text =
    `<!DOCTYPE a [<!ENTITY e "fill:&#114;ed">]><a b="&e;" c="&#x41;&amp;lt;&#66;" xmlns="&e;"/>`
  expect parse(text)[0].attributes.values() == ["fill:red", "A&lt;B", "fill:red"]
  expect parse(text)[0].namespace == "fill:red"
}

test "what could add or restyle a shape out of sight is refused, with its line" {
  text = each(
    `<!DOCTYPE a [<!ENTITY e "<b/>">]><a>&e;</a>`,
    `<!DOCTYPE a [<!ENTITY e "&#60;b/>">]><a>&e;</a>`,
    `<!DOCTYPE a [<!ENTITY e SYSTEM "b.svg">]><a>&e;</a>`,
    `<!DOCTYPE a [<!ATTLIST b r CDATA "9">]><a><b/></a>`,
    `<?xml-stylesheet href="a.css"?><a/>`,
    `<a b="&unknown;"/>`,
    `<a b="&amp"/>`,
    `<a b="&#xd800;"/>`,
    `<a fill="red" fill="none"/>`,
    `<a/><a/>`,
  )
  expect parse("\n{text}") fails scan.ParseError { line: 2, .. }
}
