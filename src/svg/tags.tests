test "tags come with their depth and attributes" {
  found = parse(`<svg><g id = 'a"b'>words<rect x=" 1 " y=">"/></g ><path/></svg>`)
  expect found.map(tag => "{tag.name} {tag.depth}") == ["svg 0", "g 1", "rect 2", "path 1"]
  expect found[1].attributes.get("id") == `a"b`
  expect found[2].attributes.values() == ["1", ">"]
}

test "declarations and comments are skipped" {
  text =
    `<?xml version="1.0"?><!DOCTYPE svg [<!ENTITY a "b">]><svg><!-- <g> --><![CDATA[<g>]]></svg>`
  expect parse(text).map(tag => tag.name) == ["svg"]
}

test "a file that's cut short or badly nested is refused" {
  expect parse("<svg>\n<g></svg>") fails scan.ParseError { line: 2, column: 4, .. }
  whole = `<svg a="1"><!-- note --><g/></svg>`
  expect parse(whole.first_bytes(each(1..whole.size))) fails scan.ParseError { .. }
}

test "a prefix stands for the nearest namespace that's declared for it" {
  found =
    parse(`<a xmlns="1" xmlns:p="2"><p:b><p:c xmlns:p="3"><p:d/></p:c><e/></p:b><p:f/><q:g/></a>`)
  expect found.map(tag => "{tag.name}{tag.namespace else "?"}")
    == ["a1", "b2", "c3", "d3", "e1", "f2", "g?"]
}
