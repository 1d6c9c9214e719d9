test "a semicolon or a comment in quotes or brackets is part of the value" {
  value = each(`'a;fill:none'`, `"a';/*"`, "url(a;fill:none)")
  expect parse("fill:red;font-family:{value};")
    == Map.of_pairs([("fill", "red"), ("font-family", value)])
}

test "a style that can't be read is refused" {
  style = each(
    "fill red",
    ":red",
    "fi/**/ll:red",
    `\66ill:red`,
    "fill:red/*",
    "a:'b;fill:red",
    "a:(b;fill:red",
    "a:b);fill:red",
    `a:{;fill:red}`,
  )
  expect parse(style) fails Refused { .. }
}

table Gap | text: Str {
  nothing | ""
  spaces  | " \n\t"
  comment | "/* ; fill: 'none */"
}

table Name | written: Str | meaning: Str {
  lower    | "fill"       | "fill"
  upper    | "FILL"       | "fill"
  mixed    | "Fill-Rule"  | "fill-rule"
}

test "spelling, spaces and comments don't change what a style says" (
  declarations: List<(Name, u8, Bool, [Gap; 4])>,
) {
  pieces = declarations.map(((name, number, is_important, gaps)) => {
    [a, b, c, d] = gaps
    mark: Text = if is_important { "!{d.text}Important" } else { "" }
    "{a.text}{name.written}{b.text}:{c.text}{number}{d.text}{mark}"
  })

  found = parse(pieces.join(";"))
  for name in Name.all {
    given = declarations.filter(declaration => declaration.0.meaning == name.meaning)
    winner = given.last_where(declaration => declaration.2) else given.last()
    expect found.get(name.meaning) == winner.map(declaration => "{declaration.1}")
  }
}
