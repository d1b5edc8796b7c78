// A character as a reader sees it, and other ways to type what looks the same.
table Glyph | plain: Str | second: Str        | third: Str {
  letter    | "A"        | "A\u{fe0f}"        | "\u{2060}A"
  ring      | "Å"        | "A\u{30a}"         | "\u{212b}"
  accent    | "é"        | "e\u{301}"         | "e\u{341}"
  hangul    | "한"       | "\u{d558}\u{11ab}" | "\u{1112}\u{1161}\u{11ab}"
  space     | " "        | "\u{a0}"           | "\u{202f}"
  nothing   | ""         | "\u{200b}"         | "\u{feff}"
  unbroken  | ""         | "\u{ad}"           | "\u{200e}"
}

type Way = Int where 0 <= it <= 2

test "of the ways to type a name, only the plain one is accepted" (glyphs: List<(Glyph, Way)>) {
  var plain = "", typed = ""
  for (glyph, way) in glyphs {
    plain.add(glyph.plain)
    typed.add([glyph.plain, glyph.second, glyph.third][way])
  }

  is_tidy = not plain.is_empty() and plain.trim() == plain
  expect (Name.of(plain) is not none) == is_tidy
  expect (Name.of(typed) is not none) == (is_tidy and typed == plain)
}
