// A character as a reader sees it, and other ways to type what looks the same.
table Glyph | plain: Str | second: Str        | third: Str {
  letter    | "A"        | "A\u{fe0f}"        | "\u{2060}A"
  ring      | "Å"        | "A\u{30a}"         | "\u{212b}"
  accent    | "é"        | "e\u{301}"         | "e\u{341}"
  hangul    | "한"       | "\u{d558}\u{11ab}" | "\u{1112}\u{1161}\u{11ab}"
  space     | " "        | "\u{a0}"           | "\u{202f}"
  nothing   | ""         | "\u{200b}"         | "\u{feff}"
  unbroken  | ""         | "\u{ad}"           | "\u{200e}"
  control   | ""         | "\u{7f}"           | "\u{90}"
  gap       | " "        | "\t"               | "\u{2028}"
}

type Way = Int where 0 <= it <= 2

test "of the ways to type a name, only the plain one is accepted" (glyphs: List<(Glyph, Way)>) {
  var plain = "", typed = ""
  for (glyph, way) in glyphs {
    plain.add(glyph.plain)
    typed.add([glyph.plain, glyph.second, glyph.third][way])
  }

  is_tidy = not plain.is_empty() and plain.trim() == plain
  expect (Name.of(plain) is not none) == is_tidy
  expect (Name.of(typed) is not none) == (is_tidy and typed == plain)
}

// U+00A0 is a no-break space, and U+00AD a soft hyphen. An ASCII name takes a path of its own.
test "up to U+00FF, a name may have just the characters that can be seen, and a plain space" {
  start = each("A", "Å")
  for code in List.filled_by(0x100, at => Int(at)) + [0x2028, 0x2029] {
    c = Char.of(u32(code)) else never
    is_visible = code is 0x20..=0x7e | 0xa1..=0xac | 0xae..=0xff
    expect (Name.of("{start}{c}a") is not none) == is_visible
    expect (Stock.read("{start}/4{c}a") is not none) == is_visible
  }
}

test "a name can't have a line break of any kind" {
  expect Name.of(each("Ada\nLoans", "Ada\rLoans", "Ada\u{85}Loans", "Ada\u{2028}Loans")) is none
}
