fn alike(a: Str, b: Str) -> Bool {
  answer = are_alike(spelling(a), spelling(b))
  expect are_alike(spelling(b), spelling(a)) == answer
  answer
}

test "titles that differ only in spacing or punctuation are alike" {
  (a, b) = each(
    ("Now Here", "Nowhere"),
    ("Don't Stop!", "Dont stop"),
    ("Don't", "Don\u{2bc}t"),
    ("I Want You Back", "I Want You (Back)"),
    ("I Want (You) Back", "I Want You [Back]"),
    ("Rain Again", "Rain (Again"),
    ("Rain Again", "Rain) Again"),
    ("봄날", "「봄날」"),
    ("봄 날", "봄\u{3164}날"),
    ("봄·날", "봄ㆍ날"),
    ("ㅋㅋㅠㅠ", "ㅋㅋ ㅠㅠ"),
  )
  expect alike(a, b)
}

test "a part in any kind of brackets can be left out" {
  pair = each(
    "()",
    "[]",
    "\{\}",
    "<>",
    "（）",
    "＜＞",
    "【】",
    "〈〉",
    "《》",
    "「」",
    "『』",
    "〔〕",
    "«»",
    "‹›",
    "≪≫",
  )
  [open, close] = pair.char_list() else panic("the test gives a pair")
  expect alike("봄날", "봄날 {open}Live{close}")
  expect alike("봄날", "{open}Live{close} 봄날")
  expect alike("봄날 (Remix)", "봄{open}Live {open}2026{close} Seoul{close}날")
  expect not alike("봄날", "봄날 {open}Live{close} 꿈")
}

test "each part in brackets is read or left out by itself" {
  (a, b) = each(
    ("I Want You Back", "I Want You (Back) (Live)"),
    ("I Want You Back [Remix]", "I Want You (Back [Live])"),
    ("Rain Again", "Rain (I <3 You) Again"),
    ("Rain Again", "Rain (Live] Again"),
    ("Rain", "Rain (Live"),
  )
  expect alike(a, b)
}

test "titles that differ in a letter or a digit outside brackets aren't alike" {
  (a, b) = each(
    ("Rain", "Rain Again"),
    ("Rain", "Rani"),
    ("Rain 1", "Rain 2"),
    ("Rain (Live)", "Snow (Live)"),
    ("Rain (Live) Again (2026)", "Rain"),
    ("Rain (Live Again)", "Rain Live"),
    ("봄날", "봄밤"),
    ("Mưa", "Mua"),
    ("♡", "Love ♡"),
  )
  expect not alike(a, b)
}

test "titles with a hundred parts each are compared without trying every way to read them" {
  parts = "(la) ".repeat(100)
  expect not alike("{parts} one", "{parts} two")
}

test "no punctuation, space or invisible character in Unicode tells two titles apart" {
  for code in 0..0x20000 {
    character = Char.of(u32(code)) else continue
    label = unicode.category(character).label
    if label.starts_with("P") or label.starts_with("Z") or unicode.is_default_ignorable(character) {
      expect alike("봄{character}날", "봄날")
    }
  }
}

// Unicode calls these letters, but they look like dashes, bars, dots and apostrophes.
test "no stroke that belongs to no alphabet, and no loose Hangul stroke, tells two titles apart" {
  for code in 0..0x20000 {
    character = Char.of(u32(code)) else continue
    is_stroke = "ㅡㅣㆍ".chars.any(stroke => exact_key("{stroke}") == exact_key("{character}"))
      or (unicode.category(character).label == "Lm" and unicode.script(character) == :common)
    if is_stroke { expect alike("봄{character}날", "봄-날") }
  }
}

test "no letter in Unicode is told apart from its capital or its small form" {
  for code in 0..0x20000 {
    character = Char.of(u32(code)) else continue
    title = "a{character}b"
    for other in [unicode.upper("{character}"), unicode.lower("{character}")] {
      if other != "{character}" { expect alike(title, "a{other}b") }
    }
  }
}

test "a Hangul stroke still counts as a vowel" {
  expect alike("ㅋㅡ ㅋㅣ", "ㅋ ㅡ ㅋ ㅣ")
  expect not alike("비", each("ㅂ", "브"))
}
