fn without_spaces(text: Str) -> Text { unicode.words(text).join("") }

test "narrow letters take less room" {
  expect Font.speech.width("illicit") < Font.speech.width("mummy")
  expect Font.speech.width("Hello") == 30
  expect Font.speech.width("œœœ") > Font.speech.width("mmm")
}

test "wraps at spaces and paragraphs, and splits a word that's too wide" {
  expect Font.speech.wrap("Hello there you\nHi", 70) == ["Hello there", "you", "Hi"]
  expect Font.speech.wrap("mmmmmmm", 45) == ["mmmm", "mmm"]
  expect Font.speech.wrap("こんにちは世界", 55) == ["こんにち", "は世界"]
  expect Font.speech.wrap("", 70) == []
}

test "one character that's wider than a row is split too" {
  text = each("a" + "\u{200d}".repeat(250), "👩\u{200d}".repeat(20))
  rows = Font.heading.wrap(text, 140)
  expect rows.join("") == text and rows.all(row => Font.heading.width(row) <= 140)
}

test "shortens only what doesn't fit" {
  expect Font.speech.shorten("Hello", 30) == "Hello"
  expect Font.speech.shorten("Hello there", 47) == "Hello…"
}

test "wrapping loses nothing, and every row fits" (words: List<Text>, font: Font) {
  text = words.join(" ")
  rows = font.wrap(text, 140)
  expect without_spaces(rows.join("")) == without_spaces(text)
  for row in rows { expect font.width(row) <= 140 }
  expect font.width(font.shorten(text, 140)) <= 140
}
