fn without_spaces(text: Str) -> Text { unicode.words(text).join("") }

test "narrow letters take less room" {
  expect Font.speech.width("illicit") < Font.speech.width("mummy")
  expect Font.speech.width("Hello") == 30
  expect Font.speech.width("œœœ") > Font.speech.width("mmm")
}

test "wraps at spaces and paragraphs, and splits a word that's too wide" {
  expect Font.speech.wrap("Hello there you\nHi", 70) == ["Hello there", "you", "Hi"]
  expect Font.speech.wrap("mmmmmmm", 45) == ["mmmm", "mmm"]
  expect Font.speech.wrap("こんにちは世界", 55) == ["こんにち", "は世界"]
  expect Font.speech.wrap("", 70) == []
}

test "one character that's wider than a row is split too" {
  text = each("a" + "\u{200d}".repeat(250), "👩\u{200d}".repeat(20))
  rows = Font.heading.wrap(text, 140)
  expect rows.join("") == text and rows.all(row => Font.heading.width(row) <= 140)
}

test "a list breaks after its commas, and inside only an item that's too wide" {
  expect Font.badge.wrap_at_commas("if key, once, set free", 90) == ["if key, once,", "set free"]
  expect Font.badge.wrap_at_commas("once, set mmmmmmmmmm, if a, if key", 71)
    == ["once,", "set mmmmm", "mmmmm, if a,", "if key"]
  expect Font.badge.wrap_at_commas("", 90) == []
}

test "a list loses nothing, its rows fit, and an item that fits is whole" (lengths: List<u8>) {
  items = List.filled_by(lengths.size, at => {
    "set {at}_{"n".repeat(lengths[at] % 30)}{if at + 1 < lengths.size { "," } else { "" }}"
  })

  rows = Font.badge.wrap_at_commas(items.join(" "), 136)
  expect without_spaces(rows.join("")) == without_spaces(items.join(""))
  for row in rows { expect Font.badge.width(row) <= 136 }
  for item in items {
    if Font.badge.width(item) <= 136 { expect rows.any(row => row.contains(item)) }
  }
}

test "shortens only what doesn't fit" {
  expect Font.speech.shorten("Hello", 30) == "Hello"
  expect Font.speech.shorten("Hello there", 47) == "Hello…"
}

test "wrapping loses nothing, and every row fits" (words: List<Text>, font: Font) {
  text = words.join(" ")
  rows = font.wrap(text, 140)
  expect without_spaces(rows.join("")) == without_spaces(text)
  for row in rows { expect font.width(row) <= 140 }
  expect font.width(font.shorten(text, 140)) <= 140
}

// Noto Color Emoji draws each of these 1.25 times as wide as the font's size.
test "a row of hearts or keycaps fits as it's drawn" {
  emoji = each("❤\u{fe0f}", "1\u{fe0f}\u{20e3}")
  for row in Font.reply.wrap(emoji.repeat(30), 136) { expect 15 * row.count(emoji) <= 136 }
}

// U+0092 is what an apostrophe from Windows-1252 becomes if it's converted as Latin-1.
test "a stray control character takes room, since it's drawn as a box" {
  expect Font.speech.width("I\u{92}m") > Font.speech.width("I'm")
}

// The tests above measure rows as the code does, so this one holds the measure up to Unicode's
// data.
test "whatever is drawn is given room, and an emoji is given an emoji's" {
  for code in 0..0x11_0000 {
    c = Char.of(u32(code)) else continue
    category = unicode.category(c)
    is_part_of_another = category is :nonspacing_mark | :enclosing_mark | :format
      or (unicode.script(c) is :hangul and unicode.char_width(c) == 0)
    if not is_part_of_another { expect char_width(c) > 0 }

    // After a variation selector, what's otherwise a narrow sign or a digit is a picture.
    picture = "{c}\u{fe0f}"
    if unicode.display_width(picture) > unicode.char_width(c) {
      expect Font.reply.width(picture) >= 15
    }
  }
}
