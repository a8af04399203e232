// Measures and wraps text, in pixels. SVG has no wrapping of its own, so the sheets ask for
// Helvetica or a font with the same widths, such as Arial.
import unicode

pub table Font | size: Int | row_height: Int | is_bold: Bool {
  title        | 24        | 30              | true
  heading      | 12        | 16              | true
  speech       | 13        | 17              | false
  reply        | 12        | 16              | false
  note         | 11        | 15              | false
  badge        | 10        | 14              | true
}

// Helvetica's widths from the space to the tilde, in thousandths of the font's size.
const ascii_widths: List<Int> = [
  278, 278, 355, 556, 556, 889, 667, 191, 333, 333, 389, 584, 278, 333, 278, 278,
  556, 556, 556, 556, 556, 556, 556, 556, 556, 556, 278, 278, 584, 584, 584, 556,
  1015, 667, 667, 722, 722, 667, 611, 778, 722, 278, 500, 667, 556, 833, 722, 778,
  667, 778, 722, 667, 611, 722, 667, 944, 667, 667, 611, 278, 278, 278, 469, 556,
  333, 556, 556, 500, 556, 556, 278, 556, 556, 222, 222, 500, 222, 833, 556, 556,
  556, 556, 333, 500, 278, 556, 500, 722, 500, 500, 500, 334, 260, 334, 584,
]

const bold_extra = 56

// Outside ASCII this is a generous guess, since a short row does less harm than one that spills.
fn char_width(c: Char) -> Int {
  if c is ' '..='~' { return ascii_widths[Int(c) - Int(' ')] }
  if c is '‘' | '’' | '“' | '”' | '·' { return 333 }
  if c is 'æ' | 'œ' | 'ф' | 'ш' | 'щ' | 'љ' | 'њ' { return 950 }
  if c is '\u{fe0f}' { return 1000 }  // It widens the sign or digit before it into an emoji.
  match unicode.char_width(c) {
    0 if unicode.category(c) is :control | :unassigned => 1000  // It's drawn as a box or as U+FFFD.
    0 => 0
    2 => if unicode.is_letter(c) { 1000 } else { 1300 }
    else => if unicode.is_lower(c) { 750 } else { 1000 }
  }
}

// In thousandths of a pixel.
fn Font.fine_width(self, text: Str) -> Int {
  var total = 0
  for c in text.chars {
    total += char_width(c) + if @is_bold { bold_extra } else { 0 }
  }

  total * @size
}

pub fn Font.width(self, text: Str) -> Int { @fine_width(text).ceil_div(1000) }

// A word that's wider than a row is split into the characters that a reader sees, which also serves
// for scripts that have no spaces. Even one of those can be too wide, such as a long run of emoji.
fn Font.pieces(self, word: Str, room: Int) -> List<Text> {
  if @fine_width(word) <= room { return [word] }
  var pieces = List<Text>()
  for grapheme in unicode.graphemes(word) {
    if @fine_width(grapheme) <= room {
      pieces.push(grapheme)
    } else {
      for c in grapheme.chars { pieces.push("{c}") }
    }
  }

  pieces
}

// Breaks at line feeds, and between words where it can.
pub fn Font.wrap(self, text: Str, width: Int) -> List<Text> {
  room = 1000 * width
  var rows = List<Text>()
  for paragraph in text.split('\n') {
    var row = "", used = 0
    for word in paragraph.words() {
      for at, piece in @pieces(word, room) {
        gap = if at == 0 and not row.is_empty() { " " } else { "" }
        needed = @fine_width(gap) + @fine_width(piece)
        if row.is_empty() or used + needed <= room {
          row.add("{gap}{piece}")
          used += needed
        } else {
          rows.push(replace(edit row, piece))
          used = @fine_width(piece)
        }
      }
    }

    if not row.is_empty() { rows.push(row) }
  }

  rows
}

// Breaks a list such as "if key, once" after its commas. Only an item that's wider than a row is
// broken anywhere else.
pub fn Font.wrap_at_commas(self, text: Str, width: Int) -> List<Text> {
  items = text.split_text(", ")
  var rows = List<Text>()
  for at, bare in items {
    item: Text = if at + 1 < items.size { "{bare}," } else { bare }
    if edit rows.last() is some(row) and @width("{row} {item}") <= width {
      row.add(" {item}")
    } else {
      rows.append(@wrap(item, width))
    }
  }

  rows
}

// Cuts a text short with an ellipsis. This is only for text that's shown in full somewhere else.
pub fn Font.shorten(self, text: Str, width: Int) -> Text {
  if @width(text) <= width { return text }
  var kept = "", used = @fine_width("…")
  for grapheme in unicode.graphemes(text) {
    used += @fine_width(grapheme)
    if used > 1000 * width { break }
    kept.add(grapheme)
  }

  "{kept.trim_end()}…"
}
