// Measures and wraps text, in pixels. SVG has no wrapping of its own, so the sheets ask for
// Helvetica or a font with the same widths, such as Arial.
import unicode
import extra/ucd/breaks

pub table Font | size: Int | row_height: Int | is_bold: Bool {
  title        | 24        | 30              | true
  heading      | 12        | 16              | true
  speech       | 13        | 17              | false
  reply        | 12        | 16              | false
  note         | 11        | 15              | false
  badge        | 10        | 14              | true
}

// Helvetica's widths from the space to the tilde, in thousandths of the font's size.
const ascii_widths: List<Int> = [
  278, 278, 355, 556, 556, 889, 667, 191, 333, 333, 389, 584, 278, 333, 278, 278,
  556, 556, 556, 556, 556, 556, 556, 556, 556, 556, 278, 278, 584, 584, 584, 556,
  1015, 667, 667, 722, 722, 667, 611, 778, 722, 278, 500, 667, 556, 833, 722, 778,
  667, 778, 722, 667, 611, 722, 667, 944, 667, 667, 611, 278, 278, 278, 469, 556,
  333, 556, 556, 500, 556, 556, 278, 556, 556, 222, 222, 500, 222, 833, 556, 556,
  556, 556, 333, 500, 278, 556, 500, 722, 500, 500, 500, 334, 260, 334, 584,
]

const bold_extra = 56

// Outside ASCII this is a generous guess, since a short row does less harm than one that spills.
fn char_width(c: Char) -> Int {
  if c is ' '..='~' { return ascii_widths[Int(c) - Int(' ')] }
  if c is '‘' | '’' | '“' | '”' | '·' { return 333 }
  if c is 'æ' | 'œ' | 'ф' | 'ш' | 'щ' | 'љ' | 'њ' { return 950 }
  if c < ' ' { return 1000 }  // It's drawn as U+FFFD.
  match unicode.char_width(c) {
    0 => 0
    2 => if unicode.is_letter(c) { 1000 } else { 1300 }
    else => if unicode.is_lower(c) { 750 } else { 1000 }
  }
}

fn Font.exact_width(self, text: Str) -> F64 {
  var thousandths = 0
  for c in text.chars {
    thousandths += char_width(c) + if @is_bold { bold_extra } else { 0 }
  }

  F64(thousandths * @size) / 1000.0
}

pub fn Font.width(self, text: Str) -> Int {
  @exact_width(text).ceil().to_int() else panic("a text's width is finite")
}

// A word that's wider than a row is split.
pub fn Font.wrap(self, text: Str, width: Int) -> List<Text> {
  if text.is_empty() { return [] }
  breaks.wrap_with_measure(text, F64(width), part => @exact_width(part)).map(row => row.to_text())
}

// Cuts a text short with an ellipsis. This is only for text that's shown in full somewhere else.
pub fn Font.shorten(self, text: Str, width: Int) -> Text {
  var kept = "", used = 0.0, fitting = 0
  for grapheme in unicode.graphemes(text) {
    used += @exact_width(grapheme)
    if used > F64(width) { return "{kept[..fitting].trim_end()}…" }
    kept.add(grapheme)
    if used + @exact_width("…") <= F64(width) { fitting = kept.size }
  }

  kept
}
