const sample = """
  title: At the gate
  // A comment.
  == halt: Guard
  Halt!
  Who goes there?

  Speak up.
    > A friend -> of yours. -> let in
    > Nobody. -> END
    -> halt

  == let in
  \\> The gate opens.
  """

fn problems_of(source: Str) -> List<(Int, Mistake)> {
  _ = parse(source) catch e {
    return e.problems.map(problem => (problem.row, problem.mistake))
  }

  []
}

test "reads every part of the format" {
  expect parse(sample) == Conversation {
    title: "At the gate",
    lines: [
      Line {
        name: "halt",
        speaker: "Guard",
        text: "Halt! Who goes there?\nSpeak up.",
        replies: [
          Reply { text: "A friend -> of yours.", target: :line(1) },
          Reply { text: "Nobody.", target: :end },
          Reply { text: "", target: :line(0) },
        ],
      },
      Line { name: "let in", speaker: "", text: "> The gate opens.", replies: [] },
    ],
  }
}

test "a file from Windows reads the same" {
  expect parse("\u{feff}" + sample.replace("\n", "\r\n")) == parse(sample)
}

test "a tab is read as a space" { expect parse("==\ta\n\tOne\ttwo").lines[0].text == "One two" }

test "the title is the first line's name unless one is given" {
  expect parse("== a\ntitle: b").title == "a"
  expect parse("== a\ntitle: b").lines[0].text == "title: b"
}

test "each mistake is reported with its row" {
  expect problems_of("") == [(1, :no_lines)]
  expect problems_of("some\nother\nformat") == [(1, :no_lines)]
  expect problems_of("Hello\n> Hi -> a\n== a") == [(1, :before_first_line), (2, :before_first_line)]
  expect problems_of(each("==", "== : Guard", "== END", "== a -> b")) == [(1, :bad_name)]
  expect problems_of(each("== a\n> Hi", "== a\n> Hi ->")) == [(2, :no_target)]
  expect problems_of("== a\n> \r\r -> a") == [(2, :no_target)]
  expect problems_of("== a\n-> a\nHello") == [(3, :text_after_replies)]
  expect problems_of("== a\n-> b\n== a") == [(2, :unknown_target("b")), (3, :repeated_name("a", 1))]
}

test "a damaged file is read or refused, without a panic" (position: u16, new_byte: u8?) {
  var input = copy sample.bytes
  index = Int(position) % input.size
  if new_byte is some(byte) { input[index] = byte } else { input.truncate(index) }
  _ = parse(input.utf8_lossy()) catch e {
    expect not e.problems.is_empty()
    return
  }
}

test "a comment doesn't start a paragraph, or hide the start of one" {
  expect parse("== a\nOne\n// no\ntwo\n\n// no\nthree").lines[0].text == "One two\nthree"
}

test "a second title is a mistake" {
  expect problems_of("title: a\ntitle: b\n== c") == [(2, :before_first_line)]
}

test "an empty title is none, and a title is one even after a backslash" {
  expect parse("title:\n== c").title == "c" and parse("title:\ntitle: b\n== c").title == "b"
  expect parse("\\{each("", " ")}title: b\n== c").title == "b"
}

// Words that could be taken for part of the format. There are few, so that replies often repeat.
table Word  | text: Str {
  plain     | "Hello"
  heading   | "=="
  reply     | ">"
  arrow     | "->"
  comment   | "//"
  backslash | "\\"
  colon     | "title:"
  end       | "END"
}

type Words = List<Word> where it.size <= 3

data Written { speaker: Words, paragraphs: List<(Word, Words)>, replies: List<(Words, u8)> }

fn spell(words: [Word]) -> Text { words.map(word => word.text).join(" ") }

test "whatever is written as README.md says is read back" (first: Written, rest: List<Written>) {
  all = [first] + rest
  var source = "", lines = List<Line>()
  for at, written in all {
    source.add("== line {at}: {spell(written.speaker)}\n")
    paragraphs = written.paragraphs.map(((word, more)) => spell([word] + more))
    for paragraph in paragraphs {
      is_escaped = ["==", ">", "->", "//", "\\"].any(mark => paragraph.starts_with(mark))
        or paragraph.ends_with("-> END")
      source.add("{if is_escaped { "\\" } else { "" }}{paragraph}\n\n")
    }

    var replies = List<Reply>()
    for (words, pick) in written.replies {
      if has_comment_after_arrow(words) { continue }
      to = Int(pick) % (all.size + 1)
      name: Text = if to == all.size { "END" } else { "line {to}" }
      source.add("> {spell(words)} -> {name}\n")
      replies.push(Reply {
        text: spell(words),
        target: if to == all.size { :end } else { :line(to) },
      })
    }

    speaker = spell(written.speaker)
    lines.push(Line { name: "line {at}", speaker, text: paragraphs.join("\n"), replies })
  }

  expect parse(source) == Conversation { title: "line 0", lines }
}

test "a reply that's indented with no-break spaces is still a reply" {
  expect parse("== a\nAgain?\n\u{a0}\u{a0}> Yes. -> a").lines[0].replies
    == [Reply { text: "Yes.", target: :line(0) }]
}

test "two files from Windows can be joined" {
  expect parse("\u{feff}== a\r\nBye.\r\n" + "\u{feff}== b\r\n-> a\r\n").lines.size == 2
}

// All the characters that leave no mark in an editor, apart from the two that end a row.
fn unseen_chars() -> List<Char> {
  var chars = List<Char>()
  for code in 0..0x11_0000 {
    c = Char.of(u32(code)) else continue
    if c is '\n' | '\r' { continue }
    if c.is_space() or unicode.is_default_ignorable(c) { chars.push(c) }
  }

  chars
}

test "what can't be seen doesn't change what a row is, or which line it names" {
  // Each ~ is a place where a space would make no difference.
  rows = [
    "~title: T", "~// No.", "~==~a~: A", "One", "~", "~\\> Two", "~> Go ->~b~", "~->~END~", "~",
    "~==~b~",
  ]
  marked = rows.join("\n")
  expected = parse(marked.replace("~", ""))
  for c in unseen_chars() { expect parse(marked.replace("~", "{c} {c}")) == expected }
}

test "a line's text and a reply's words keep what can't be seen" {
  words = each("\u{3000}はい", "\u{202b}שלום!\u{202c}", "❤\u{fe0f}")
  line = parse("== a\n{words}\n> {words} -> a").lines[0]
  expect line.text == words and line.replies[0].text == words
}

test "rows that end in a carriage return alone are still rows" {
  expect parse("== a: Guard\rHalt!\r-> b\r== b\r-> b\r").lines.size == 2
}

// The last is what CR LF becomes if it's converted for Windows a second time.
table RowEnd | text: Str {
  lf         | "\n"
  cr_lf      | "\r\n"
  cr         | "\r"
  cr_cr_lf   | "\r\r\n"
}

// Ends the rows in each of these ways in turn. An empty row is given a space, or a CR before it
// could join with its LF.
fn with_row_ends(source: Str, ends: [RowEnd]) -> Text {
  var text = ""
  for at, row in source.lines() { text.add("{row.pad_end(1)}{ends[at % ends.size].text}") }
  text
}

test "however the rows end, they're read and counted the same" (first: RowEnd, rest: List<RowEnd>) {
  ends = [first] + rest
  expect parse(with_row_ends(sample, ends)) == parse(sample)

  faulty = "\n== a\n\n\n-> b\nHello\n== a"
  expect problems_of(with_row_ends(faulty, ends)) == problems_of(faulty)
}

// The problems as the writer is told of them.
fn complaints_of(source: Str) -> List<(Int, Text)> {
  problems_of(source).map(((row, mistake)) => (row, mistake.message()))
}

const looks_like_reply = `this looks like a reply; begin it with '>', or with '\' if it's text`

// What a row of the line `here` may end with, after an arrow.
table Tail     | text: Str                | is_target: Bool {
  end          | "END"                    | true
  earlier_line | "earlier"                | true
  own_line     | "here"                   | true
  later_line   | "further on"             | true
  nothing      | ""                       | false
  other_words  | "two miles"              | false
  other_case   | "end"                    | false
  part_of_name | "further"                | false
  not_last     | "here -> there"          | false
  punctuated   | "here."                  | false
  one_term     | "END: once"              | true
  many_terms   | "further on :if a,set b" | true
  no_terms     | "here:"                  | false
  bad_term     | "here: once, twice"      | false
  terms_only   | "two miles: once"        | false
}

// A conversation with this as its row 5, in the text of the line `here`.
fn among_text(row: Str) -> Text {
  "== earlier\n-> here\n== here\nBefore.\n{row}\nAfter.\n== further on"
}

test "a row that ends as a reply does is never text, unless it's escaped" (words: Words) {
  tail = each(Tail.all)
  gap = each("", " ", "\u{a0}\u{200b}")
  row = "Say {spell(words)}{gap}->{gap}{tail.text}{gap}".trim()
  text = "Before. {row} After."
  expect parse(among_text("{gap}\\{row}")).lines[1].text == text
  if tail.is_target {
    expect complaints_of(among_text("{gap}{row}")) == [(5, looks_like_reply)]
  } else {
    expect parse(among_text(row)).lines[1].text == text
  }
}

const ferry: Str = embed "../examples/ferry.txt"

test "no reply in the example can lose its '>' unnoticed" {
  rows = ferry.lines()
  var tried = 0
  for at, row in rows {
    rest = row.strip_prefix(">") else continue
    source = (rows[..at] + [rest] + rows[at + 1..]).join("\n")
    expect problems_of(source).map(problem => problem.0) == [at + 1]
    tried += 1
  }

  expect tried == 45
}

test "an unmarked reply is listed among the other mistakes, unless it's one of them" {
  expect problems_of("Hi -> a\n== a\ntitle: b -> a\n== a\nHi -> END\n-> a\nHi -> a") == [
    (1, :before_first_line),
    (3, :unmarked_reply),
    (4, :repeated_name("a", 2)),
    (5, :unmarked_reply),
    (7, :text_after_replies),
  ]
}

fn has_comment_after_arrow(words: [Word]) -> Bool {
  words.find(:arrow) is some(at) and words[at..].has(:comment)
}

test "a reply is refused just when its last arrow could be part of a comment" (drawn: List<Word>) {
  // A reply with no '>' begins with an arrow. Each beginning of the list is tried, so that a long
  // one gives replies of both kinds.
  mark = each(">", "")
  all: List<Word> = if mark == "" { [Word.arrow] + drawn } else { drawn }
  gap = each(" ", "")
  for size in all.size - drawn.size..=all.size {
    words = all[..size].map(word => word.text).join(gap)
    source = "== a\n{mark}{words}{gap}->{gap}b\n== b"
    if has_comment_after_arrow(all[..size]) {
      expect complaints_of(source) == [(2, "a comment needs a row of its own")]
    } else {
      expect parse(source).lines[0].replies == [Reply { text: words, target: :line(1) }]
    }
  }
}

test "no comment after a reply goes unnoticed" (comment: Words) {
  row = "{each("> Go on. ", "")}-> a // {spell(comment)} {each("", "b", "-> b", "-> END")}"
  expect problems_of("== a\n{row}\n== b").map(problem => problem.0) == [2]
}

test "a comment in a reply is listed among the other mistakes, and hides none of them" {
  rows = ["-> a // -> a", "== a", "-> a // -> b", "-> a // ->", "-> a // -> a", "Hello"]
  expect problems_of(rows.join("\n")) == [
    (1, :before_first_line),
    (3, :unknown_target("b")),
    (4, :no_target),
    (5, :comment_in_reply),
    (6, :text_after_replies),
  ]
}

test "reads terms, and numbers the given flags first" {
  read = parse("""
    given: key, alarm
    title: The yard
    given:B_2 ,key
    == a
    \\given: text
    > Note: left -> right -> a: if key, unless alarm, clear key, set free, once
    -> END :once,if   free ,set Free
    """)
  expect read.title == "The yard" and read.lines[0].text == "given: text"
  expect read.flags == ["key", "alarm", "B_2", "free", "Free", "", ""] and read.given_count == 3

  replies = read.lines[0].replies
  expect replies.map(reply => (reply.text, reply.target))
    == [("Note: left -> right", :line(0)), ("", :end)]
  expect replies[0].terms.map(term => (term.verb, term.flag))
    == [(:only_if, 0), (:unless, 1), (:clear, 0), (:set, 3), (:once, 5)]
  expect replies[1].terms.map(term => (term.verb, term.flag))
    == [(:once, 6), (:only_if, 3), (:set, 4)]
}

test "what can't be seen doesn't change a term or a given flag" {
  marked = "~given:~a~,~b~\n== c\n-> c~:~if~ ~a~,~once~,~set~ ~d~"
  expected = parse(marked.replace("~", ""))
  for c in unseen_chars() { expect parse(marked.replace("~", "{c}")) == expected }
}

const malformed_terms: List<Text> = [
  "",
  "once,",
  ", once",
  "if",
  "ifkey",
  "If key",
  "if key key",
  "if key once",
  "once key",
  "if k-y",
  "if clé",
  "if not key",
  "key",
  "once: once",
  "once // why",
  "if\u{200b}key",
  "bad, worse",
]

test "a malformed term is reported, once for its row" {
  expect complaints_of("given: key\n== a\n-> a: {each(malformed_terms)}")
    == [(3, "expected 'once', or 'if', 'unless', 'set' or 'clear' and a flag")]
}

test "a malformed given row is reported" {
  expect complaints_of("given:{each("", " a b", " a,", " ,a", " a;b", " é, è")}\n== a")
    == [(1, "expected flags with commas between them")]
  expect problems_of("{each("\\given", "Given", "given ")}: a\n== a") == [(1, :before_first_line)]
}

test "a flag that's tested or cleared has to be set or given somewhere" {
  verb = each("if", "unless", "clear")
  expect complaints_of("== a\n-> a: {verb} key, set Key, {verb} key")
    == [(2, "the flag 'key' is never set or given")]
  expect problems_of("== a\ngiven: key\n-> a: {verb} key")
    == [(2, :given_too_low), (3, :unknown_flag("key"))]
  expect problems_of("== a\n-> a: {verb} key\n== unreachable\n-> a: set key") == []
}

test "mistakes in terms are listed with the others, and cause no more" {
  rows = [
    "given: a, b c",
    "== n",
    "-> m: if x, oops, set y, clear z",
    "-> n: if a, if y",
    "->: once",
  ]
  expect problems_of(rows.join("\n")) == [
    (1, :bad_given),
    (3, :unknown_target("m")),
    (3, :unknown_flag("x")),
    (3, :bad_term),
    (3, :unknown_flag("z")),
    (5, :no_target),
  ]
}

test "a name with slashes in it can have terms after it" {
  expect parse("== a//b\n-> a//b: once").lines[0].replies[0].terms.size == 1
}

const given_too_low =
  `a 'given:' row has to come before the first line; begin it with '\' if it's text`

// What a row that begins like a `given:` row may go on with.
table Piece | text: Str {
  flag      | "key"
  more      | ", B_2"
  comma     | ","
  space     | " "
  unseen    | "\u{a0}\u{200b}"
  stop      | "."
  accent    | "é"
}

type Pieces = List<Piece> where it.size <= 4

test "a row that would give flags at the top is never text, unless it's escaped" (pieces: Pieces) {
  start = each("given:", "\u{feff} given:", "Given:", "given ", "for given:")
  row = "{start}{pieces.map(piece => piece.text).join("")}".trim()
  text = "Before. {row} After."
  expect parse(among_text("\\{row}")).lines[1].text == text
  if problems_of("{row}\n== a").is_empty() {
    expect complaints_of(among_text(row)) == [(5, given_too_low)]
  } else {
    expect parse(among_text(row)).lines[1].text == text
  }
}

test "wherever a 'given:' row is put in the example, it gives its flag or is the one mistake" {
  rows = ferry.lines()
  for at in 0..=rows.size {
    source = (rows[..at] + ["given: wanted"] + rows[at..]).join("\n")
    problems = problems_of(source)
    if problems.is_empty() {
      expect parse(source).flags == ["wanted"]
    } else {
      expect problems.map(problem => problem.0) == [at + 1]
    }
  }
}

test "a 'given:' row that's too low is listed among the other mistakes, unless it's one of them" {
  expect complaints_of("== a\ngiven: key\n-> a: if key\ngiven: key") == [
    (2, given_too_low),
    (3, "the flag 'key' is never set or given"),
    (4, "a line's text has to come before its replies"),
  ]
}
