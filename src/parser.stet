// Reads the text format that README.md describes. To keep "line" for a line of dialogue, a line of
// the file is called a row here.
import unicode
import ./conversation { Conversation, Line, Reply, Target, Term, Verb }

// The name that a reply goes to when it ends the conversation.
const end_name = "END"

pub type Mistake =
  | no_lines
  | before_first_line
  | bad_name
  | repeated_name(name: Text, first_row: Int)
  | no_target
  | unknown_target(Text)
  | text_after_replies
  | unmarked_reply
  | comment_in_reply
  | bad_term
  | bad_given
  | given_too_low
  | unknown_flag(Text)

pub data Problem { row: Int, mistake: Mistake }

// All of a file's problems, in the order of their rows.
pub data Invalid { problems: List<Problem> }

pub fn Mistake.message(self) -> Text {
  match self {
    :no_lines => "there are no lines; start one with '== name: Speaker'"
    :before_first_line => "expected '== name: Speaker' before this"
    :bad_name => "a line needs a name that isn't {end_name} and has no '->' in it"
    :repeated_name(name, first_row) => "the name '{name}' is already used on row {first_row}"
    :no_target => "a reply has to end with '-> name' or '-> {end_name}'"
    :unknown_target(name) => "no line is named '{name}'"
    :text_after_replies => "a line's text has to come before its replies"
    :unmarked_reply => `this looks like a reply; begin it with '>', or with '\' if it's text`
    :comment_in_reply => "a comment needs a row of its own"
    :bad_term => "expected 'once', or 'if', 'unless', 'set' or 'clear' and a flag"
    :bad_given => "expected flags with commas between them"
    :given_too_low =>
      `a 'given:' row has to come before the first line; begin it with '\' if it's text`
    :unknown_flag(name) => "the flag '{name}' is never set or given"
  }
}

type Row =
  | blank
  | comment
  | title(Str)
  | given(flags: List<Str?>)  // A flag that's malformed is none.
  | heading(name: Str, speaker: Str)
  | reply(text: Str, target: Str, terms: Str?)
  | prose(text: Str, is_escaped: Bool)

// Text that's pasted or joined brings no-break spaces, byte order marks and direction marks with
// it. They stay in the dialogue, but mean nothing before a row's mark or around a name.
fn is_invisible(c: Char) -> Bool { c.is_space() or unicode.is_default_ignorable(c) }

fn unindented(row: Str) -> Str { unicode.split_prefix_where(row, is_invisible).1 }

fn bare_name(name: Str) -> Str { unicode.trim_where(name, is_invisible) }

// Splits a row into a reply's words, the name of its target, which is empty if there's no arrow,
// and its terms.
fn cut_target(row: Str) -> (Str, Str, Str?) {
  (words, after_arrow) = row.cut_last_text("->")
  (target, terms) = (after_arrow else "").cut(':')
  (words.trim(), bare_name(target), terms)
}

fn read_flag(written: Str) -> Str? {
  name = bare_name(written)
  is_name = name.bytes.all(c => c is 'a'..='z' | 'A'..='Z' | '0'..='9' | '_')
  if is_name and not name.is_empty() { name } else { none }
}

// The flag is empty for `once`.
data WrittenTerm { verb: Verb, flag: Str }

fn read_term(written: Str) -> WrittenTerm? {
  (word, rest) = unicode.split_prefix_where(bare_name(written), c => not c.is_space())
  verb = try Verb.all.first_where(it => it.word == bare_name(word))
  if verb is not :once { return WrittenTerm { verb, flag: try read_flag(rest) } }
  if rest.is_empty() { WrittenTerm { verb, flag: "" } } else { none }
}

// A term that's malformed is none.
fn read_terms(terms: Str?) -> List<WrittenTerm?> {
  written = terms else return []
  written.split(',').map(term => read_term(term))
}

// A row is at the top if there's no heading above it.
fn classify(written: Str, is_at_top: Bool) -> Row {
  row = unindented(written)
  if row.is_empty() { return :blank }
  if row.starts_with("//") { return :comment }
  if row.strip_prefix("==") is some(heading) {
    (name, speaker) = heading.cut(':')
    return :heading(bare_name(name), (speaker else "").trim())
  }

  if row.starts_with(">") or row.starts_with("->") {
    (text, target, terms) = cut_target(row.trim_prefix(">"))
    return :reply(text, target, terms)
  }

  // Below the top, a `given:` row that's malformed is taken for ordinary words.
  if row.strip_prefix("given:") is some(list) {
    flags = list.split(',').map(flag => read_flag(flag))
    if is_at_top or not flags.has(none) { return :given(flags) }
  }

  // There's no text at the top for a `\` to escape, so a title may have one before it.
  escaped = row.strip_prefix("\\")
  text = escaped else written
  if is_at_top and unindented(text).strip_prefix("title:") is some(title) {
    return :title(title.trim())
  }

  :prose(text, escaped is not none)
}

// A row ends at LF or CR. Any CRs just before an LF are part of the same row's end.
fn split_rows(source: Str) -> List<Str> {
  source.lines().flat_map(row => row.trim_end_chars("\r").split('\r').list())
}

fn read_rows(source: Str) -> List<Row> {
  var is_at_top = true
  split_rows(source).map(written => {
    row = classify(written.trim(), is_at_top)
    if row is :heading(_, _) { is_at_top = false }
    row
  })
}

// A line's position in the conversation, and the row of its heading.
data Heading { line: Size, row: Int }

// Names are collected first, since a reply can go to a line that's further down.
fn find_headings(rows: [Row], edit problems: List<Problem>) -> Map<Text, Heading> {
  var headings = Map<Text, Heading>()
  for at, row in rows {
    :heading(name, _) = row else continue
    if name.is_empty() or name == end_name or name.contains("->") {
      problems.push(Problem { row: at + 1, mistake: :bad_name })
    } else if headings.get(name) is some(first) {
      problems.push(Problem { row: at + 1, mistake: :repeated_name(name, first.row) })
    } else {
      headings[name] = Heading { line: headings.size, row: at + 1 }
    }
  }

  headings
}

fn find_target(headings: Map<Text, Heading>, name: Str) -> Target {
  if name.is_empty() { fail Mistake.no_target }
  if name == end_name { return :end }
  heading = headings.get(name) else fail Mistake.unknown_target(name)
  :line(heading.line)
}

fn ends_as_reply(text: Str, headings: Map<Text, Heading>) -> Bool {
  (_, name, terms) = cut_target(text)
  (name == end_name or headings.has(name)) and read_terms(terms).all(term => term is not none)
}

// A flag's number is its position in `names`, and those of `once` come after them all.
type Flags { names: Set<Text> = Set(), given_count: Size = 0, once_count: Size = 0 }

// Flags are collected first too, since a reply can test one that's set further down.
fn find_flags(rows: [Row]) -> Flags {
  var flags = Flags {}
  for row in rows {
    if row is :heading(_, _) { break }
    :given(given) = row else continue
    for flag in given {
      if flag is some(name) { flags.names.add(name) }
    }
  }

  flags.given_count = flags.names.size
  for row in rows {
    :reply(_, _, terms) = row else continue
    for written in read_terms(terms) {
      if written is some(term) and term.verb is :set { flags.names.add(term.flag) }
    }
  }

  flags
}

fn Flags.number_terms(edit self, terms: Str?) -> (List<Term>, List<Mistake>) {
  var numbered = List<Term>(), mistakes = List<Mistake>()
  for written in read_terms(terms) {
    match written {
      none => mistakes.push_unique(:bad_term)
      some(term) if term.verb is :once => {
        numbered.push(Term { verb: :once, flag: @names.size + @once_count })
        @once_count += 1
      }
      some(term) => match @names.position(term.flag) {
        some(flag) => numbered.push(Term { verb: term.verb, flag })
        none => mistakes.push_unique(:unknown_flag(term.flag))
      }
    }
  }

  (numbered, mistakes)
}

// The conversation so far.
type Draft { title: Text = "", lines: List<Line> = [], flags: Flags, is_after_blank: Bool = false }

// Returns the row's mistakes in the order that they're reported, as do the methods that it calls.
fn Draft.add(edit self, row: Row, headings: Map<Text, Heading>) -> List<Mistake> {
  mistakes: List<Mistake> = match row {
    :blank | :comment => []
    :title(title) => @set_title(title)
    :given(flags) => @check_given(flags)
    :heading(name, speaker) => {
      @lines.push(Line { name, speaker, text: "", replies: [] })
      []
    }
    :reply(text, target, terms) => @add_reply(text, target, terms, headings)
    :prose(text, is_escaped) => @add_prose(text, is_escaped, headings)
  }

  if row is not :comment { @is_after_blank = row is :blank }
  mistakes
}

fn Draft.set_title(edit self, title: Str) -> List<Mistake> {
  if not @title.is_empty() { return [:before_first_line] }
  @title = title
  []
}

// `find_flags` has already taken the flags of the rows at the top.
fn Draft.check_given(self, flags: [Str?]) -> List<Mistake> {
  match @lines.last() {
    none => if flags.has(none) { [:bad_given] } else { [] }
    some(line) => if line.replies.is_empty() { [:given_too_low] } else { [:text_after_replies] }
  }
}

fn Draft.add_reply(
  edit self,
  text: Str,
  name: Str,
  written_terms: Str?,
  headings: Map<Text, Heading>,
) -> List<Mistake> {
  edit line = @lines.last() else return [:before_first_line]

  // A colon in a comment doesn't begin terms.
  has_comment = (text.cut_text("->").1 is some(between) and between.contains("//"))
    or (name.contains("//") and not headings.has(name))
  (terms, in_terms) = @flags.number_terms(if has_comment { none } else { written_terms })
  target = find_target(headings, name) catch mistake { return [mistake] + in_terms }

  // A reply with other mistakes is kept, so that any text after it is reported too.
  line.replies.push(Reply { text, target, terms })
  if has_comment { [:comment_in_reply] } else { in_terms }
}

fn Draft.add_prose(
  edit self,
  text: Str,
  is_escaped: Bool,
  headings: Map<Text, Heading>,
) -> List<Mistake> {
  edit line = @lines.last() else return [:before_first_line]
  if not line.replies.is_empty() { return [:text_after_replies] }
  if not is_escaped and ends_as_reply(text, headings) { return [:unmarked_reply] }
  if not line.text.is_empty() {
    line.text.add(if @is_after_blank { "\n" } else { " " })
  }

  line.text.add(text)
  []
}

pub fn parse(source: Str) -> Conversation {
  // A tab has no width that could be measured for wrapping.
  spaced = source.replace("\t", " ")
  rows = read_rows(spaced)
  var problems = List<Problem>(), draft = Draft { flags: find_flags(rows) }
  headings = find_headings(rows, edit problems)
  for at, row in rows {
    for mistake in draft.add(row, headings) { problems.push(Problem { row: at + 1, mistake }) }
  }

  // Otherwise every row of a file in some other format would be reported.
  if draft.lines.is_empty() {
    fail Invalid { problems: [Problem { row: 1, mistake: :no_lines }] }
  }

  if not problems.is_empty() {
    fail Invalid { problems: problems.sorted_by(problem => problem.row) }
  }

  title = if draft.title.is_empty() { draft.lines[0].name } else { draft.title }
  flags = draft.flags.names.keys() + List.filled(draft.flags.once_count, "")
  Conversation { title, lines: draft.lines, flags, given_count: draft.flags.given_count }
}
