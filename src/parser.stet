// Reads the text format that README.md describes. To keep "line" for a line of dialogue, a line of
// the file is called a row here.
import unicode
import ./conversation { Conversation, Line, Reply, Target }

// The name that a reply goes to when it ends the conversation.
const end_name = "END"

pub type Mistake =
  | no_lines
  | before_first_line
  | bad_name
  | repeated_name(name: Text, first_row: Int)
  | no_target
  | unknown_target(Text)
  | text_after_replies
  | unmarked_reply
  | comment_in_reply

pub data Problem { row: Int, mistake: Mistake }

// All of a file's problems, in the order of their rows.
pub data Invalid { problems: List<Problem> }

pub fn Mistake.message(self) -> Text {
  match self {
    :no_lines => "there are no lines; start one with '== name: Speaker'"
    :before_first_line => "expected '== name: Speaker' before this"
    :bad_name => "a line needs a name that isn't {end_name} and has no '->' in it"
    :repeated_name(name, first_row) => "the name '{name}' is already used on row {first_row}"
    :no_target => "a reply has to end with '-> name' or '-> {end_name}'"
    :unknown_target(name) => "no line is named '{name}'"
    :text_after_replies => "a line's text has to come before its replies"
    :unmarked_reply => `this looks like a reply; begin it with '>', or with '\' if it's text`
    :comment_in_reply => "a comment needs a row of its own"
  }
}

type Row =
  | blank
  | comment
  | heading(name: Str, speaker: Str)
  | reply(text: Str, target: Str)
  | prose(text: Str, is_escaped: Bool)

// Text that's pasted or joined brings no-break spaces, byte order marks and direction marks with
// it. They stay in the dialogue, but mean nothing before a row's mark or around a name.
fn is_invisible(c: Char) -> Bool { c.is_space() or unicode.is_default_ignorable(c) }

fn unindented(row: Str) -> Str { unicode.split_prefix_where(row, is_invisible).1 }

fn bare_name(name: Str) -> Str { unicode.trim_where(name, is_invisible) }

// Splits a row into a reply's words and the name of its target, which is empty if there's no arrow.
fn cut_target(row: Str) -> (Str, Str) {
  (words, target) = row.cut_last_text("->")
  (words.trim(), bare_name(target else ""))
}

fn classify(written: Str) -> Row {
  row = unindented(written)
  if row.is_empty() { return :blank }
  if row.starts_with("//") { return :comment }
  if row.strip_prefix("==") is some(heading) {
    (name, speaker) = heading.cut(':')
    return :heading(bare_name(name), (speaker else "").trim())
  }

  if row.starts_with(">") or row.starts_with("->") {
    (text, target) = cut_target(row.trim_prefix(">"))
    return :reply(text, target)
  }

  if row.strip_prefix("\\") is some(text) { :prose(text, true) } else { :prose(written, false) }
}

// A line's position in the conversation, and the row of its heading.
data Heading { line: Size, row: Int }

// Names are collected first, since a reply can go to a line that's further down.
fn find_headings(rows: [Row], edit problems: List<Problem>) -> Map<Text, Heading> {
  var headings = Map<Text, Heading>()
  for at, row in rows {
    :heading(name, _) = row else continue
    if name.is_empty() or name == end_name or name.contains("->") {
      problems.push(Problem { row: at + 1, mistake: :bad_name })
    } else if headings.get(name) is some(first) {
      problems.push(Problem { row: at + 1, mistake: :repeated_name(name, first.row) })
    } else {
      headings[name] = Heading { line: headings.size, row: at + 1 }
    }
  }

  headings
}

fn find_target(headings: Map<Text, Heading>, name: Str) -> Target {
  if name.is_empty() { fail Mistake.no_target }
  if name == end_name { return :end }
  heading = headings.get(name) else fail Mistake.unknown_target(name)
  :line(heading.line)
}

fn ends_as_reply(text: Str, headings: Map<Text, Heading>) -> Bool {
  (_, name) = cut_target(text)
  name == end_name or headings.has(name)
}

// The conversation so far.
type Draft { title: Text = "", lines: List<Line> = [], is_after_blank: Bool = false }

fn Draft.add(edit self, row: Row, headings: Map<Text, Heading>) {
  match row {
    :blank | :comment => {}
    :heading(name, speaker) => @lines.push(Line { name, speaker, text: "", replies: [] })
    :prose(text, is_escaped) => @add_prose(text, is_escaped, headings)
    :reply(text, target) => {
      edit line = @lines.last() else fail Mistake.before_first_line
      line.replies.push(Reply { text, target: find_target(headings, target) })

      // The reply is kept, so that any text after it is reported too.
      if text.cut_text("->").1 is some(between) and between.contains("//") {
        fail Mistake.comment_in_reply
      }
    }
  }

  if row is not :comment { @is_after_blank = row is :blank }
}

fn Draft.add_prose(edit self, text: Str, is_escaped: Bool, headings: Map<Text, Heading>) {
  if @lines.is_empty()
      and @title.is_empty()
      and unindented(text).strip_prefix("title:") is some(title) {
    @title = title.trim()
    return
  }

  edit line = @lines.last() else fail Mistake.before_first_line
  if not line.replies.is_empty() { fail Mistake.text_after_replies }
  if not is_escaped and ends_as_reply(text, headings) { fail Mistake.unmarked_reply }
  if not line.text.is_empty() {
    line.text.add(if @is_after_blank { "\n" } else { " " })
  }

  line.text.add(text)
}

// A row ends at LF or CR. Any CRs just before an LF are part of the same row's end.
fn split_rows(source: Str) -> List<Str> {
  source.lines().flat_map(row => row.trim_end_chars("\r").split('\r').list())
}

pub fn parse(source: Str) -> Conversation {
  // A tab has no width that could be measured for wrapping.
  spaced = source.replace("\t", " ")
  rows = split_rows(spaced).map(row => classify(row.trim()))
  var problems = List<Problem>(), draft = Draft {}
  headings = find_headings(rows, edit problems)
  for at, row in rows {
    draft.add(row, headings) catch mistake { problems.push(Problem { row: at + 1, mistake }) }
  }

  // Otherwise every row of a file in some other format would be reported.
  if draft.lines.is_empty() {
    fail Invalid { problems: [Problem { row: 1, mistake: :no_lines }] }
  }

  if not problems.is_empty() {
    fail Invalid { problems: problems.sorted_by(problem => problem.row) }
  }

  title = if draft.title.is_empty() { draft.lines[0].name } else { draft.title }
  Conversation { title, lines: draft.lines }
}
