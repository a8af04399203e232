// The rectangles that hold a sheet's words: what each one says, and how large it is.
import ./conditions { should_be_marked }
import ./links { link_to }
import ./plan { Plan }
import ./traps { has_way_out, must_pass_is_on_a_way_out }
import ./typeset { Font }

pub const card_width = 264
pub const short_reply_width = 168
const margin = 10

// Room at the left of a tag for its icon, and of a reply for its number.
const icon_width = 22

// What a panel stands for. The numbers are lines.
pub type Subject =
  | card(line: Size, header_height: Int)
  | reply(line: Size, position: Size)
  | return_tag(from: Size, position: Size, to: Size)
  | signpost(from: Size, to: Size)
  | end_mark
  | heading
  | caption(line: Size)
  | box(first: Size, is_whole: Bool)

// What a piece of text is for, which decides its color.
pub type Ink = header | speaker | speech | reply | quiet | returns | warning | accent

// One row of text. It's placed by its top left corner, from that of its panel.
pub data Label { text: Text, x: Int, y: Int, font: Font, ink: Ink }

pub data Panel { subject: Subject, width: Int, height: Int = 0, labels: List<Label> = [] }

// Adds wrapped text at the bottom.
fn Panel.write(
  edit self,
  text: Str,
  font: Font,
  ink: Ink,
  left: Int = margin,
  right: Int = margin,
) {
  @write_rows(font.wrap(text, @width - left - right), font, ink, left)
}

fn Panel.write_rows(edit self, rows: [Text], font: Font, ink: Ink, left: Int) {
  for row in rows {
    @labels.push(Label { text: row, x: left, y: @height, font, ink })
    @height += font.row_height
  }
}

// A card has at most one badge about routes, below any about getting stuck.
fn badges(plan: Plan, line: Size) -> List<Text> {
  spec conversation = plan.outline.conversation
  claim result.has("CAN GET STUCK")
    == (plan.verdict is not :not_checked and should_be_marked(conversation, line))
  claim result.has("NO WAY OUT") == not has_way_out(conversation, line)
  claim result.has("UNREACHABLE")
    == (has_way_out(conversation, line) and not conversation.can_reach(line))
  claim result.has("MUST PASS") == conversation.must_pass(line)

  proof must_pass_is_on_a_way_out(conversation, line)
  var badges = List<Text>()
  if plan.verdict.can_get_stuck(line) { badges.push("CAN GET STUCK") }
  if plan.fates[line] is not :can_end {
    badges.push("NO WAY OUT")
  } else if not plan.place(line).is_reachable {
    badges.push("UNREACHABLE")
  } else if plan.place(line).is_required {
    badges.push("MUST PASS")
  }

  badges
}

pub fn card(plan: Plan, line: Size) -> Panel {
  var card = Panel { subject: :card(line, 0), width: card_width, height: 5 }
  texts = badges(plan, line)
  rooms = texts.map(text => Font.badge.width(text) + margin)
  card.write(plan.label(line), :heading, :header, right: margin + (rooms.max() else 0))
  for row, text in texts {
    y = 6 + row * Font.badge.row_height
    card.labels.push(Label { text, x: card_width - rooms[row], y, font: :badge, ink: :header })
    card.height = max(card.height, y + Font.badge.row_height)
  }

  card.subject = :card(line, card.height + 4)
  card.height += 11
  card.write(plan.line(line).speaker, :heading, :speaker)
  card.write(plan.line(line).text, :speech, :speech)

  notes = card_notes(plan, line)
  if not notes.is_empty() { card.height += 4 }
  for (note, ink) in notes { card.write(note, :note, ink) }
  card.height += 7
  card
}

fn card_notes(plan: Plan, line: Size) -> List<(Text, Ink)> {
  var notes = List<(Text, Ink)>()
  place = plan.place(line)
  if place.role is :meeting and place.gate is some(gate) {
    notes.push(("Branches from {plan.label(gate)} meet here", :quiet))
  }

  // These replies end at signposts, so no arrow shows that they come here.
  var distant = plan.sources[line].filter(from => link_to(plan, from, :line(line)) is :signpost(_))
  distant.dedup()
  if not distant.is_empty() {
    numbers = distant.map(from => "{from + 1}").join(", ")
    notes.push(
      ("Signposted from {if distant.size == 1 { "line" } else { "lines" }} {numbers}", :quiet)
    )
  }

  returns = plan.sources[line].count(from => link_to(plan, from, :line(line)) is :return_tag(_))
  if returns > 0 {
    notes.push(("{returns.with_noun("reply returns", "replies return")} here", :returns))
  }

  if plan.line(line).replies.is_empty() { notes.push(("The conversation ends here", :accent)) }
  if plan.fates[line].warning() is some(warning) { notes.push(("Warning: {warning}", :warning)) }
  notes
}

// Whether they take at most two rows, with no term broken.
fn terms_fit(terms: Str, room: Int) -> Bool {
  rows = Font.badge.wrap_at_commas(terms, room)
  rows.size <= 1 or (rows.size == 2 and rows[0].ends_with(","))
}

// A short reply is narrow, unless it `has_room` to be as wide as a card at no cost.
pub fn reply(plan: Plan, line: Size, position: Size, has_room: Bool) -> Panel {
  text = plan.line(line).replies[position].text
  terms = plan.outline.conversation.spell(plan.line(line).replies[position].terms)
  number = "{position + 1}"
  left = max(icon_width, Font.badge.width(number) + 14)
  room = short_reply_width - left - margin
  is_long = Font.reply.wrap(text, room).size > 3 or not terms_fit(terms, room)
  width = if has_room or is_long { card_width } else { short_reply_width }

  var panel = Panel { subject: :reply(line, position), width, height: 6 }
  panel.labels.push(Label { text: number, x: 9, y: 7, font: :badge, ink: :quiet })
  if text.is_empty() {
    panel.write("(no words)", :reply, :quiet, left)
  } else {
    panel.write(text, :reply, :reply, left)
  }

  if not terms.is_empty() { panel.height += 4 }
  panel.write_rows(Font.badge.wrap_at_commas(terms, width - left - margin), :badge, :accent, left)
  panel.height += 6
  panel
}

// A panel that's just wide enough for one row of text.
fn pill(subject: Subject, text: Str, font: Font, ink: Ink, left: Int = margin) -> Panel {
  Panel {
    subject,
    width: left + font.width(text) + margin,
    height: font.row_height + 6,
    labels: [Label { text, x: left, y: 3, font, ink }],
  }
}

pub fn return_tag(plan: Plan, from: Size, position: Size, to: Size) -> Panel {
  sheet = plan.sheet_number(to)
  suffix = if sheet == plan.sheet_number(from) { "" } else { " · sheet {sheet}" }
  room = short_reply_width - icon_width - margin - Font.badge.width(suffix)
  pill(
    :return_tag(from, position, to),
    Font.badge.shorten(plan.label(to), room) + suffix,
    :badge,
    :returns,
    icon_width,
  )
}

pub fn end_mark() -> Panel { pill(:end_mark, "END", :badge, :header) }

fn whereabouts(plan: Plan, from: Size, to: Size) -> Text {
  sheet = plan.sheet_number(to)
  if sheet == plan.sheet_number(from) { "on this sheet" } else { "on sheet {sheet}" }
}

pub fn signpost(plan: Plan, from: Size, to: Size) -> Panel {
  var panel = Panel { subject: :signpost(from, to), width: short_reply_width, height: 6 }
  panel.write(
    Font.heading.shorten(plan.label(to), short_reply_width - 2 * margin),
    :heading,
    :speech,
  )
  if plan.topic_note(to) is some(note) { panel.write(note, :note, :quiet) }
  if plan.fates[to].warning() is some(warning) { panel.write(warning, :note, :warning) }
  panel.write(whereabouts(plan, from, to), :note, :accent)
  panel.height += 14  // It comes to a point.
  panel
}

// Says how a player gets to the passage that begins at this line.
pub fn caption(plan: Plan, line: Size) -> Panel {
  place = plan.place(line)
  gate = place.gate else return pill(
    :caption(line),
    if place.is_reachable { "START" } else { "NO ROUTE FROM THE START" },
    :badge,
    :accent,
  )

  var panel = Panel { subject: :caption(line), width: card_width, height: 6 }
  panel.write("After {plan.label(gate)}, {whereabouts(plan, line, gate)}", :note, :accent)
  if place.role is not :meeting
      and plan.line(gate).replies.first_where(reply => reply.target == :line(line)) is some(reply) {
    panel.write(Font.note.shorten(reply.text, card_width - 2 * margin), :note, :reply)
  }

  panel.height += 6
  panel
}

// A box isn't whole if its column was cut, and the rest is in another passage.
pub fn box(plan: Plan, first: Size, is_whole: Bool, width: Int, height: Int) -> Panel {
  note = plan.topic_note(first) else panic("only a boxed topic is drawn with a box")
  text = if is_whole { note } else { "part of {first + 1}'s topic" }
  label = Label { text, x: 12, y: 5, font: :badge, ink: :quiet }
  Panel { subject: :box(first, is_whole), width, height, labels: [label] }
}

// Sheets are counted from 0 here.
pub fn heading(plan: Plan, sheet: Size, width: Int) -> Panel {
  var panel = Panel { subject: :heading, width }
  panel.write(plan.outline.conversation.title, :title, :accent, left: 0)
  panel.write(
    "Sheet {sheet + 1} of {plan.paging.sheets.size} · {plan.summary}",
    :speech,
    :quiet,
    left: 0,
  )
  panel.height += 12
  panel
}
