// Lays out a sheet. Each line is a card with its replies in a row beneath it, left to right. Under
// each reply is its tag, its signpost or its branch, and under all of them the column carries on.
import ./column { Band }
import ./drawing { Arrow, Drawing, Point, centered_axes, split_into_rows }
import ./links { Link, links_from }
import ./paging { Passage }
import ./panels { Panel }
import ./plan { Plan }

// Rows wrap at about this width. A sheet grows if nesting or arrows need more.
const row_width = 1500

// How much narrower the rows of a nested column are, which leaves room for its box and its lanes.
const nesting_width = 80

const reply_gap = 16
const passage_gap = 48
const short_arrow = 20
const box_margin = 14
const box_heading = 24

// The replies hang from a horizontal stem that's this far above them.
const stem_drop = 12

fn boxed(plan: Plan, first: Size, is_whole: Bool, take inside: Drawing) -> Drawing {
  width = inside.width() + 2 * box_margin
  height = box_heading + inside.height + box_margin
  frame = Drawing.of(panels.box(plan, first, is_whole, width, height))
  var box = Drawing { entry: box_heading + inside.entry }
  box.add(frame, inside.left - box_margin - frame.left, 0)
  box.add(inside, 0, box_heading)
  box
}

// Draws what the passage holds of its column.
fn draw_column(plan: Plan, passage: Passage, width: Int) -> Drawing {
  var bands = List<Band>(), line = passage.first
  while line < passage.stop {
    if line == passage.head or not plan.is_boxed[line] {
      bands.append(draw_line(plan, line, width))
      line = plan.outline.after_branches(line)
      continue
    }

    if plan.paging.passage_of[line] == plan.paging.passage_of[passage.first] {
      bands.push(Band { role: :line(line), drawing: draw_nested(plan, line, width) })
    }

    line = plan.place(line).stop
  }

  stacked = column.stack(bands)
  if not plan.is_boxed[passage.head] { return stacked }
  boxed(plan, passage.head, plan.is_whole(passage), stacked)
}

fn draw_nested(plan: Plan, head: Size, width: Int) -> Drawing {
  draw_column(
    plan,
    Passage { head, first: head, stop: plan.place(head).stop },
    width - nesting_width,
  )
}

// The line's card, and its rows of replies.
fn draw_line(plan: Plan, line: Size, width: Int) -> List<Band> {
  var card = Drawing.of(panels.card(plan, line))
  links = links_from(plan, line)

  // With no words, terms or choice, there's no reply to show, and the link hangs from the card.
  if plan.line(line).replies is [only] and only.text.is_empty() and only.terms.is_empty() {
    attach(edit card, plan, line, 0, links[0], width)
    return [Band { role: :line(line), drawing: card }]
  }

  replies = List.filled_by(links.size, position => {
    link = links[position]
    has_room = links.size == 1 or is_nested(plan, link)
    var reply = Drawing.of(panels.reply(plan, line, position, has_room))
    attach(edit reply, plan, line, position, link, width)
    reply
  })

  var bands: List<Band> = [Band { role: :line(line), drawing: card }]
  for at, row in split_into_rows(replies, width, reply_gap) {
    bands.push(Band {
      role: if at == 0 { :first_replies } else { :more_replies },
      drawing: draw_row(row),
    })
  }

  bands
}

fn draw_row(replies: [Drawing]) -> Drawing {
  var row = Drawing {}
  for at, x in centered_axes(replies, reply_gap) {
    row.stems.push([Point { x: 0, y: 0 }, Point { x, y: 0 }, Point { x, y: stem_drop }])
    row.add(replies[at], x, stem_drop)
  }

  row
}

fn is_nested(plan: Plan, link: Link) -> Bool {
  link is :arrow(to) and plan.place(to).role is :branch
}

// Hangs a reply's one arrow or tag from the bottom of `above`.
fn attach(edit above: Drawing, plan: Plan, from: Size, position: Size, link: Link, width: Int) {
  start = Point { x: 0, y: above.height }
  var arrow = Arrow { from, position, to: none, points: [start] }
  target = match link {
    :return_tag(to) => {
      above.stems.push([start, Point { x: 0, y: start.y + 6 }])
      return above.add(Drawing.of(panels.return_tag(plan, from, position, to)), 0, start.y + 6)
    }
    :ending => Drawing.of(panels.end_mark())
    :signpost(to) => {
      arrow.to = to
      Drawing.of(panels.signpost(plan, from, to))
    }
    :arrow(to) => {
      arrow.to = to
      if not is_nested(plan, link) { return above.loose.push(arrow) }
      draw_nested(plan, to, width)
    }
  }

  top = start.y + if target.entry > 0 { short_arrow / 2 } else { short_arrow }
  arrow.finish(top + target.entry)
  above.arrows.push(arrow)
  above.add(target, 0, top)
}

fn draw_passage(plan: Plan, passage: Passage) -> Drawing {
  body = draw_column(plan, passage, row_width)
  if not body.loose.is_empty() { panic("an arrow's line is further down its passage") }

  var captioned = Drawing.of(panels.caption(plan, passage.first))
  captioned.add(body, 0, captioned.height + 8)
  captioned
}

// Sheets are counted from 0 here.
pub fn draw_sheet(plan: Plan, sheet: Size) -> Drawing {
  var drawing = Drawing {}
  passages = plan.paging.sheets[sheet].map(passage => draw_passage(plan, passage))
  for row in split_into_rows(passages, row_width, passage_gap) {
    top = if drawing.height == 0 { 0 } else { drawing.height + passage_gap }
    for at, x in centered_axes(row, passage_gap) { drawing.add(row[at], x, top) }
  }

  drawing
}
