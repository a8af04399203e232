// Paints a sheet's drawing as SVG. The colors and strokes are in style.html and stuck.html.
import markup
import ./drawing { Arrow, Placed, Point }
import ./layout
import ./panels { Label }
import ./plan { Plan }
import ./typeset { Font }

const style: Html = embed "style.html"

// This, and its row of the key, are only added if a player can get stuck somewhere.
const stuck_style: Html = embed "stuck.html"

const page_margin = 36
const key_margin = 18
const key_row_height = 28
const min_width = 960
const corner_radius = 7
const tip_length = 8
const hue_count = 6

pub fn file_name(number: Int) -> Text { "sheet-{number}.svg" }

// The inverse of file_name.
pub fn sheet_number(name: Str) -> Int? {
  number = try name.trim_prefix("sheet-").trim_suffix(".svg").to_int()
  if name == file_name(number) { number } else { none }
}

// Whether a file begins as this program's sheets do, and its title has this number.
pub fn is_sheet(contents: [u8], number: Int) -> Bool {
  contents.starts_with(`<svg xmlns="http://www.w3.org/2000/svg" class="dialogue-sheet" `)
    and contents.contains(", sheet {number}</title>")
}

pub type Painter { plan: read Plan, hues: List<Int> }

// A line shares a color with the tags and the meeting arrows that lead to it. Such lines take the
// colors in turn, so those that are near each other differ.
pub fn Painter.new(plan: Plan) -> Painter {
  var hues = List<Int>(), next = 0
  for line, sources in plan.sources {
    hues.push(next % hue_count)
    if plan.place(line).role is :meeting or sources.any(from => from >= line) { next += 1 }
  }

  Painter { plan, hues }
}

// The style classes that say what kind of line this is.
fn Painter.classes(self, line: Size) -> Text {
  place = @plan.place(line)
  kind = match @plan.fates[line] {
    :in_loop(_) => "trapped loop"
    :before_loop => "trapped"
    :can_end => if place.is_required { "required" } else { "optional" }
  }

  stuck = if @plan.verdict.can_get_stuck(line) { "stuck " } else { "" }
  "{kind} {stuck}{if place.is_reachable { "" } else { "unreachable " }}hue{@hues[line]}"
}

// Makes something a link to a line's card. A link within a sheet survives renaming its file.
fn Painter.link(self, from: Size, to: Size, content: Html) -> Html {
  sheet = @plan.sheet_number(to)
  if sheet == @plan.sheet_number(from) { return "<a href='#line-{to + 1}'>{content}</a>" }
  "<a href='./{file_name(sheet)}#line-{to + 1}'>{content}</a>"
}

fn text(label: Label) -> Html {
  weight = if label.font.is_bold { 700 } else { 400 }
  "<text x='{label.x}' y='{label.y + label.font.size}' font-size='{label.font.size}' font-weight='{weight}' class='ink-{label.ink.name}'>{label.text}</text>"
}

fn card_shape(width: Int, height: Int, header_height: Int) -> Html {
  head = "M0 {header_height}V6q0 -6 6 -6H{width - 6}q6 0 6 6V{header_height}z"
  "<rect class='body' width='{width}' height='{height}' rx='6'/><path class='head' d='{head}'/><rect class='edge' width='{width}' height='{height}' rx='6'/>"
}

fn rounded(width: Int, height: Int, radius: Int) -> Html {
  "<rect width='{width}' height='{height}' rx='{radius}'/>"
}

fn tag_shape(width: Int, height: Int) -> Html {
  "{rounded(width, height, height / 2)}<path d='M11 5l-3 3l3 3M8 8h6a3.5 3.5 0 0 1 0 7h-3'/>"
}

fn signpost_shape(width: Int, height: Int) -> Html {
  "<path d='M0 0H{width}V{height - 10}L{width / 2} {height}L0 {height - 10}z'/>"
}

fn Painter.panel(self, placed: Placed) -> Html {
  (width, height) = (placed.panel.width, placed.panel.height)
  words = placed.panel.labels.map(label => text(label))
  painted: Html = match placed.panel.subject {
    :card(line, header_height) => "<g id='line-{line + 1}' class='card {@classes(line)}'>{card_shape(width, height, header_height)}{words}</g>"
    :reply(line, position) => "<g id='reply-{line + 1}-{position + 1}' class='reply'>{rounded(width, height, 10)}{words}</g>"
    :return_tag(from, position, to) => @link(
      from,
      to,
      "<g id='tag-{from + 1}-{position + 1}' class='tag {@classes(to)}'>{tag_shape(width, height)}{words}</g>",
    )
    :signpost(from, to) => @link(
      from,
      to,
      "<g class='signpost {@classes(to)}'>{signpost_shape(width, height)}{words}</g>",
    )
    :heading => "{words}<path class='rule' d='M0 {height}H{width}'/>"
    :end_mark => "<g class='end'>{rounded(width, height, 3)}{words}</g>"
    :caption(line) => {
      caption: Html = "<g class='caption'>{rounded(width, height, 10)}{words}</g>"
      if @plan.place(line).gate is some(gate) { @link(line, gate, caption) } else { caption }
    }
    :box(_, is_whole) => "<g class='box {if is_whole { "whole" } else { "part" }}'>{rounded(width, height, 12)}{words}</g>"
  }

  "<g transform='translate({placed.at.x} {placed.at.y})'>{painted}</g>\n"
}

fn distance(a: Point, b: Point) -> Int { (b.x - a.x).abs() + (b.y - a.y).abs() }

fn toward(from: Point, to: Point, length: Int) -> Text {
  "{from.x + (to.x - from.x).sign() * length} {from.y + (to.y - from.y).sign() * length}"
}

// Round corners tell arrows that join from arrows that only cross.
fn path_through(points: [Point]) -> Text {
  var path = "M{points[0].x} {points[0].y}"
  for at in 1..points.size - 1 {
    (before, corner, after) = (points[at - 1], points[at], points[at + 1])
    radius = min(corner_radius, min(distance(before, corner), distance(corner, after)) / 2)
    path.add(
      "L{toward(corner, before, radius)}Q{corner.x} {corner.y} {toward(corner, after, radius)}"
    )
  }

  last = points[points.size - 1]
  "{path}L{last.x} {last.y}"
}

fn Painter.arrow(self, arrow: Arrow) -> Html {
  classes: Text = match arrow.to {
    some(to) if @plan.place(to).role is :meeting => @classes(to)
    some(to) => "direct {@classes(to)}"
    none => "direct"
  }

  tip = arrow.points[arrow.points.size - 1]
  shaft = arrow.points[..arrow.points.size - 1] + [Point { x: tip.x, y: tip.y - tip_length }]
  "<g id='arrow-{arrow.from + 1}-{arrow.position + 1}' class='arrow {classes}'><path class='shaft' d='{path_through(shaft)}'/><path class='tip' d='M{tip.x} {tip.y}l-5 -{tip_length + 1}h10z'/></g>\n"
}

fn stem(points: [Point]) -> Html {
  "<path class='stem' d='M{points.map(point => "{point.x} {point.y}").join("L")}'/>\n"
}

type Swatch = card | rounded | tag

// The key at the foot of each sheet. The entries on getting stuck have a row of their own.
table KeyEntry   | is_stuck: Bool | swatch: Swatch | classes: Str          | meaning: Str {
  required       | false          | :card          | "card required"       | "on every route to an ending"
  optional       | false          | :card          | "card optional"       | "optional"
  trapped        | false          | :card          | "card trapped"        | "no route to an ending"
  in_loop        | false          | :card          | "card trapped loop"   | "inescapable loop"
  reply          | false          | :rounded       | "reply"               | "reply"
  tag            | false          | :tag           | "tag hue0"            | "return"
  box            | false          | :rounded       | "box"                 | "topic with one way in"
  stuck          | true           | :card          | "card optional stuck" | "a player can get stuck here"
  stuck_required | true           | :card          | "card required stuck" | "a player can get stuck here, and it's on every route to an ending"
}

fn key_rows(has_stuck: Bool) -> List<List<KeyEntry>> {
  KeyEntry.all
    .filter(entry => has_stuck or not entry.is_stuck)
    .group_by(entry => entry.is_stuck)
    .values()
}

fn key(rows: [List<KeyEntry>]) -> List<Html> {
  var entries = List<Html>()
  for at, row in rows {
    var x = 0
    for entry in row {
      swatch = match entry.swatch {
        :card => card_shape(26, 20, 9)
        :rounded => rounded(26, 20, 6)
        :tag => tag_shape(26, 20)
      }

      meaning = text(Label { text: entry.meaning, x: 32, y: 3, font: :note, ink: :quiet })
      entries.push(
        "<g transform='translate({x} {at * key_row_height})'><g class='{entry.classes}'>{swatch}</g>{meaning}</g>\n"
      )
      x += Font.note.width(entry.meaning) + 54
    }
  }

  entries
}

// Sheets are counted from 0 here.
pub fn Painter.sheet(self, sheet: Size) -> Text {
  drawing = layout.draw_sheet(@plan, sheet)
  width = max(min_width, drawing.width() + 2 * page_margin)
  heading = panels.heading(@plan, sheet, width - 2 * page_margin)
  top = page_margin + heading.height + 28
  bottom = top + drawing.height + page_margin
  has_stuck = @plan.verdict.marks_any_line()
  styles: Html = if has_stuck { "{style}{stuck_style}" } else { style }
  rows = key_rows(has_stuck)
  height = bottom + rows.size * key_row_height + 2 * key_margin
  left = (width - drawing.width()) / 2 - drawing.left

  page: Html = """
    <svg xmlns="http://www.w3.org/2000/svg" class="dialogue-sheet" width="{width}" height="{height}" viewBox="0 0 {width} {height}" xml:space="preserve">
    <title>{@plan.outline.conversation.title}, sheet {sheet + 1}</title>
    {styles}<rect class="paper" width="{width}" height="{height}"/>
    {@panel(Placed { at: Point { x: page_margin, y: page_margin }, panel: heading })}
    <g transform="translate({left} {top})">
    {drawing.panels.map(placed => @panel(placed))}{drawing.stems.map(points => stem(points))}{drawing.arrows.map(arrow => @arrow(arrow))}</g>
    <path class="rule" d="M{page_margin} {bottom}H{width - page_margin}"/>
    <g transform="translate({page_margin} {bottom + key_margin})">
    {key(rows)}</g>
    </svg>

    """
  page.xml()
}
