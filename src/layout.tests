// These check the rules on the finished geometry, and not on the decisions that led to it.
import ./conversation { Conversation, Line, Reply }
import ./drawing { Placed }
import ./model { invent }
import ./panels { Ink }
import ./parser { parse }
import ./samples { linked, tangled }

data Area { left: Int, top: Int, right: Int, bottom: Int }

fn Placed.area(self) -> Area {
  Area { left: @at.x, top: @at.y, right: @at.x + @panel.width, bottom: @at.y + @panel.height }
}

fn Area.overlaps(self, other: Area) -> Bool {
  @left < other.right and other.left < @right and @top < other.bottom and other.top < @bottom
}

fn Area.holds(self, other: Area) -> Bool {
  @left <= other.left and other.right <= @right and @top <= other.top and other.bottom <= @bottom
}

fn Area.top_middle(self) -> Point { Point { x: @left + (@right - @left) / 2, y: @top } }

fn Area.bottom_middle(self) -> Point { Point { ..@top_middle(), y: @bottom } }

fn segments(points: [Point]) -> List<Area> {
  List.filled_by(points.size - 1, at => {
    (a, b) = (points[at], points[at + 1])
    expect a.x == b.x or a.y == b.y
    Area { left: min(a.x, b.x), top: min(a.y, b.y), right: max(a.x, b.x), bottom: max(a.y, b.y) }
  })
}

// Whether two segments run along each other, and don't just cross.
fn Area.runs_along(self, other: Area) -> Bool {
  across = min(@right, other.right) - max(@left, other.left)
  down = min(@bottom, other.bottom) - max(@top, other.top)
  (across > 0 and down == 0) or (down > 0 and across == 0)
}

fn Placed.label_areas(self) -> List<Area> {
  @panel.labels.map(label => {
    (left, top) = (@at.x + label.x, @at.y + label.y)
    Area { left, top, right: left + label.font.width(label.text), bottom: top + label.font.size }
  })
}

fn check_labels(placed: Placed) {
  areas = placed.label_areas()
  for at, area in areas {
    expect placed.area().holds(area) and not areas[..at].any(other => other.overlaps(area))
  }
}

fn check_nothing_is_covered(sheet: Drawing) {
  bounds = Area { left: sheet.left, top: 0, right: sheet.right, bottom: sheet.height }

  // Of a box, only the words have to stay clear.
  solid = sheet.panels.flat_map(placed => {
    if placed.panel.subject is :box(_, _) { placed.label_areas() } else { [placed.area()] }
  })

  for placed in sheet.panels {
    expect bounds.holds(placed.area())
    check_labels(placed)
  }

  for at, area in solid { expect not solid[..at].any(other => other.overlaps(area)) }

  // A stem counts as going to line -1, and an arrow to END to line -2.
  var strokes = sheet.stems.flat_map(stem => segments(stem).map(segment => (-1, segment)))
  for arrow in sheet.arrows {
    strokes.append(
      segments(arrow.points).map(segment => (arrow.to.map(to => Int(to)) else -2, segment))
    )
  }

  for at, (to, segment) in strokes {
    expect bounds.holds(segment) and not solid.any(area => area.overlaps(segment))
    expect not strokes[..at].any(
      ((other_to, other)) => other_to != to and other.runs_along(segment)
    )
  }
}

// A box surrounds its topic's cards and no others, and arrows from outside go to its first line.
fn check_boxes(plan: Plan, sheet: Drawing) {
  for placed in sheet.panels {
    if placed.panel.subject is :card(line, _) and plan.is_boxed[line] {
      expect sheet.panels.count(box => box.panel.subject is :box(first, _) and first == line) >= 1
    }
  }

  for box in sheet.panels {
    :box(first, is_whole) = box.panel.subject else continue
    var inside = List<Size>()
    for placed in sheet.panels {
      if placed.panel.subject is :card(line, _) and box.area().overlaps(placed.area()) {
        expect box.area().holds(placed.area()) and first <= line < plan.place(first).stop
        inside.push(line)
      }
    }

    // The topic's cards on this sheet are in the box, unless they're in another passage.
    for line in first..plan.place(first).stop {
      expect inside.has(line) == (plan.paging.passage_of[line] == plan.paging.passage_of[inside[0]])
    }

    // A solid box has all of its topic's column, and a dashed one says whose part it has.
    stop = plan.place(first).stop
    is_cut =
      plan.paging.sheets.any(passages => passages.any(it => it.head == first and it.stop < stop))
    expect is_whole == not is_cut
    expect box.words(:quiet) == without_spaces(
      if is_cut {
        "part of {first + 1}'s topic"
      } else {
        "topic of {stop - first} line{if stop - first == 1 { "" } else { "s" }}"
      }
    )

    expect plan.is_boxed[first] and (inside.has(first) or not is_whole)
    for arrow in sheet.arrows {
      // A topic inside this one may have moved out, and its signposts are still the topic's own.
      is_outsider = not first <= arrow.from < plan.place(first).stop
      if arrow.to is some(to) and inside.has(to) and is_outsider { expect to == first }
    }
  }
}

fn without_spaces(text: Str) -> Text { text.words().list().join("") }

// A word can be split between rows, so spaces are left out.
fn Placed.words(self, ink: Ink) -> Text {
  without_spaces(@panel.labels.filter(label => label.ink == ink).map(label => label.text).join(""))
}

fn check_card(line: Line, number: Int, card: Placed) {
  expect card.words(:header).starts_with(without_spaces("{number} {line.name}"))
  expect card.words(:speaker) == without_spaces(line.speaker)
  expect card.words(:speech) == without_spaces(line.text)
}

fn check_replies(plan: Plan, sheet: Drawing, line: Size, card: Area) {
  var previous = card
  for position, reply in plan.line(line).replies {
    shown = sheet.panels.filter(placed => placed.panel.subject == :reply(line, position))
    is_silent =
      reply.text.is_empty() and reply.terms.is_empty() and plan.line(line).replies.size == 1
    expect shown.size == if is_silent { 0 } else { 1 }
    area = if is_silent { card } else { shown[0].area() }
    if not is_silent {
      expect area.top > previous.bottom or (area.top == previous.top and area.left > previous.right)
    }

    for slip in shown {
      expect slip.words(:reply) == without_spaces(reply.text)
      expect slip.words(:accent) == without_spaces(plan.outline.conversation.spell(reply.terms))
    }

    previous = area
    arrows = sheet.arrows.filter(arrow => arrow.from == line and arrow.position == position)
    tags = sheet.panels.filter(placed => {
      placed.panel.subject is :return_tag(from, at, _) and from == line and at == position
    })

    expect arrows.size + tags.size == 1
    for tag in tags {
      expect tag.panel.subject is :return_tag(_, _, to) and reply.target == :line(to)
      expect sheet.stems.has([area.bottom_middle(), tag.area().top_middle()])
    }

    for arrow in arrows {
      expect arrow.points[0] == area.bottom_middle()
      hit = sheet.panels.filter(placed => placed.area().top_middle() == arrow.points.last())
      expect hit.size == 1
      expect match hit[0].panel.subject {
        :card(to, _) | :signpost(_, to) => reply.target == :line(to)
        :end_mark => reply.target == :end
        else => false
      }
    }
  }
}

// Passages are read left to right and then down, in the order of their lines.
fn check_passage_order(sheet: Drawing) {
  captions = sheet.panels.filter_map(placed => {
    if placed.panel.subject is :caption(line) { (placed.at.y, placed.at.x, line) } else { none }
  })

  expect captions.sorted().map(caption => caption.2).is_sorted()
}

fn check_sheets(plan: Plan) {
  var drawn = List<Int>()
  for number in 0..plan.paging.sheets.size {
    sheet = draw_sheet(plan, number)
    check_nothing_is_covered(sheet)
    check_boxes(plan, sheet)
    check_passage_order(sheet)
    for placed in sheet.panels {
      :card(line, _) = placed.panel.subject else continue
      expect plan.sheet_number(line) == number + 1
      check_card(plan.line(line), line + 1, placed)
      check_replies(plan, sheet, line, placed.area())
      drawn.push(line)
    }
  }

  expect drawn.sorted() == List.filled_by(plan.fates.size, line => line)
}

test "branches stand side by side, and meet again straight below where they parted" {
  sheet = draw_sheet(Plan(linked([[1, 2], [3], [4], [4], []]), 24), 0)
  cards =
    sheet.panels.filter(placed => placed.panel.subject is :card(_, _)).map(placed => placed.area())
  expect cards[1].right < cards[3].left
  expect cards[4].left == cards[0].left and cards[4].top > cards[2].bottom
}

test "a long menu wraps into rows" {
  menu: List<Int> = List.filled_by(20, at => at + 1)
  plan = Plan(linked([menu] + List.filled(20, [0, 21]) + [[]]), each(3, 24, 1000))
  check_sheets(plan)
  expect draw_sheet(plan, 0).width() < row_width + 100
}

test "a topic that's too long for a sheet is boxed in parts" {
  check_sheets(Plan(linked([[1, -1], [2], [3], [4], [5], [6], [0]]), each(1, 4, 6)))
}

test "answers that all offer each other again" {
  check_sheets(Plan(linked(List.filled(7, [1, 2, 3, 4, 5, 6, -1])), each(1, 6, 24)))
}

// Most replies go a little way on, as they do in real conversations, so that topics form and nest.
fn grown(picks: [(u8, u8, u8)]) -> List<List<Int>> {
  var targets: List<List<Int>> = [[]]
  for (parent, kind, other) in picks {
    targets[targets.size - 1 - Int(parent) % min(targets.size, 4)].push(targets.size)
    far = Int(other) % (picks.size + 2) - 1
    targets.push(match kind % 4 {
      0 => [far]
      1 => [Int(other) % targets.size]
      else => []
    })
  }

  targets
}

test "every rule holds for conversations with nested topics" (
  picks: List<(u8, u8, u8)>,
  size: u8,
  is_silent: Bool,
) {
  var conversation = linked(grown(picks))
  if is_silent {
    conversation.lines = conversation.lines.map(line => Line {
      ..line,
      replies: line.replies.map(reply => Reply { ..reply, text: "" }),
    })
  }

  check_sheets(Plan(conversation, 40 - Int(size) % 40))
}

// The checks compare every pair of strokes, so the conversations are kept small.
type Replies = List<u8> where it.size <= 8
type Tangle = List<Replies> where it.size <= 50

test "every rule holds for tangled conversations" (picks: Tangle, size: u8) {
  check_sheets(Plan(tangled(picks), 40 - Int(size) % 40))
}

type Growth = List<(u8, u8, u8)> where it.size <= 12
type Phrase = Text where it.size <= 40
type Phrases = List<Phrase> where 1 <= it.size <= 8

test "every rule holds whatever the lines say" (picks: Growth, phrases: Phrases, size: u8) {
  // The texts come in many lengths, from none to several rows. The parser trims them.
  texts = List.filled_by(7, at => phrases[at % phrases.size].trim().repeat(at * at))
  plain = linked(grown(picks))
  lines = List.filled_by(plain.lines.size, at => Line {
    name: "n{at}{texts[at % 7]}",
    speaker: texts[(at + 2) % 7],
    text: texts[(at + 4) % 7],
    replies: List.filled_by(plain.lines[at].replies.size, position => Reply {
      ..plain.lines[at].replies[position],
      text: texts[(at + 3 * position) % 7],
    }),
  })

  check_sheets(Plan(Conversation { ..plain, lines }, 12 - Int(size) % 12))
}

test "a long speech and a long reply are shown in full" {
  speech = List.filled_by(600, at => "word{at}").join(" ")
  check_sheets(Plan(parse("== a: {speech}\n{speech}\n\n{speech}\n> {speech} -> a\n> b -> END"), 20))
}

test "a reply that looks blank still has room for its number" {
  blank = each(" ", "\t", "\u{b}", "\u{c}", "\u{85}", "\u{a0}", "\u{200b}", "\u{3000}")
  check_sheets(Plan(parse("== a\n> {blank}{blank} -> a\n> {blank} -> END"), 20))
}

test "terms are shown in full, with or without words" {
  flags = each(["a"], ["W".repeat(90)], List.filled_by(60, at => "flag_{at}"))
  terms = flags.map(flag => "set {flag}, if {flag}").join(", ")
  reply = "{each("", "> Go on. ")}-> b: {terms}, once"
  check_sheets(Plan(parse("== a\n{reply}\n== b\n{reply}\n-> a\n-> END: once"), each(1, 20)))
}

test "every rule holds for conversations with terms" {
  for seed in 0..300 {
    check_sheets(Plan(parse(invent(seed).source()), 1 + seed % 8))
  }
}

test "a long name leaves room for two badges" {
  check_sheets(Plan(parse("given: key\n== {"W".repeat(each(1, 12, 90))}\n-> END: if key"), 20))
}
