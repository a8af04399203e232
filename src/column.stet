// Stacks drawings in a column, and leads their loose arrows past each other.
//
// In the gap below each band, the arrows to each line get a track of their own. It takes them to
// the axis if their line is next, and otherwise out to a lane on the right. So arrows stay clear of
// all panels, and share a stretch only if they go to the same line.
import ./drawing { Arrow, Drawing, Point }

const track_spacing = 10
const lane_spacing = 12
const arrow_length = 22

pub type Role =
  | line(Size)     // It begins with this line's card.
  | first_replies  // It's a row of replies, whose stems start at the top of its axis.
  | more_replies   // The same, for replies that didn't fit in the row above.

pub data Band { role: Role, drawing: Drawing }

// The arrows that are on their way down to one line.
data Lane { to: Size, arrows: List<Arrow> }

type Stack { drawing: Drawing = Drawing {}, lanes: List<Lane?> = [], first_lane_x: Int }

fn Stack.lane_to(self, line: Size) -> Size? { @lanes.find_where(lane => lane?.to == line) }

fn Stack.open_lane(edit self, to: Size) -> Size {
  if @lane_to(to) is some(open) { return open }
  if not @lanes.any(lane => lane is none) { @lanes.push(none) }
  free = @lanes.find_where(lane => lane is none) else panic("there's a free lane")
  @lanes[free] = Lane { to, arrows: [] }
  free
}

// Moves the loose arrows into lanes, except those to `next`, which it returns.
fn Stack.divert(edit self, next: Size?) -> List<Arrow> {
  var arriving = List<Arrow>(), tracks = Map<Size, Int>()
  for taken in replace(edit @drawing.loose, []) {
    var arrow = taken
    to = arrow.to else panic("an arrow to END is never loose")
    if next == to {
      arriving.push(arrow)
      continue
    }

    y = tracks.get_or_insert(to, @drawing.height + track_spacing * (tracks.size + 1))
    number = @open_lane(to)
    x = @first_lane_x + number * lane_spacing
    arrow.cross(y, x)
    @drawing.right = max(@drawing.right, x)
    edit lane = @lanes[number] else panic("the lane was just opened")
    lane.arrows.push(arrow)
  }

  @drawing.height += track_spacing * tracks.size
  arriving
}

// Adds a band that begins with a line, and brings in all the arrows to it. Their track is the
// lowest, so that no other arrow is still on the axis.
fn Stack.add_line(edit self, line: Size, take band: Drawing) {
  var arriving = @divert(line)
  if @lane_to(line) is some(number) and @lanes[number].take() is some(lane) {
    arriving.append(lane.arrows)
  }

  track = @drawing.height + if arriving.all(arrow => arrow.x() == 0) { 4 } else { 14 }
  top = track + arrow_length
  for edit arrow in arriving {
    arrow.cross(track, 0)
    arrow.finish(top + band.entry)
  }

  @drawing.arrows.append(arriving)
  @drawing.add(band, 0, top)
}

// Adds a further row of replies, and ties it to the row at `above` by a stem that goes round on the
// left. Returns its top.
fn Stack.add_more_replies(edit self, take band: Drawing, above: Int, stem_x: Int) -> Int {
  _ = @divert(none)
  top = @drawing.height + 18
  corners = [(0, above), (stem_x, above), (stem_x, top), (0, top)]
  @drawing.stems.push(corners.map(((x, y)) => Point { x, y }))
  @drawing.left = min(@drawing.left, stem_x)
  @drawing.add(band, 0, top)
  top
}

// The first band has to begin with a line.
pub fn stack(take bands: List<Band>) -> Drawing {
  var left = 0, right = 0
  for band in bands {
    left = min(left, band.drawing.left)
    right = max(right, band.drawing.right)
  }

  var stack = Stack { first_lane_x: right + lane_spacing }, row_top = 0
  stack.drawing.entry = bands[0].drawing.entry
  for at, band in take bands {
    match band.role {
      :line(_) if at == 0 => stack.drawing.add(take band.drawing, 0, 0)
      :line(line) => stack.add_line(line, take band.drawing)
      :first_replies => {
        row_top = stack.drawing.height + 10
        stack.drawing.stems.push([
          Point { x: 0, y: stack.drawing.height },
          Point { x: 0, y: row_top },
        ])
        stack.drawing.add(take band.drawing, 0, row_top)
      }
      :more_replies =>
        row_top = stack.add_more_replies(take band.drawing, row_top, left - lane_spacing)
    }
  }

  for lane in stack.lanes {
    if lane is some(open) { stack.drawing.loose.append(open.arrows) }
  }

  stack.drawing
}
