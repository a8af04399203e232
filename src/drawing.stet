// A part of a sheet that has been laid out, and can be placed inside a larger one.
import ./panels { Panel }

pub data Point { x: Int, y: Int }

// A panel, and its top left corner.
pub data Placed { at: Point, panel: Panel }

// The arrow of the reply at `position` in the line `from`. It goes to a line, or else to END.
pub data Arrow { from: Size, position: Size, to: Size?, points: List<Point> }

// x is measured from the drawing's axis, on which its first card is centered, and y from its top.
pub data Drawing {
  left: Int = 0,
  right: Int = 0,
  height: Int = 0,
  entry: Int = 0,  // how far down the axis an arrow from above has to go to reach the first card
  panels: List<Placed> = [],  // from back to front
  stems: List<List<Point>> = [],  // the plain strokes that tie replies and tags to their line
  arrows: List<Arrow> = [],
  // Arrows to lines that are further down. Each runs straight down from its last point, and has a
  // clear way out of the bottom of the drawing.
  loose: List<Arrow> = [],
}

fn shift(edit points: List<Point>, x: Int, y: Int) {
  for edit point in points { point = Point { x: point.x + x, y: point.y + y } }
}

// The panel by itself, centered on the axis.
pub fn Drawing.of(take panel: Panel) -> Drawing {
  left = -(panel.width / 2)
  Drawing {
    left,
    right: left + panel.width,
    height: panel.height,
    panels: [Placed { at: Point { x: left, y: 0 }, panel }],
  }
}

pub fn Drawing.width(self) -> Int { @right - @left }

// Adds another drawing with its axis at x and its top at y, and grows to hold it.
pub fn Drawing.add(edit self, take part: Drawing, x: Int, y: Int) {
  @left = min(@left, part.left + x)
  @right = max(@right, part.right + x)
  @height = max(@height, part.height + y)
  for edit placed in part.panels { placed.at = Point { x: placed.at.x + x, y: placed.at.y + y } }
  for edit stem in part.stems { shift(edit stem, x, y) }
  for edit arrow in part.arrows { shift(edit arrow.points, x, y) }
  for edit arrow in part.loose { shift(edit arrow.points, x, y) }

  @panels.append(take part.panels)
  @stems.append(take part.stems)
  @arrows.append(take part.arrows)
  @loose.append(take part.loose)
}

pub fn Arrow.x(self) -> Int { @points[@points.size - 1].x }

// Runs down to y, and then across to x.
pub fn Arrow.cross(edit self, y: Int, x: Int) {
  if @x() == x { return }
  @points.push(Point { x: @x(), y })
  @points.push(Point { x, y })
}

pub fn Arrow.finish(edit self, y: Int) { @points.push(Point { x: @x(), y }) }

// Splits drawings into rows, in order. A row is only wider than `width` if it has just one.
pub fn split_into_rows(take parts: List<Drawing>, width: Int, gap: Int) -> List<List<Drawing>> {
  var rows = List<List<Drawing>>(), used = 0
  for part in take parts {
    if rows.is_empty() or used + part.width() > width {
      rows.push([])
      used = 0
    }

    used += part.width() + gap
    rows[rows.size - 1].push(part)
  }

  rows
}

// Where the axis of each drawing goes, to stand them side by side with the row centered on 0.
pub fn centered_axes(row: [Drawing], gap: Int) -> List<Int> {
  if row.size == 1 { return [0] }
  var axes = List<Int>(), x = -(row.sum(part => part.width() + gap) - gap) / 2
  for part in row {
    axes.push(x - part.left)
    x += part.width() + gap
  }

  axes
}
