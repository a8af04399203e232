import ./drawing { centered_axes, split_into_rows }

fn block(width: Int) -> Drawing { Drawing { left: -width / 2, right: width / 2, height: 50 } }

// A band for this line, with a loose arrow to each target, 20 pixels apart.
fn band(line: Size, targets: [Size]) -> Band {
  loose = List.filled_by(targets.size, position => Arrow {
    from: line,
    position,
    to: targets[position],
    points: [Point { x: 20 * position, y: 50 }],
  })

  Band { role: :line(line), drawing: Drawing { ..block(100), loose } }
}

fn corners(arrow: Arrow) -> List<(Int, Int)> { arrow.points.map(point => (point.x, point.y)) }

test "an arrow to the next line goes straight down" {
  column = stack([band(0, [1]), band(1, [])])
  expect column.arrows.map(arrow => corners(arrow)) == [[(0, 50), (0, 76)]]
  expect column.height == 126 and column.width() == 100
}

test "an arrow goes round a line that it skips, and clears the axis first" {
  column = stack([band(0, [2, 1]), band(1, []), band(2, [])])
  expect corners(column.arrows[0]) == [(20, 50), (20, 74), (0, 74), (0, 96)]
  expect corners(column.arrows[1]) == [(0, 50), (0, 60), (62, 60), (62, 160), (0, 160), (0, 182)]
}

test "a lane is used again once it's free, and arrows that leave the column stay loose" {
  column = stack([band(0, [2]), band(1, []), band(2, [9]), band(3, [8])])
  expect column.right == 62
  expect column.loose.map(arrow => (arrow.to, arrow.x())) == [(8, 0), (9, 62)]
}

test "rows wrap in order, and are centered" {
  rows = split_into_rows([block(40), block(40), block(200), block(40)], 100, 10)
  expect rows.map(row => row.size) == [2, 1, 1]
  expect centered_axes(rows[0], 10) == [-25, 25]
}
