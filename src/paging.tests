import ./samples { linked, tangled }
import ./topics { find_boxes }

fn sheets_of(targets: [List<Int>], limit: LinesPerSheet) -> List<Size> {
  outline = Outline(linked(targets))
  Paging(outline, find_boxes(outline), limit).sheet_of
}

test "a conversation that fits has one sheet" {
  expect sheets_of([[1, 2, -1], [0], [0]], 4) == [0, 0, 0]
}

test "the largest topic moves out whole, and the way on stays with its menu" {
  expect sheets_of([[1, 6, 7], [2, 3, 4, 5], [0], [0], [0], [0], [0], []], 6)
    == [0, 1, 1, 1, 1, 1, 0, 0]
}

test "a long column is cut into passages that stand side by side" {
  expect sheets_of([[1], [2], [3], [4], [5], []], 4) == [0, 0, 0, 0, 1, 1]
}

test "a column is cut above a fork, and not between it and its meeting" {
  outline = Outline(linked([[1], [2], [3, 4], [5], [5], []]))
  expect Paging(outline, find_boxes(outline), 8).passage_of == [0, 0, 2, 2, 2, 2]
}

test "unreachable lines have their own sheet" { expect sheets_of([[], [0], []], 24) == [0, 1, 1] }

test "each line is in one passage, and no sheet is empty or too full" (
  picks: List<List<u8>>,
  size: u8,
) {
  limit = Int(size) % 12 + 1
  outline = Outline(tangled(picks))
  paging = Paging(outline, find_boxes(outline), limit)
  for sheet in 0..paging.sheets.size {
    expect 1 <= paging.sheet_of.count(it => it == sheet) <= limit
  }

  for line, sheet in paging.sheet_of {
    homes = paging.sheets[sheet].filter(passage => passage.first == paging.passage_of[line])
    expect homes.size == 1 and homes[0].first <= line < homes[0].stop
  }
}
