// Shares a conversation out among sheets.
//
// A column that's too long is cut into passages, and a nested topic that doesn't fit moves out and
// becomes a column of its own. Passages are then packed onto sheets in reading order.
import ./outline { Outline }

// Topics can nest half as deep as this on a sheet, and drawing them is recursive.
pub type LinesPerSheet = Int where 1 <= it <= 1000

// A stretch of the column that begins at `head`. It holds the lines `first..stop`, except for those
// in topics that have moved out.
pub data Passage { head: Size, first: Size, stop: Size }

pub data Paging {
  sheets: List<List<Passage>>,
  sheet_of: List<Size>,
  passage_of: List<Size>,  // For each line, the first line of its passage.
}

// How many lines something has, and how many of them are stacked one above another.
data Bulk { lines: Int = 0, height: Int = 0 }

fn Bulk.above(self, below: Bulk) -> Bulk {
  Bulk { lines: @lines + below.lines, height: @height + below.height }
}

// Adds a branch to a line and the other branches that are beside it.
fn Bulk.with_branch(self, branch: Bulk) -> Bulk {
  Bulk { lines: @lines + branch.lines, height: max(@height, 1 + branch.height) }
}

fn Bulk.fits(self, room: Bulk) -> Bool { @lines <= room.lines and @height <= room.height }

fn Bulk.fills_half_of(self, room: Bulk) -> Bool {
  2 * @lines >= room.lines or 2 * @height >= room.height
}

const one_line = Bulk { lines: 1, height: 1 }

// The bulk of each line with all that it guards.
fn measure(outline: Outline) -> List<Bulk> {
  var bulks = List.filled(outline.places.size, one_line)
  for line in reverse 0..bulks.size {
    var bulk = one_line, child = line + 1
    while child < outline.places[line].stop {
      place = outline.places[child]
      bulk = if place.role is :branch {
        bulk.with_branch(bulks[child])
      } else {
        bulk.above(bulks[child])
      }

      child = place.stop
    }

    bulks[line] = bulk
  }

  bulks
}

type Cutter {
  outline: read Outline,
  is_boxed: [Bool],
  bulks: List<Bulk>,
  room: Bulk,
  heads: List<Size>,  // the columns that are still to be cut
  passages: List<Passage> = [],
  passage_of: List<Size>,
}

fn Cutter.cut_column(edit self, head: Size) {
  stop = @outline.places[head].stop
  var first = head, line = head, used = Bulk {}
  while line < stop {
    if line != head and @is_boxed[line] {
      if @keep_if_it_fits(line, first, used.above(@bulks[line])) { used = used.above(@bulks[line]) }
      line = @outline.places[line].stop
      continue
    }

    branches = @outline.branches(line)
    var whole = one_line
    for branch in branches { whole = whole.with_branch(@bulks[branch]) }

    // A fork is best kept with the line where its branches meet.
    next = @outline.after_branches(line)
    if next < stop and @outline.places[next].role is :meeting { whole = whole.above(one_line) }
    if not used.above(whole).fits(@room) and used.fills_half_of(@room) {
      @passages.push(Passage { head, first, stop: line })
      first = line
      used = Bulk {}
    }

    // The largest branches are the ones most worth a sheet of their own.
    var kept = one_line
    @passage_of[line] = first
    for branch in branches.sorted_by(branch => @bulks[branch].lines) {
      more = kept.with_branch(@bulks[branch])
      if @keep_if_it_fits(branch, first, used.above(more)) { kept = more }
    }

    used = used.above(kept)
    line = next
  }

  @passages.push(Passage { head, first, stop })
}

// Puts all of a nested column in the passage, which would then have this bulk, or moves it out.
fn Cutter.keep_if_it_fits(edit self, head: Size, passage: Size, bulk: Bulk) -> Bool {
  if not bulk.fits(@room) {
    @heads.push(head)
    return false
  }

  for line in head..@outline.places[head].stop { @passage_of[line] = passage }
  true
}

pub fn Paging.new(outline: Outline, is_boxed: [Bool], limit: LinesPerSheet) -> Paging {
  count = outline.places.size
  var cutter = Cutter {
    outline,
    is_boxed,
    bulks: measure(outline),
    room: Bulk { lines: limit, height: limit.ceil_div(2) },
    heads: [],
    passage_of: List.filled(count, Size(0)),
  }

  for line, place in outline.places {
    if place.role is :opening { cutter.heads.push(line) }
  }

  while cutter.heads.pop() is some(head) { cutter.cut_column(head) }

  pack(outline, cutter.passages.sorted_by(passage => passage.first), cutter.passage_of, limit)
}

// Lines that no player can reach start a new sheet.
fn pack(
  outline: Outline,
  passages: [Passage],
  take passage_of: List<Size>,
  limit: LinesPerSheet,
) -> Paging {
  var sizes = List.filled(passage_of.size, 0)
  var sheet_by_passage = List.filled(passage_of.size, Size(0))
  for first in passage_of { sizes[first] += 1 }

  var sheets = List<List<Passage>>(), used = 0
  for passage in passages {
    first = passage.first
    if first == 0
        or used + sizes[first] > limit
        or outline.places[first].is_reachable != outline.places[first - 1].is_reachable {
      sheets.push([])
      used = 0
    }

    sheet = sheets.size - 1
    sheets[sheet].push(passage)
    sheet_by_passage[first] = sheet
    used += sizes[first]
  }

  Paging { sheets, sheet_of: passage_of.map(first => sheet_by_passage[first]), passage_of }
}
