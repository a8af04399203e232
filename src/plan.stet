// All that's worked out about a conversation before anything is drawn.
import ./conditions { Limits, Verdict }
import ./conversation { Conversation, Line, Route }
import ./outline { Outline, Place }
import ./paging { LinesPerSheet, Paging, Passage }
import ./relays
import ./topics
import ./traps { Fate, has_way_out }

// Every list here is indexed by a line's position in reading order.
pub type Plan {
  pub readonly summary: Text,
  pub readonly outline: Outline,
  pub readonly fates: List<Fate>,
  pub readonly verdict: Verdict,
  pub readonly is_boxed: List<Bool>,
  pub readonly paging: Paging,
  pub readonly sources: List<List<Size>>,  // the lines that have a reply to this one
}
  claim @fates.size == @outline.places.size and @is_boxed.size == @outline.places.size
  claim every line, fate in @fates {
    (fate is :can_end) == has_way_out(@outline.conversation, line)
  }

  claim @verdict.is_true_of(@outline.conversation)

  // The start is in no box, and a player can't get into one without seeing its first line.
  claim not @is_boxed[0]
  claim every first, place in @outline.places {
    every route: Route {
      if @is_boxed[first]
          and @outline.conversation.is_route(route)
          and topics.enters(route, first, place.stop) {
        route.lines.has(first)
      }
    }
  }

pub fn Plan.new(
  conversation: Conversation,
  limit: LinesPerSheet,
  search_limits: Limits = Limits {},
  skipped_relays: Int? = none,
) -> Plan {
  claim result.outline.conversation.is_renumbering_of(conversation)

  outline = Outline(conversation)
  is_boxed = topics.find_boxes(outline)
  fates = traps.find_fates(outline.conversation)
  verdict = conditions.check(outline.conversation, fates, search_limits)
  Plan {
    summary: summarize(fates, is_boxed, skipped_relays) + verdict.summary(),
    paging: Paging(outline, is_boxed, limit),
    sources: outline.conversation.sources(),
    fates,
    verdict,
    is_boxed,
    outline,
  }
}

pub fn Plan.without_relays(written: Conversation, limit: LinesPerSheet) -> Plan {
  claim any shorter: Conversation {
    relays.is_shortened(written, shorter) and result.outline.conversation.is_renumbering_of(shorter)
  }

  // The summary's lines and skipped relays add up to the lines that were written.
  spec shown = result.outline.conversation.lines.size
  spec skipped = written.lines.size - shown
  claim skipped >= 0
    and result.summary.starts_with(
      "{shown.with_noun("line", "lines")} ({skipped.with_noun("relay", "relays")} skipped)"
    )

  remaining = relays.skip(written)
  Plan(remaining, limit, skipped_relays: written.lines.size - remaining.lines.size)
}

pub fn Plan.line(self, line: Size) -> read Line { @outline.conversation.lines[line] }

pub fn Plan.place(self, line: Size) -> Place { @outline.places[line] }

// Readers count lines and sheets from 1.
pub fn Plan.label(self, line: Size) -> Text { "{line + 1} {@line(line).name}" }

pub fn Plan.sheet_number(self, line: Size) -> Int { @paging.sheet_of[line] + 1 }

// Whether a passage has its column from top to bottom.
pub fn Plan.is_whole(self, passage: Passage) -> Bool {
  passage.first == passage.head and passage.stop == @place(passage.head).stop
}

// Such as "topic of 3 lines", if a box begins at this line.
pub fn Plan.topic_note(self, line: Size) -> Text? {
  if not @is_boxed[line] { return none }
  "topic of {(@place(line).stop - line).with_noun("line", "lines")}"
}

fn summarize(fates: [Fate], is_boxed: [Bool], skipped_relays: Int?) -> Text {
  var lines = fates.size.with_noun("line", "lines")
  if skipped_relays is some(count) { lines.add(" ({count.with_noun("relay", "relays")} skipped)") }
  boxes = is_boxed.count(it => it).with_noun("topic", "topics")
  trapped = fates.count(fate => fate is not :can_end).with_commas()
  "{lines}, {boxes}, {trapped} with no route to an ending"
}
