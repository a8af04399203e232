const sample = """
  title: At the gate
  // A comment.
  == halt: Guard
  Halt!
  Who goes there?

  Speak up.
    > A friend -> of yours. -> let in
    > Nobody. -> END
    -> halt

  == let in
  \\> The gate opens.
  """

fn problems_of(source: Str) -> List<(Int, Mistake)> {
  _ = parse(source) catch e {
    return e.problems.map(problem => (problem.row, problem.mistake))
  }

  []
}

test "reads every part of the format" {
  expect parse(sample) == Conversation {
    title: "At the gate",
    lines: [
      Line {
        name: "halt",
        speaker: "Guard",
        text: "Halt! Who goes there?\nSpeak up.",
        replies: [
          Reply { text: "A friend -> of yours.", target: :line(1) },
          Reply { text: "Nobody.", target: :end },
          Reply { text: "", target: :line(0) },
        ],
      },
      Line { name: "let in", speaker: "", text: "> The gate opens.", replies: [] },
    ],
  }
}

test "a file from Windows reads the same" {
  expect parse("\u{feff}" + sample.replace("\n", "\r\n")) == parse(sample)
}

test "a tab is read as a space" { expect parse("==\ta\n\tOne\ttwo").lines[0].text == "One two" }

test "the title is the first line's name unless one is given" {
  expect parse("== a\ntitle: b").title == "a"
  expect parse("== a\ntitle: b").lines[0].text == "title: b"
}

test "each mistake is reported with its row" {
  expect problems_of("") == [(1, :no_lines)]
  expect problems_of("some\nother\nformat") == [(1, :no_lines)]
  expect problems_of("Hello\n> Hi -> a\n== a") == [(1, :before_first_line), (2, :before_first_line)]
  expect problems_of(each("==", "== : Guard", "== END", "== a -> b")) == [(1, :bad_name)]
  expect problems_of(each("== a\n> Hi", "== a\n> Hi ->")) == [(2, :no_target)]
  expect problems_of("== a\n-> a\nHello") == [(3, :text_after_replies)]
  expect problems_of("== a\n-> b\n== a") == [(2, :unknown_target("b")), (3, :repeated_name("a", 1))]
}

test "a damaged file is read or refused, without a panic" (position: u16, new_byte: u8?) {
  var input = copy sample.bytes
  index = Int(position) % input.size
  if new_byte is some(byte) { input[index] = byte } else { input.truncate(index) }
  _ = parse(input.utf8_lossy()) catch e {
    expect not e.problems.is_empty()
    return
  }
}
