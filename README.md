# Branching Dialogue Sheets

Lays out a game conversation as SVG sheets. It finds the lines that players must pass through, nests side topics beneath them, lines up the places where branches meet again, and shortens each return to a small tag. Loops that a player can't escape are red.

    stet build                                 # builds tmp/main
    tmp/main examples/ferry.txt                # prints what it found
    tmp/main examples/ferry.txt -o tmp/sheets  # also saves sheet-1.svg, sheet-2.svg, ...

The printed table gives each line's sheet and, under "only through", the last line that every route to it must pass through. A sheet holds up to 20 lines, or 1 to 1000 with `--lines N`. The exit code is 1 for mistakes in the conversation, which are all listed, 2 for a wrong option or an unreadable file, and 3 if the output can't be written.

## Writing a conversation

    title: At the gate
    // The first line is where the conversation starts.

    == halt: Guard
    Halt! Who goes there?
    > Who's asking? -> who
    > A friend. -> pass
    > Nobody. -> END

    == who: Guard
    The one with the spear.
    -> halt

    == pass: Guard
    Go on, then.

- The file is UTF-8. `== name: Speaker` begins a line. The speaker and the title are optional.
- The line's text follows. Its rows are joined, and a blank row starts a paragraph. Put `\` before a row of text that starts with `==`, `>`, `->`, `//` or `\`.
- `> words -> name` is a reply, on one row. `-> name` moves on with no words.
- A reply to `END` is an ending, and so is a line with no replies.
- If there are several greetings, begin with a line that has no text and a reply for each, such as `> (quest done) -> thanks`.

## Reading a sheet

| You see | It means |
|-|-|
| a navy card | Every route from the start to an ending uses this line. |
| a pink card | There's no route from here to an ending. |
| a red card | The same, and the line is in a loop that no reply leaves. |
| a dashed card | No route from the start reaches it. These are on the last sheets. |
| a yellow slip | A reply. They're numbered, and read left to right and then down. |
| a colored tag | The reply returns to the line that it names. |
| a box | A topic whose only way in is its first line. A dashed box is one part of a long topic. |
| a pointed sign | The arrow carries on at the line and sheet that it names. |

In a browser, tags and signs are links.

## What's proved and what's tested

Proved, for every conversation:
- A line is found to have no route to an ending exactly when it has none.
- Every route into a topic that's chosen for a box uses the topic's first line.
- Renumbering the lines keeps each one's text, and its replies' words, order and targets. That the numbering leaves out no line is checked on every run.
- Each reply is given exactly one link, in the written order and to its own target. A return tag never leads to a later line, and an arrow to a line always does.
- A leftover file is removed only after it has passed the check for this program's sheets. That check is only tested.

Only tested:
- Reading the file.
- The must-pass lines, the last line on every route, and which trapped lines form a loop. These are compared with slow searches on generated conversations.
- The drawing: that the marks, boxes, arrows, tags and full text reach the sheets, and that nothing overlaps. The geometry is checked on generated conversations, and a script checks the saved files again at up to 10,000 lines.

Text is wrapped by Helvetica's widths, and by a generous guess outside ASCII. In a viewer with no Helvetica, Arial or Liberation Sans, a row may spill over its card.
