# Reviews

## 2027-01-07, at 4ba49de

One bug was found. No run printed a wrong mark or panicked.

### Bug: a trap that rests on one flag is missed in a menu of 30 questions

This prints a conversation of 61 lines. Its questions are once-only, ten are open at the start, and each of the first twenty unlocks another. Every answer has a way back for either state of a flag. The only trap is that a drink sets `owing`, which nothing clears and the goodbye tests.

    print("== menu")
    for i in range(30):
        print(f"> Ask. -> a{i}: once, set h{i}" + (f", if h{i - 10}" if i >= 10 else ""))
    print("> A drink. -> menu: set owing\n> Goodbye. -> END: unless owing")
    for i in range(30):
        f = f"h{(i + 1) % 30}"
        print(f"== a{i}\n-> more{i}: if {f}\n-> menu: unless {f}\n== more{i}\nMore.\n-> menu")

**The right answer** is `61 where a player can get stuck`, since a player who owes can still visit every line, and this walkthrough:

    starting flags: none
    1 menu, reply 31: A drink.
    stuck at 1 menu

README.md says that above 1,000,000 combinations, conditions are "still checked if few flags bear on each trap, however many others there are". Here `owing` alone decides whether a player is stuck, and it takes one reply.

**The program** works for 5 s in 700 MB, and ends its summary with `conditions not checked`. There's no note, badge or walkthrough. With 21 in place of each 30, it gives the right answer in 0.3 s.

It isn't just this file. With the same trap and questions that unlock each other at random, it gave up on 1 of 18 menus of 60 questions, and on 8 of 18 with 80.

### For the owner to decide

README.md or NOTES.md allows each of these, but they could hurt a user. Each was tried, and exits with 0.

1. A mistyped reply can still hide an inescapable loop. If the only reply of `pit` is `Go on. -> pit // again` or `Go on. -> pit: If x`, with no `>`, then `pit` is called an ending. So it is with two replies on one row, `> Go on. -> pit > Leave. -> END`. Should a row be refused if `->` and a line's name are followed by `//`, `:` or `>`?
2. A line that no play reaches has no note. With `> Go. -> b: if key`, where only `b` sets `key`, nobody ever sees `b`, and the table shows an ordinary topic. Should it be marked?
3. When the program gives up, only the summary's last words say so. The table looks like that of a conversation with no traps, and a script sees success. Should it warn on standard error?
4. A sheet that you've written a note on is replaced with no warning, and the note is lost. You settled this earlier.
5. One reply from an unreachable line takes a topic's box away, and Hebrew is set left to right. You settled these too.

README.md also says that relays in a ring stay. If the first line is in the ring, as in `== a`, `-> b`, `== b`, `-> a`, the others are skipped. The loop is still marked, so only the words are off.

### What was tried
- 12,000 random conversations of up to 40 lines, with relays, terms and 1 to 1000 lines to a sheet, against a model written for this review. It compared the lines that remain, "only through", the notes on routes and getting stuck, the walkthrough and its length, each reply's one arrow or tag, where terms break, and whether a stroke crosses a card, slip or tag. All agreed.
- Over 350 menus and stories with dozens to thousands of flags, which found the bug. The program also gave up on some in which dozens of flags bear on the trap, as README.md allows.
- Seven shapes of 30,000 lines or so, topics nested 2,000 deep and a line of a million words. Each was saved within 2 s.
- Rings of relays, mistyped rows, a repeated name, control characters, files that are empty or not UTF-8, a pipe or a sheet as input, a linked folder, a file in place of the folder, and a full standard output.
- Four runs saving to one folder at once. One stopped with `sheet-11.svg: no such file or folder`, and the next run left the folder right.
- Two sheets in Chromium, with Cyrillic, long names and long flags. Nothing spilled or was covered.
