# Reviews

## 2027-01-07, at 4ba49de

One bug was found. No run printed a wrong mark or panicked.

### Bug: a trap that rests on one flag is missed in a menu of 30 questions

This prints a conversation of 61 lines. Its questions are once-only, ten are open at the start, and each of the first twenty unlocks another. Every answer has a way back for either state of a flag. The only trap is that a drink sets `owing`, which nothing clears and the goodbye tests.

    print("== menu")
    for i in range(30):
        print(f"> Ask. -> a{i}: once, set h{i}" + (f", if h{i - 10}" if i >= 10 else ""))
    print("> A drink. -> menu: set owing\n> Goodbye. -> END: unless owing")
    for i in range(30):
        f = f"h{(i + 1) % 30}"
        print(f"== a{i}\n-> more{i}: if {f}\n-> menu: unless {f}\n== more{i}\nMore.\n-> menu")

**The right answer** is `61 where a player can get stuck`, since a player who owes can still visit every line, and this walkthrough:

    starting flags: none
    1 menu, reply 31: A drink.
    stuck at 1 menu

README.md says that above 1,000,000 combinations, conditions are "still checked if few flags bear on each trap, however many others there are". Here `owing` alone decides whether a player is stuck, and it takes one reply.

**The program** works for 5 s in 700 MB, and ends its summary with `conditions not checked`. There's no note, badge or walkthrough. With 21 in place of each 30, it gives the right answer in 0.3 s.

It isn't just this file. With the same trap and questions that unlock each other at random, it gave up on 1 of 18 menus of 60 questions, and on 8 of 18 with 80.

### For the owner to decide

README.md or NOTES.md allows each of these, but they could hurt a user. Each was tried, and exits with 0.

1. A mistyped reply can still hide an inescapable loop. If the only reply of `pit` is `Go on. -> pit // again` or `Go on. -> pit: If x`, with no `>`, then `pit` is called an ending. So it is with two replies on one row, `> Go on. -> pit > Leave. -> END`. Should a row be refused if `->` and a line's name are followed by `//`, `:` or `>`?
2. A line that no play reaches has no note. With `> Go. -> b: if key`, where only `b` sets `key`, nobody ever sees `b`, and the table shows an ordinary topic. Should it be marked?
3. When the program gives up, only the summary's last words say so. The table looks like that of a conversation with no traps, and a script sees success. Should it warn on standard error?
4. A sheet that you've written a note on is replaced with no warning, and the note is lost. You settled this earlier.
5. One reply from an unreachable line takes a topic's box away, and Hebrew is set left to right. You settled these too.

README.md also says that relays in a ring stay. If the first line is in the ring, as in `== a`, `-> b`, `== b`, `-> a`, the others are skipped. The loop is still marked, so only the words are off.

### What was tried
- 12,000 random conversations of up to 40 lines, with relays, terms and 1 to 1000 lines to a sheet, against a model written for this review. It compared the lines that remain, "only through", the notes on routes and getting stuck, the walkthrough and its length, each reply's one arrow or tag, where terms break, and whether a stroke crosses a card, slip or tag. All agreed.
- Over 350 menus and stories with dozens to thousands of flags, which found the bug. The program also gave up on some in which dozens of flags bear on the trap, as README.md allows.
- Seven shapes of 30,000 lines or so, topics nested 2,000 deep and a line of a million words. Each was saved within 2 s.
- Rings of relays, mistyped rows, a repeated name, control characters, files that are empty or not UTF-8, a pipe or a sheet as input, a linked folder, a file in place of the folder, and a full standard output.
- Four runs saving to one folder at once. One stopped with `sheet-11.svg: no such file or folder`, and the next run left the folder right.
- Two sheets in Chromium, with Cyrillic, long names and long flags. Nothing spilled or was covered.

## 2027-01-07, a second review, at 301a5bf

This looked where the review above didn't. Two bugs were found, and the second is slight. No run printed a wrong mark, lost a file or panicked.

### Bug 1: a story of 100 rooms, each with its own key, goes unchecked

The bug above is one large menu. This has no large menu, and no reply unlocks a question. It prints 101 lines in a row, each with at most four replies:

    for i in range(100):
        print(f"== room{i}\n> Look around. -> room{i}: once")
        print(f"> Take the key. -> room{i}: once, set key{i}")
        print(f"> Sell it. -> room{i}: clear key{i}")
        print(f"> Unlock the door. -> room{i + 1}: if key{i}")
    print("== room100")

**The right answer** is `100 where a player can get stuck`, with the note on every room but the last, and this walkthrough:

    starting flags: none
    1 room0, reply 2: Take the key.
    1 room0, reply 3: Sell it.
    stuck at 1 room0

README.md says that conditions are "still checked if few flags bear on each trap, however many others there are". In any play, whether a player is stuck in a room rests on just that room's key and whether it has been taken.

**The program** works for 2 s in 600 MB, ends its summary with `conditions not checked`, and exits with 0. There's no note or walkthrough. It also gives up with 90 in place of each 100. It's right with 80, and with 100 if the `Look around` replies are left out, though they bear on nothing.

A longer story needs no trap at all. With 1500 in place of each 100 and no `Sell it` replies, the answer is `0 where a player can get stuck`, and the program gives up after 4 s.

### Bug 2: a walkthrough can't be followed if its one starting flag is named `none`

    given: none
    == a
    > Bye. -> END: unless none

**The right answer** tells the reader that the flag `none` starts on, or else refuses that name. README.md allows it, and rule 12 in NOTES.md says that a walkthrough can be played as printed.

**The program** prints `starting flags: none` and `stuck at 1 a`. Those are also its words for starting with no flag on, and a player who does that isn't stuck. The mark itself is right.

### For the owner to decide

README.md or NOTES.md allows each of these, but they could hurt a user. Each was tried, and exits with 0.

1. A `given:` row that's one row too low hides a trap. Take `== gate`, `given: wanted`, `> Pass. -> yard: unless wanted`, `== yard`, `> Steal. -> END: set wanted`. The row becomes the gate's text, and the summary says `0 where a player can get stuck`. With that row first, it says 1. No mistake is reported, since a reply sets the flag. Should such a row be refused unless it begins with `\`?
2. A wordless reply whose hyphen an editor has turned into a dash, `–> pit`, is text. If it's the only reply of `pit`, an inescapable loop is called an ending. This belongs with the first question above.
3. A file that's cut short just before its last line's replies gives a false ending. You settled that a line with no replies is an ending.

### What was tried
- 4,000 random conversations of up to 150 lines, with markup, emoji and long words in their text, and 1 to 1000 lines to a sheet. A script read the saved sheets for each card's and slip's full text, the lines in each box and the ways into it, where each arrow, tag and sign leads, whether each tag closes a loop, the loops' numbers, the lines to a sheet and leftover sheets. All were right.
- 8,000 copies of two files, cut short or with marks and control characters put in. Each was refused or gave well-formed SVG, and no escape character was printed.
- Some 60 stories of up to 30,000 lines with terms, which found bug 1, and 60 hubs of up to 300 side quests, which were all settled within 2 s. Replies with up to 20,000 terms. Giving up took 29 s with 300 replies on offer and 5,000 flags, and 2 GB with 10,000 flags.
- Saving with pipes, a dangling link, a hard link and a name that isn't UTF-8 in the folder, into `.` and `..`, under a limit on file size, and after four killed runs. Nothing was lost or left behind. `-o new/a/../b` ends with `access is denied` and exit code 3 unless `new/a` exists.
- Odd and repeated options, a file joined to itself, UTF-16, and the table piped back in.
- Two sheets in Chromium, one with markup in its title and text. There were no fonts for Japanese or Tamil, so their widths weren't seen.
