# Branching Dialogue Sheets

This program draws a map of a game's branching conversation, and finds the places where a player can't get out of it. It's for modders and writers who have to understand or check a long conversation, such as one with hundreds of lines whose replies keep circling back to a menu of topics.

You give it the conversation as a text file. It prints a table of what it found, and can save the map as SVG sheets that keep the full text. The sheets show the lines that players must pass through, nest side topics beneath them, line up the places where branches meet again, and shorten each return to a small tag. Loops that a player can't escape are red. If replies have conditions, the program also finds where a player can get stuck, and shows how.

## Running it

Run `stet build` in this folder, which builds the program as `tmp/main`. Then save this conversation as `gate.txt`:

```
title: At the gate
// The first line is where the conversation starts.

== halt: Guard
Halt! Who goes there?
> Who's asking? -> who
> A friend. -> pass
> Nobody. -> END
> Why the spear? -> spear

== who: Guard
The one with the spear.
-> halt

== pass: Guard
Go on, then.

== spear: Guard
It was my father's, and his father's before him.
> And before that? -> spear
```

This command saves its map as `tmp/sheets/sheet-1.svg`, which you can open in a browser, and prints the summary and the table below it. Without `-o`, it only prints.

```sh
tmp/main gate.txt -o tmp/sheets
```

```
At the gate: 4 lines, 1 topic, 1 with no route to an ending

sheet  line     only through  notes
    1  1 halt   -             must pass, ending
    1  2 who    1 halt        topic of 1 line
    1  3 pass   1 halt        ending
    1  4 spear  1 halt        inescapable loop 1
```

A *line* is one speech with the player's replies to it, and a *route* is a way through the lines by their replies. The table gives each line's sheet and, under "only through", the last line that every route to it must pass through. Here the notes say that every route to an ending uses `halt`, that `who` is a side topic, and that the conversation can end at `halt` or `pass`. They also show a fault, which is that a player who asks about the spear can never leave. examples/ferry.txt is a longer conversation to try.

A sheet holds up to 20 lines, or 1 to 1000 with `--lines N`. The exit code is 1 for mistakes in the conversation, which are all listed, 2 for a wrong option or an unreadable file, and 3 if the output can't be written. Trapped and unreachable lines are findings and not mistakes, so with those it's still 0.

Saving replaces the sheets that this program saved in the folder under the same numbers, and removes its higher-numbered ones. If anything else has a name that the run needs, such as your own drawing, an empty file, a sheet copied from another number, a folder or a link, the run names the lowest-numbered one and exits with 3. It then prints no table, and changes nothing. A name that the run doesn't need is no obstacle.

## Writing a conversation

A conversation is written as `gate.txt` is above. To keep "line" for a line of dialogue, a line of the file is called a *row*.

- The file is UTF-8, and its rows end in LF, CR LF or CR. `== name: Speaker` begins a line. The speaker and the title are optional.
- The line's text follows. Its rows are joined, and a blank row starts a paragraph. Put `\` before a row of text that starts with `==`, `>`, `->`, `//` or `\`, or that ends in `-> END` or in `->` and a line's name, with or without terms after it. Without it, a row that ends that way is refused, as a reply whose `>` was forgotten. `Abbey -> two miles` names no line, so it's text.
- `> words -> name` is a reply, on one row. `-> name` moves on with no words. A reply goes to the name after its last `->`.
- A row that begins with `//` is a comment. A comment needs a row of its own, so a reply with `//` between two `->` is refused.
- A reply to `END` is an ending, and so is a line with no replies.
- If there are several greetings, begin with a line that has no text and a reply for each, such as `> (quest done) -> thanks`.

## Conditions

A reply can test and change *flags*, which are each on or off. Here a prisoner can find a key just once, and can give it away. Save this as `cell.txt`:

```
title: The cell
given: wanted

== cell: Jailer
Well?
> Search the straw. -> cell: once, set key
> Swap the key for a blanket. -> swapped: if key, clear key
> Unlock the door. -> END: if key
> I'm innocent. -> END: unless wanted

== swapped: Jailer
No refunds.
-> cell
```

Every line has a route to an ending, but a wanted player who swaps the key is stuck. The program marks the lines where that shows, and prints a *walkthrough* that gets there:

```sh
tmp/main cell.txt
```

```
The cell: 2 lines, 1 topic, 0 with no route to an ending, 2 where a player can get stuck

sheet  line       only through  notes
    1  1 cell     -             must pass, ending, can get stuck
    1  2 swapped  1 cell        topic of 1 line, can get stuck

starting flags: wanted
1 cell, reply 1: Search the straw.
1 cell, reply 2: Swap the key for a blanket.
stuck at 2 swapped
```

- A reply's target may be followed by a colon and *terms*, with commas between them. The reply is offered only while each `if` flag is on, each `unless` flag is off, and, with `once`, it hasn't been chosen yet. Those are tested first, wherever they're written. Choosing it then applies `set` and `clear` in written order.
- A flag's name is ASCII letters, digits and `_`, and case matters. Flags start off, except those in `given:` rows before the first line, which come from the game and may start in any combination. Testing or clearing a flag that's never set or given is a mistake.
- A `given:` row in a line's text is refused, since it would give no flag there. Put `\` before it if it's text.

A play begins at the first line and chooses only offered replies. The player is stuck when no way of playing on reaches an ending. A line that has replies but offers none doesn't end the conversation.

A line's last note is `can get stuck` if it has a route to an ending and some play arrives there stuck. The summary counts those lines, and the walkthrough is one of the shortest such plays. It follows the table, with the given flags that start on. There, `none` means no flags, and a flag of that name is written `'none'`. The exit code is still 0.

Conditions are always checked if plays reach at most 1,000,000 combinations of line, flags and used replies. Above that, they're usually still checked if few flags bear on each trap, however many others there are. These take a second or less, whatever the order of the replies:

- A menu of 100 once-only questions, whichever unlock which, with answers that depend on what's been asked, and a reply that blocks the goodbye.
- A story of 1,500 rooms, each with a key to its own door, whichever keys can be sold.

These exceptions may go unchecked, even if one flag decides whether a player is stuck:

- A trap that can only be sprung after more than about 20 of a menu's questions have been asked. The flags on the way to a trap bear on it too.
- A menu of more than about 300 questions.
- A story of more than about 500 rooms, if a player can walk back to earlier ones, if keys open later rooms' doors, or if taking and selling a key lead through lines of their own.

Other large conversations with many flags may be exceptions too, and only running the program will tell. When it can't settle one, it gives up after some seconds, and the summary ends `conditions not checked`, with no such notes or walkthrough. The exit code is still 0, and this follows the table, on standard error:

    talk.txt: conditions weren't checked, so a player may get stuck at lines that aren't marked

## Skipping relays

A *relay* is a line with no text and just one reply, which has no words and no terms. It may have a speaker, or be unreachable. `--skip-relays` leaves relays out of the table and the sheets. A reply that went to one goes straight to where it leads, through several if need be, and is otherwise as written.

In this conversation, `back` is a relay. Save it as `inn.txt`:

```
title: The inn

== menu: Marta
What'll it be?
> Any news? -> news
> How much is a room? -> room
> Goodbye. -> END

== news: Marta
The bridge is out.
-> back

== room: Marta
Two silver.
-> back

== back
-> menu
```

With `back` skipped, each answer returns straight to the menu, and becomes a topic of its own:

```sh
tmp/main inn.txt --skip-relays
```

```
The inn: 3 lines (1 relay skipped), 2 topics, 0 with no route to an ending

sheet  line    only through  notes
    1  1 menu  -             must pass, ending
    1  2 news  1 menu        topic of 1 line
    1  3 room  1 menu        topic of 1 line
```

- The first line always stays. So do relays that lead round in a ring, which are marked as an inescapable loop. But if the first line is in the ring, the others are skipped, and it leads back to itself.
- An empty line whose reply has terms is no relay, so it stays.
- Numbers, topics, notes, sheets and the walkthrough go by the lines that remain. The summary counts both kinds, as in `5 lines (2 relays skipped)`.
- Mistakes are still found in the file as it's written.

## Reading a sheet

| You see | It means |
|-|-|
| a navy card | Every route from the start to an ending uses this line. |
| a pink card | There's no route from here to an ending. |
| a red card | The same, and the line is in a loop that no reply leaves. |
| an orange card | A player can get stuck here. If the line is also must-pass, the card says so and has a navy edge. |
| a dashed card | No route from the start reaches it. These are on the last sheets. |
| a yellow slip | A reply. They're numbered, and read left to right and then down. Any terms are in bold, below the words, and break only after a comma unless one is too wide for a row. |
| a colored tag | The reply returns to the line that it names. |
| a box | A topic whose only way in is its first line. A dashed box is one part of a long topic. |
| a pointed sign | The arrow carries on at the line and sheet that it names. |

In a browser, tags and signs are links.

## Limits

- This text format is the only one that's read. A line with no replies is an ending, even if its replies were forgotten.
- A mistyped reply that the rules on a forgotten `>` and on `//` don't catch is read as it's written. So `Go on. -> knes`, with no `>` and a name that no line has, is text.
- Below the first heading, a `given:` row is refused only if it's well formed. So `given: the state of the roads, no.` is text, and so is a mistyped one, such as `given: key alarm`.
- A reply from an unreachable line into a topic's middle takes the topic's box away.
- Only `can get stuck` and the walkthrough follow conditions. The other findings, the numbers and the boxes follow every arrow, whatever its terms, so a line that no play reaches isn't marked for that.
- If dozens of flags bear on one trap, checking can take several seconds and a gigabyte of memory, even if it then gives up. With hundreds of replies on offer and thousands of flags as well, it can take a minute.
- A folder is for one conversation. Sheets there from another, or edited ones that still pass for sheets, are replaced or removed. Names are checked once, before the first sheet is saved, so don't put a file under one while a run is saving.
- An interrupted run can leave old sheets among the new, so run it again. A power cut can also leave a sheet empty or damaged, and then you have to remove it first.
- Every row is set left to right, so Arabic and Hebrew may be out of order.

## What's proved and what's tested

A rule is *proved* if Stet's compiler has shown that it holds for every conversation. One that's *only tested* has held on the conversations that were tried, and could fail on another.

It's proved that a card is given the badge NO WAY OUT just when its line has no route to an ending, that a topic is chosen for a box only if every route into it uses its first line, and that each reply is given one arrow or tag. It's also proved that, unless conditions weren't checked, `can get stuck` marks just those lines that have a route to an ending and that a player can arrive at stuck. So is the rule that saving replaces or removes only files that pass for this program's sheets.

Some findings are checked on every run instead, and the program stops if one is wrong. These are the "only through" column, the must-pass and unreachable lines, and that the walkthrough can be played. The proof about getting stuck relies on such checks too.

Reading your file, printing the table and drawing the sheets are only tested. So is the promise that the walkthrough is a shortest one, and the promise of which conversations have their conditions checked.

`stet prove` checks the proofs, and `stet test --scripts` runs the tests, including the examples on this page. If you're going to change the search for stuck players, start at the top of src/search.stet.

### In detail

The proofs begin once the file has been read. Apart from those on saving, they stop before anything is laid out or printed. A route may use any reply, whatever its terms, while a play uses only those that are offered.

These are proved for every conversation, or with `--skip-relays` for the lines that remain:
- A card's badge says NO WAY OUT exactly when its line has no route to an ending. The table's note for that is only tested.
- Unless conditions weren't checked, a line's notes say `can get stuck`, and its card's badges CAN GET STUCK, exactly when it has a route to an ending and some play arrives there stuck. That the summary and the warning tell you when they weren't checked is only tested.
- A walkthrough is found exactly when some line has that note. It ends at such a line, with the player stuck.
- Every route into a topic that's chosen for a box uses the topic's first line.
- Putting the lines in reading order keeps the start, each line's text, the flags, and the replies' words, order, targets and terms. That it leaves out no line is checked on every run.
- `--skip-relays` leaves out nothing but relays, and never the first line, so no text, words or terms are lost. The other lines keep their replies in order, and each reply goes to where the skipped relays would have passed it on. That it gets past them all is checked on every run.
- With that option, the summary begins with the number of lines that remain and the number skipped, which add up to the lines that were read.
- Each reply is given exactly one link, in the written order and to its own target. An arrow to a line always leads to a later one, and a return tag never does.
- Saving replaces or removes only files that have passed for this program's sheets, and otherwise writes only under names that it found free. A run that's refused for a taken name has written and removed no file.

These are checked on every run, by a check that's proved (src/audit.stet, and src/plays.stet for plays):
- The line under "only through" is on every route to its row's line, and is the last such line. There's a `-` just for the start and for unreachable lines.
- A line is called must-pass, in the table's notes and on its badge, exactly when the conversation can end and every route to an ending uses the line.
- The table's notes call a line unreachable exactly when no route from the start reaches it.
- The walkthrough starts with only given flags on, chooses only offered replies, and ends where it says. The search for stuck players checks the plays that it finds in the same way, and that no reply leads back to a part of the story that it took to be over (src/stages.stet). The proofs on getting stuck rest on these checks.

If one of those findings were wrong, the program would stop with exit code 101 before it printed or saved anything. That it never has to stop is only tested: on every way of linking up to four lines to each other and to END, with the replies in one order, and on larger generated conversations.

These are only tested:
- Reading the file, its terms and its flags, keeping one reply's `once` apart from another's, and refusing mistyped replies and `given:` rows that are too low. Generated conversations are written out and read back.
- That every relay is skipped unless it's the first line or in a ring without that line, and that skipping doesn't change which of the other lines are trapped, unreachable, must-pass or can get a player stuck. A slow version checks thousands of generated conversations, and a script tries 10,000 lines with relays between them, and a chain of 200,000.
- Which topics are chosen for a box, and which files pass for sheets. Saving is tried on generated folders, which also shows that it's refused just when it should be, and names the right file.
- Which trapped lines form a loop, the table's other notes, the summary's other counts, how a line's number and name are written, and putting the cells into the table. The printed table is compared with slow searches of the written conversation.
- That the walkthrough has the fewest replies, and how it and the summary are printed. A slow player checks the notes and plays the printed walkthrough on thousands of generated conversations.
- That the program gives up only above 1,000,000 combinations. A script tries exactly that many. Above it, it tries dozens of generated menus of 100 questions and stories of up to 1,500 rooms, and a story of 10,000 lines. The times and the exceptions' sizes were measured by hand.
- The drawing: that the marks, boxes, arrows, tags, terms and full text reach the sheets, where terms break, that each tag, sign and caption names the right line, and that everything is on the page with nothing covering it. The geometry is checked on generated conversations, and a script checks the saved files and the table again at up to 10,000 lines.
- The colors and dashes in the key above, and that text, arrows and boxes show up on what's behind them. A script applies the styles to the example's sheets and to generated ones, with boxes up to 99 deep. No test uses a browser.

Text is wrapped by Helvetica's widths, and by a generous guess outside ASCII. In a viewer with no Helvetica, Arial or Liberation Sans, a row may spill over its card. So may a row that's full of unusually wide characters, such as ⟹.
