# Notes

## Open questions
None.

## Rules that must always hold
1. If I see a box around a topic, every route into it uses its first line.
2. A line with no route to an ending is always marked, and no other line is.
3. A line's replies are in the order that I wrote them. Each has exactly one arrow or return tag, which leads where the reply does.
4. Every line but a skipped relay is on exactly one sheet, with all of its text and its replies' text, and nothing covers it. Skipping relays never loses a line that has text or a reply that has words, and the summary's lines and skipped relays add up to the lines in my file.
5. The line that's named as the last one on every route to another line really is that.
6. A line is called must-pass exactly when an ending can be reached, and every route to one uses it.
7. Two kinds of row never become a line's text unless I put `\` before them: a well-formed `given:` row, and a row that ends in `-> name`, for `END` or one of my lines, with or without well-formed terms after it.
8. Saving never changes or removes a file that isn't one of this program's sheets under its own number. When it's refused, the folder is just as it was.
9. Unless the summary says that conditions weren't checked, a line is marked "can get stuck" exactly when it has a route to an ending and some play arrives there stuck. I'm warned on standard error exactly when the printed summary says that they weren't.
10. The walkthrough can be played as printed, whatever my flags are called, and leaves the player stuck.
11. Conditions are always checked if plays reach at most 1,000,000 combinations of line, flags and used replies. So are the menus of 100 questions and the stories of 1,500 rooms that README.md describes, in seconds.

With `--skip-relays`, the rules on what's found and drawn are about the lines that remain, and a reply that went to a skipped relay leads where that relay does.

## Other rules that a user would notice
- Lines are numbered in reading order, not the file's: each is followed by its side topics, and then by the way on.
- A reply is a return if it goes to its own line or an earlier one. That's a reply that closes a loop, or one from an unreachable line to an earlier one. In a loop with two ways in, the player may not have seen the line that a tag returns to.
- On an unreachable line's sheet, "After" and "Branches from" read as if play began at the top of its unreachable part.
- The stretch with which the story carries on isn't boxed. A single line is boxed only if it's an answer that returns to its menu.
- A line's only reply has no slip if it has no words and no terms. Its arrow or tag hangs from the card.
- A slip's terms are in written order, with one space after each keyword and comma. A term is too wide for a row only if, with its comma, it doesn't fit on a slip that's as wide as a card.
- For `--skip-relays`, a reply has words if there's anything but plain spaces and tabs before its arrow, even something invisible.
- A sheet's key has the orange cards only if a player can get stuck at some line.
- A flag counts as set if any reply sets it, even one that no play can choose. A flag that's given twice is listed once, at its first place. A `given:` row that's too low gives no flag, so a test of its flag may be reported too.
- A colon with no terms after it, or a comma too many, is a malformed term. A row's malformed terms are reported once, and so is each of its unknown flags.
- If no reply has terms, the summary says nothing about getting stuck, even if the file has `given:` rows.
- When a sheet is full, the largest topics move to later sheets. Sheets have no fixed size, and a line's replies all stay on its sheet.
- Names are shortened on tags and signs, and a reply in a caption, but never on a card or a slip.
- Names are case-sensitive, and can't have `:` or `->` in them. With no title, the first line's name is used. Tabs are read as spaces. On a sheet, a run of spaces and form feeds in a line or a reply is shown as one space, and other characters that XML doesn't allow are shown as U+FFFD.
- Spaces of any kind and other invisible characters, such as a byte order mark, are ignored before a row's mark and around a name, and a row of nothing else is blank.
- A file passes for a sheet if it begins as this program's sheets do, and its title has the number in its name. One that may not be read doesn't pass, so it's an obstacle if its name is needed, and is otherwise left alone.
- The warning that conditions weren't checked is given even if a reader such as `head` closes the pipe early, and the exit code is then 141. It isn't given when the exit code is 3.
