# Notes

## Open questions
- **What do conversations look like as files?** The spec names no format, and every game has its own. The program reads one small text format, which README.md describes.
- **What is an ending?** Here it's a line with no replies, or a reply that goes to `END`. So a line whose replies were forgotten counts as an ending, and is labeled as one.
- **Do conditions close routes?** Here they don't. A condition is just part of a reply's text, and any reply can be chosen. A loop whose only way out needs an item isn't marked.
- **Does a line that no player can reach count as a route into a topic?** Here it does, which is the safer reading: a topic isn't boxed if such a line has a reply into its middle.

## Rules that must always hold
1. If I see a box around a topic, every route into it uses its first line.
2. A line with no route to an ending is always marked, and no other line is.
3. A line's replies are in the order that I wrote them.
4. Each reply has exactly one arrow or return tag, and it leads where the reply does.
5. Every line is on exactly one sheet, with all of its text and its replies' text, and nothing covers it.
6. The line that's named as the last one on every route to another line really is that.
