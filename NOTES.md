# Notes

## Rules that must always hold
1. Each picture has exactly the crossings in its list, with the right strand on top, and is never the mirror image. That holds whatever other pictures share its web page.
2. Every underpass has a clear gap, and ropes touch nowhere.
3. Simplifying never turns my knot or link into a different one, and never changes the number of rings or their linking numbers.
4. A list that can't lie flat as given is refused, in every notation and for a page or a code alike. One that can is accepted.
5. A printed code reads back as the diagram that was printed, never mirrored, with the same ring numbers, directions and linking numbers. Printing it again as given changes nothing.
6. The page's arrows and linking signs follow a code's or a braid's directions, at every step.
7. A bare code has the crossings that `--pd` prints for the same list, in the same order and with the same numbers. It can be pasted as it is: one line with only digits, commas and square brackets, and four numbers in every entry.
8. A line that begins like `#4:` is never skipped without a word.
9. The file that my list is read from is never saved over, however the list reaches the program, with one limit. A pipe that changes the text, as in `grep -v title a.knot | knots -o a.knot`, hides its file, so that file isn't protected.

## Other rules

### Reading a list
- Lines end with LF or CR LF. A stray CR or form feed at either end of a line is ignored. Any other line break is refused, even in a comment.
- An empty list is refused, and so are control characters other than tabs outside comments. A mixture of notations is refused at the line that makes it one.
- Two crossings can't have one name, and none can be named `title`, `ring`, `pd` or `braid`. One with no name is `#3` if it's the third, and a code's loops don't count.
- In crossing lines, rings are numbered by first mention.
- A `ring:` can't have the name of a strand, a loop or another ring. A braid's numbers aren't names, so they don't count.
- Blank lines and comments are skipped inside a code too, and a line break there counts as a space. A mistake in a code is reported at its own line, and a bracket that's never closed at the `pd:` line.
- In a code or a braid, `007` is `7`. A code's numbers have no sign, and a braid's may have `+`, `-` or `−`. `Loop` takes any kind of bracket. A braid's commas stand only between its numbers.
- A refusal gives the number of just the first character at fault. It also does so on any line for one outside ASCII that can't be printed, and for an invisible one in a line that can't be read as a crossing, which may be a spoiled `pd:` or `braid:`.

### The page
- Ropes are never slid across a crossing, so the last picture may not be the simplest one possible.
- Parts that don't cross each other are drawn side by side, even if one lay inside the other a step earlier.
- The outside is a region with many corners and little nesting, chosen for the last picture. Earlier steps keep it where they can, so `--show given` may look different from the first of the steps.
- The report says "has strand 4" of a code's ring, and "starts at place 2" of a braid's. A knot's page has no such line, and no arrow.
- A crossing's label is placed clear of the underpasses, the rings' numbers and the arrows, and may lie on a rope. A name that has no such place is cut short with `…`, and left out if even that has none. In a crowded picture, short labels may touch each other.
- With more than eight rings, the pairs that never cross share one line of the report. Colors may then look alike or repeat, so only the numbers tell rings apart.

### Printing and saving
- When `--bare` refuses a diagram, it names the first ring that has no crossings. If `--pd` would refuse the list too, it gives `--pd`'s reason instead.
- A run that fails leaves the output file as it was.
- A symbolic link to the file that's on standard input counts as standard input, as `/dev/stdin` does. That file is refused as "the list itself" if only part of its text was left to read.
