# Notes

## Open questions
- Should a piped list ever be saved over an existing file? A pipe that changes the text, as in `grep -v title a.knot | knots -o a.knot`, hides where it came from, so `a.knot` is replaced. Only refusing every existing file would keep rule 12 there, and the ticket refuses just those with the same text.

## Rules that must always hold
1. Each picture has exactly the crossings in its list, with the right strand on top, and is never the mirror image.
2. Every underpass has a clear gap, and ropes touch nowhere.
3. Simplifying never changes the number of rings or their linking numbers.
4. Simplifying never turns my knot into a different one.
5. A list that can't lie flat as given is refused, in every notation and with or without `--pd` or `--bare`. One that can is accepted.
6. A printed code reads back as the diagram that was printed, never mirrored, with the same ring numbers, directions and linking numbers. Printing it again as given changes nothing.
7. The page's arrows and linking signs follow a code's or a braid's directions, at every step.
8. What `--bare` prints can be pasted as it is: one line with only digits, commas and square brackets, and four numbers in every entry.
9. A bare code's crossings are those that `--pd` prints for the same list, in the same order and with the same numbers.
10. A picture shows its own knot, whatever other pictures share its web page.
11. A line that begins like `#4:` is never skipped without a word.
12. The file that my list is read from is never saved over, however the list reaches the program.

## Other rules
- One step removes every kink and pair that it can without using a crossing twice. Ropes are never slid across a crossing, so the last picture may not be the simplest one possible.
- Parts that don't cross each other are drawn side by side, even if one lay inside the other a step earlier.
- The outside is a region with many corners and little nesting, chosen for the last picture. Earlier steps keep it where they can, so `--show given` may look different from the first of the steps.
- In crossing lines, rings are numbered by first mention. A crossing with no name is `#3` if it's the third, and a code's loops don't count.
- The report says "has strand 4" of a code's ring, and "starts at place 2" of a braid's. A knot's page has no such line, and no arrow, in any notation.
- A mixture of notations is refused at the line that makes it one.
- Blank lines and comments are skipped inside a code too, and a line break there counts as a space. A mistake in a code is reported at its own line, and a bracket that's never closed at the `pd:` line.
- In a code or a braid, `007` is `7`. A code's numbers have no sign, and a braid's may have `+`, `-` or `−`. `Loop` takes any kind of bracket. A braid's commas stand only between its numbers.
- A `ring:` can't have the name of a code's strand or loop. With a braid it can have any name.
- `--pd` or `--bare` with `--show steps` prints the simplified diagram.
- `--bare` names the first ring that has no crossings when it refuses a diagram. If `--pd` would refuse the list too, it gives `--pd`'s reason instead.
- A crossing's label is placed clear of the underpasses, the rings' numbers and the arrows, and may lie on a rope. A name that has no such place is cut short with `…`, and left out if even that has none. In a crowded picture, short labels may touch each other.
- With more than eight rings, colors may look alike or repeat, so only the numbers tell rings apart.
- With more than eight rings, the pairs that never cross share one line of the report.
- A refusal gives the number of just the first character at fault. It also does so on any line for one outside ASCII that can't be printed, and for an invisible one in a line that can't be read as a crossing, which may be a spoiled `pd:` or `braid:`.
- Lines end with LF or CR LF. Any other line break is refused, even in a comment.
- An empty list is refused, and so are control characters outside comments and two crossings with one name. A crossing can't be named `title`, `ring`, `pd` or `braid`.
- A run that fails leaves the output file as it was.
- A file that standard input is redirected from is refused as "the list itself" if only part of its text was left to read.
- A symbolic link to the file that's on standard input counts as standard input, as `/dev/stdin` does.
