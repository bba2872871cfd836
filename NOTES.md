# Notes

## Open questions
- The spec gives no notation for a list. README.md has the one that was chosen: four strand names counterclockwise, with a star on the top strand.
- The spec says that the command "can" simplify. It does so unless asked not to, and its first picture is still the list as given.
- A linking number's sign depends on which way the rings run, and a list doesn't say. Each ring is taken to run into the crossing at which it's first mentioned.
- Does the club need loops nested more than about 50 deep? The page grows until the innermost loop is clear, so its ropes become hairlines, and a spiral of 200 kinks gets no picture (exit code 3) though it's flat.
- The page calls an unnamed crossing `#3`, but a line that's written `#3: a b* c d` is a comment, and is skipped without a warning. Refusing it would also refuse a crossing that was commented out on purpose.

## Rules that must always hold
1. Each picture has exactly the crossings in its list, with the right strand on top, and is never the mirror image.
2. Every underpass has a clear gap, and ropes touch nowhere.
3. Simplifying never changes the number of rings or their linking numbers.
4. Simplifying never turns my knot into a different one.
5. A list that can't lie flat as given is refused, and one that can is accepted.

## Other rules
- One step removes every kink and pair that it can without using a crossing twice. Ropes are never slid across a crossing, so the last picture may not be the simplest one possible.
- Parts that don't cross each other are drawn side by side, even if one lay inside the other a step earlier.
- The outside is a region with many corners and little nesting, chosen for the last picture. Earlier steps keep it where they can, so `--show given` may look different from the first of the steps.
- Rings are numbered by first mention, with plain rings last. A crossing with no name is `#3` if it's the third.
- A crossing's label is placed clear of the underpasses, the rings' numbers and the arrows, and may lie on a rope. A name that has no such place is cut short with `…`, and left out if even that has none. In a crowded picture, short labels may touch each other.
- With more than eight rings, colors may look alike or repeat, so only the numbers tell rings apart.
- With more than eight rings, the pairs that never cross share one line of the report.
- Lines end with LF or CR LF. Any other line break is refused, even in a comment.
- An empty list is refused, and so are control characters outside comments and two crossings with one name. A crossing can't be named `title` or `ring`.
- A run that fails leaves the output file as it was, and `--out` may not name a file that holds the list, even if the list came in on standard input.
