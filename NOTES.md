# Notes

## Open questions
- The spec gives no notation for a list. README.md has the one that was chosen: four strand names counterclockwise, with a star on the top strand.
- The spec says that the command "can" simplify. It does so unless asked not to, and its first picture is still the list as given.
- A linking number's sign depends on which way the rings run, and a list doesn't say. Each ring is taken to run into the crossing at which it's first mentioned.

## Rules that must always hold
1. Each picture has exactly the crossings in its list, with the right strand on top, and is never the mirror image.
2. Every underpass has a clear gap, and ropes touch nowhere.
3. Simplifying never changes the number of rings or their linking numbers.
4. Simplifying never turns my knot into a different one.
5. A list that can't lie flat as given is refused, and one that can is accepted.

## Other rules
