# Knots from crossing lists

Draws a knot or linked rings as an SVG, from a list of the crossings. The page shows smooth colored
ropes, each step of removing kinks and needless pairs of crossings, and how each pair of rings links.

    stet build
    tmp/main examples/tangle.knot -o tmp/tangle.svg                     # every step
    tmp/main examples/tangle.knot --show simplified -o tmp/simple.svg   # just the last picture
    tmp/main --show given --labels < examples/borromean.knot > tmp/borromean.svg

`--show given` doesn't simplify, and `--labels` names every crossing. The exit code is 1 for a list
that's refused, 2 for a wrong option or a file that can't be read or saved, and 3 if no clear picture
was found.

## Writing a list

Name each strand, which is a stretch of rope from one crossing to the next. Then write a line for
each crossing, with its four strand ends in **counterclockwise** order, starting anywhere. Opposite
ends belong to the same rope. Put a `*` after one or both ends of the rope that lies on top.

    title: A trefoil and a ring
    # A line that starts with # is a comment.
    A: a e* b d*
    B: c a* d f*
    C: e c* f b*
    ring: z

Every strand appears twice. The title and the crossings' names are optional, and `ring: z` adds a ring
with no crossings. From a knot table's PD code, write `X[1,5,2,4]` as `1 5* 2 4*`.

A ring runs into the crossing at which it's first mentioned. That sets the arrows in the picture and
the signs of the linking numbers, which may differ from a table's.

## What's proved, checked and tested

**Proved.** Every step of simplifying has the same rings and the same linking numbers as the diagram
that was read, and no crossing that's new or changed. That the linking numbers are computed and
printed correctly is only tested, on well-known links.

**Checked on every run.** Before a picture is written, its ropes are read back from their points
alone. They must show exactly the diagram's crossings, in order along each ring, with the right rope
on top and not mirrored, with a clear gap at each underpass and no touching. It's proved that no
picture skips this check. Labels, arrows and ring numbers are added afterward, and aren't checked.

**Only tested.**
- A list is refused just when it can't lie flat. The test tries every list of up to three crossings
  against Tutte's count of the flat ones, and lists that are read from random polygons.
- Simplifying keeps the knot itself, as far as the Jones polynomial can tell, and leaves no kink or
  needless pair.
- Reading the list and writing the SVG, by comparing finished files with the list's own text.
- The picture check rejects wrong pictures, and a picture that passes it is found.

## Speed

A knot from the tables takes about a tenth of a second, and one picture of 2,280 crossings half a
minute. Loops nested inside loops cost most: a spiral of 60 kinks has 31 pictures, and takes 40
seconds on four cores.

## The code

| In src/ | Job |
|-|-|
| listing, tracing, diagram | Read the lines, and follow the strands into rings |
| shadow | Trace the regions, and refuse what isn't flat |
| simplify | Remove kinks and pairs |
| poses, layout, mesh, ropes | Choose the outside, relax a mesh, and let the ropes settle |
| picture, curve, inspection | Smooth the ropes, cut the gaps and check the result |
| sheet, artwork, labels, linking, typesetting | Write the page |
