# Knots from crossing lists

Draws a knot or linked rings as an SVG, from a list of the crossings, a PD code or a braid. The page
shows smooth colored ropes, each step of removing kinks and needless pairs of crossings, and how each
pair of rings links. It can also print the result as a PD code, or as a bare one for other programs.

    stet build
    tmp/main examples/tangle.knot -o tmp/tangle.svg                     # every step
    tmp/main examples/tangle.knot --show simplified -o tmp/simple.svg   # just the last picture
    tmp/main --show given --labels < examples/borromean.knot > tmp/borromean.svg

`--show given` doesn't simplify, and `--labels` names every crossing. The exit code is 1 for a list
that's refused, 2 for a wrong option or a file that can't be read or saved, and 3 if no clear picture
was found.

`-o` won't save over the list. If the list is an ordinary file that's named as the argument, just that
file is refused, under any name or link. If it comes on standard input or through a pipe, any file with
the same text is refused. Both have exit code 2. A pipe that changes the text on the way, as `grep`
might, hides which file it came from, and that file isn't protected.

An SVG's text can be pasted into a web page, beside any others from this program.

## Writing a list

A list has crossing lines, one PD code or one braid. `title:`, comments and `ring:` go with any of
them, and `ring:` rings come last. A code's or a braid's crossings are `#1`, `#2` and so on.

A line that begins with `#` is a comment, unless digits and then a colon follow, as in `#4:` or `#4 :`.
That could be meant as a crossing, so it's refused in every notation, even inside a code. Drop the `#`
for a crossing, or put a space after it for a comment.

Every Unicode space (category Zs), such as a no-break space, counts as a plain one, except after
`title:`. When a code or a braid is refused for any other character outside ASCII, the message gives its
number, such as `U+200B`.

### Crossing lines

Name each strand, which is a stretch of rope from one crossing to the next. Then write a line for
each crossing, with its four strand ends in **counterclockwise** order, starting anywhere. Opposite
ends belong to the same rope. Put a `*` after one or both ends of the rope that lies on top.

    title: A trefoil and a ring
    # A line that starts with # is a comment.
    A: a e* b d*
    B: c a* d f*
    C: e c* f b*
    ring: z

Every strand appears twice. The title and the crossings' names are optional, and `ring: z` adds a ring
with no crossings.

A ring runs into the crossing at which it's first mentioned. That sets the arrows in the picture and
the signs of the linking numbers. To keep a table's directions, paste its PD code instead.

### A PD code

    title: Borromean rings
    pd: PD[X[6, 1, 7, 2], X[12, 8, 9, 7], X[4, 12, 1, 11],
           X[10, 5, 11, 6], X[8, 4, 5, 3], X[2, 9, 3, 10]]

Each innermost pair of brackets (round, square or curly) is a crossing: four strand numbers from 0 to
999999, with commas between. The first runs in underneath, and the rest follow counterclockwise.
`Loop[7]` is a ring with no crossings, and needs a number of its own. Around those stand only matching
brackets, commas, spaces, `PD` and `X`. While a bracket is open, the code continues on the next line.

A ring runs as its underpasses say, whatever its numbering, and the code is refused if they disagree.
A ring that never goes under runs along its lowest strand into the first crossing that lists that
strand. Rings, loops included, are numbered in order of their lowest strands, which the report gives.

### A braid

    title: Figure-eight knot
    braid: 1 -2 1 -2

A braid is on one line: whole numbers from −99 to 99, never 0, with spaces or commas between,
optionally in one pair of brackets. Ropes run upward in places numbered from 1 on the left, with one
more place than the largest number, ignoring signs. The first crossing is at the bottom. `2` crosses
the ropes in places 2 and 3 with the one from the left on top, which is right-handed, and `-2` puts the
other on top.

Each place's top is joined to its bottom, so an untouched place is a plain ring. Rings, plain ones
included, are numbered in order of their leftmost places at the bottom, which the report gives.

## Printing a PD code

    tmp/main examples/tangle.knot --pd -o tmp/simple.knot

`--pd` prints or saves a list in place of the page: the simplified diagram, or with `--show given` the
given one. It draws nothing, so it never ends with exit code 3, and `--labels` changes nothing.

    title: A trefoil and a ring
    pd: PD[X[1,5,2,4], X[3,1,4,6], X[5,3,6,2], Loop[7]]

The crossings keep their order, and the loops follow in ring order. Strands are numbered from 1 along
ring 1 in its direction, then on along ring 2, and so forth. A ring begins with the strand that runs
into its earliest printed crossing (underneath, if it passes there twice), and a loop takes one number.
A diagram that would need a number above 999999 is refused.

### A bare code

    tmp/main examples/trefoil.knot --bare

`--bare` prints or saves the same code as one line, for programs that take only a list of lists of four
numbers. It has `--pd`'s crossings, in the same order and with the same numbers, and no title, letters
or spaces. It needs no `--pd` beside it, and the other options work as they do with `--pd`.

    [[1,5,2,4],[3,1,4,6],[5,3,6,2]]

To read that line back here, put `pd:` before it.

A bare code can't write a ring with no crossings, and without that ring it would be a different link.
So as well as the lists that `--pd` refuses, `--bare` refuses those for which `--pd` prints a `Loop`,
with exit code 1. That includes a knot that simplifies to a plain ring. If the ring only came free in
simplifying, `--bare --show given` still prints the given diagram.

## What's proved, checked and tested

### Proved

**The diagram is the one in the list.** It has one crossing for each crossing's line, with the same
name, the same four strands in the same counterclockwise order, and the starred rope on top. Its rings
are the ones that those strands make, with the plain rings last. The strands are accepted just when
each has two ends, and no plain ring's name is in use.

The proof begins at the words of a crossing's line, which are read as written if the line is accepted.
Splitting the text into lines, comments, names and a title is only tested, and so are Unicode's spaces,
the error messages, the order of the rings and the way that each runs.

**A code keeps its directions.** Its diagram has its crossings and strands in the same way, and at each
crossing the first strand runs in underneath. It's refused for its directions only if no choice of
them suits all of its underpasses. Its rings, loops included, are then put in order of
their lowest strands, ahead of any that have no numbers, and that changes no crossing.

This proof begins at the numbers that were read. Reading them from the text is only tested, and so are
the direction of a ring that never goes under, and turning a braid into a code.

**A printed code's numbers match the diagram's strands.** Two ends get the same number just when a
strand joins them, and no loop gets a strand's number.

**`--bare` refuses a diagram that has a ring with no crossings,** and the ring that it blames really has
none. What it does print is one line of only digits, commas and square brackets.

For both `--pd` and `--bare`, writing the numbers out is only tested: that every crossing is there, with
its four numbers in the right order, and that the code reads back as the same diagram, not mirrored.
So are the order in which strands are numbered, `--pd`'s loops, and that the two options give the same
crossings.

**A list that can't lie flat is refused, and one that can isn't refused as not flat.** The diagram is
split into its connected parts, and every region of each part is traced once. It's accepted just when
crossings − strands + regions = 2 in every part. Only an accepted diagram goes on to be drawn or
printed, and nothing is saved until the page or the code is finished. `--pd` and `--bare` never draw.

That this count decides flatness is Euler's theorem, which is taken on trust. A list that's flat can
still get no picture, with exit code 3.

**A linking number** is (right-handed − left-handed) / 2, counting the crossings between the two
rings. That the report prints it beside the right pair of rings is only tested.

**Simplifying for the page removes kinks and needless pairs, and nothing else.** A kink is where a rope
crosses itself with no other crossing in between. A needless pair is where one stretch of rope goes
over another and back, and neither crosses anything in between. Each step removes all that it can
without using a crossing twice, and the last diagram has none left. Every step has the rings and the
linking numbers of the first, and no crossing that's new or changed.

That these two moves keep a knot the same is Reidemeister's theorem, which is taken on trust. That
each step still lies flat, and that the page shows these steps, is only tested.

**Simplifying for `--show simplified`, `--pd` and `--bare` ends at the last of those steps,** so all of
that holds for them too. The list of every step is only made for a page that shows every step. That
`--show` picks the right diagram, given or simplified, is only tested, and so is the memory it takes.

None of the proofs says that the program finishes, or that it never panics.

### Checked on every run

Before a picture is written, its ropes are read back from their points alone. They must show exactly
the diagram's crossings, in order along each ring, with the right rope on top and not mirrored, with a
clear gap at each underpass and no touching. The places of the ring numbers and arrows must be clear
of the gaps and of each other. It's proved that no picture skips this check. The check itself is only
tested, with wrong pictures that it has to reject. It doesn't see the SVG, or the labels and shading,
which are added afterward.

### Only tested

These tests read the finished SVG, for the examples and for lists that are read from random polygons.
- A picture is found, and it reads back as the list's own text. One is also found for lopsided lists,
  such as a nest of loops at the end of a twisted tail.
- Each picture has room on the page, apart from its caption and its neighbors. There's paper between
  the ropes at the width that they're stroked, and no label, arrow or ring number hides a gap. No
  label lies on an arrow or a ring number. The width of a text is a guess, since the viewer chooses
  the font.
- The report's linking numbers are those of the ropes that bear its numbers, going by their arrows.
  The ropes pass their labels in the list's order.
- Each step shades and names just the crossings that the next one lacks.
- A page looks the same below another in one web page as it does alone. A rope's id has a 63-bit hash
  of its shape, so two different ropes could share one only by a very remote chance.

These compare the program with a plain model, for every code of up to three crossings, every braid of
up to four crossings in four places, and larger random ones.
- A code or a braid has the right crossings, ring numbers and directions.
- For the braids and the random lists, each step's code is printed as described above. It reads back as
  the same diagram, and printing it again changes nothing. The same goes for its bare code, which is
  refused just when the code has a loop.
- On a few pages, the arrows, the crossings' signs and the report follow the code or the braid at every
  step.

A script gives the built program a list by name, by link, on standard input and through pipes. It checks
that the list's file is never saved over, and that a copy is refused only as described above.

These test the two theorems as they're used here.
- Of all the connected lists of up to three crossings, as many are accepted as Tutte's formula says
  are flat.
- Simplifying keeps the Jones polynomial.

## Speed

A knot from the tables takes about a tenth of a second, and one picture of 2,280 crossings half a
minute. Loops nested inside loops cost most: a spiral of 60 kinks has 31 pictures, and takes 40
seconds on four cores. The limit is a nest about 50 deep. Past that the ropes become hairlines on a
huge page, and there may be no picture.

`--pd` reads and prints the largest code, of half a million crossings, in about a second and 500 MB if
it's in one piece and has nothing to remove. Undoing a braid of 40,000 crossings, two pairs at a step,
takes half a minute. Like `--pd`, `--show simplified` keeps no earlier steps, so its memory grows only
with the list and the one picture: 12 MB for a braid of 8,000 crossings that comes undone.

## The code

| In src/ | Job |
|-|-|
| listing, pd_reader, braid | Read the lines, in any notation |
| pairing, routes, directions, tracing, numbering, diagram | Pair the ends, follow the strands into rings, and number those |
| grouping, cycles, shadow | Find the connected parts, trace their regions, and refuse what isn't flat |
| moves, simplify | Say what a kink and a needless pair are, and remove them |
| poses, layout, mesh, ropes | Choose the outside, relax a mesh, and let the ropes settle |
| picture, curve, inspection | Smooth the ropes, cut the gaps and check the result |
| sheet, artwork, labels, linking, typesetting | Write the page |
| pd_writer | Write a PD code, as a list or bare |
| proofs/ | Lemmas for shadow and simplify |
