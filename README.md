# Knots from crossing lists

This program draws knots and linked rings, so that you don't have to draw them by hand. You describe
one by a list of its crossings, by a PD code (the "planar diagram" notation of knot tables) or by a
braid. You get an SVG page with smooth colored ropes, which shows each step of removing kinks and
needless pairs of crossings, and says how each pair of rings links. The program can also print the
result as a PD code.

## Drawing your first knot

Run these commands in the project's folder. They build the program as `tmp/main`, write a list for a
trefoil with one kink in it, and draw that list.

    stet build
    echo 'title: A trefoil with a kink
    A: g e* b d*
    B: c a* d f*
    C: e c* f b*
    K: a k* k g*' > tmp/first.knot
    tmp/main tmp/first.knot -o tmp/first.svg

Then open `tmp/first.svg` in a web browser, as with `xdg-open tmp/first.svg` on Linux or
`open tmp/first.svg` on a Mac. The page has two pictures. The first has four crossings, with the kink
shaded, and the second is the plain trefoil. There are more lists to try in `examples/`.

## Options and exit codes

The program reads the file that you name, or else standard input.

| Option | What it does |
|-|-|
| `-o FILE` or `--out FILE` | It saves the result in that file, and doesn't print it. |
| `--show steps` | It draws every step of simplifying. This is the default. |
| `--show given` | It draws the list as it's given, and doesn't simplify. |
| `--show simplified` | It draws just the last picture. |
| `--labels` | It names every crossing, and not only those that are about to be removed. |
| `--pd` or `--bare` | It prints a [PD code](#printing-a-pd-code) in place of the page. |

The exit code is 1 for a list that's refused, 2 for a wrong option or a file that can't be read or
saved, and 3 if no clear picture was found.

`-o` won't save over the list, but it **replaces any other existing file** without asking. If the list
is an ordinary file that's named as the argument, just that file is refused, under any name or link. If
it comes on standard input or through a pipe, any file with the same text is refused. Both refusals have
exit code 2. A pipe that changes the text on the way, as `grep` might, hides which file it came from, so
that file isn't protected.

You can paste an SVG's text into a web page, beside any others from this program. A rope's id has a
63-bit hash of its shape, so two different ropes could share one only by a very remote chance.

## Writing a list

A list has crossing lines, one PD code or one braid. `title:`, comments and `ring:` go with any of
them, and `ring:` rings come last. A code's or a braid's crossings are `#1`, `#2` and so on.

A line that begins with `#` is a comment, unless digits and then a colon follow, as in `#4:` or `#4 :`.
That could be meant as a crossing, so it's refused in every notation, even inside a code. Drop the `#`
for a crossing, or put a space after it for a comment.

Every Unicode space (category Zs), such as a no-break space, counts as a plain one, except after
`title:`. When a code or a braid is refused for any other character outside ASCII, the message gives its
number, such as `U+200B`.

### Crossing lines

Name each strand, which is a stretch of rope from one crossing to the next. Then write a line for
each crossing, with its four strand ends in **counterclockwise** order, starting anywhere. Opposite
ends belong to the same rope. Put a `*` after one or both ends of the rope that lies on top.

    title: A trefoil and a ring
    # A line that starts with # is a comment.
    A: a e* b d*
    B: c a* d f*
    C: e c* f b*
    ring: z

Every strand appears twice. The title and the crossings' names are optional, and `ring: z` adds a ring
with no crossings.

A ring runs into the crossing at which it's first mentioned. That sets the arrows in the picture and
the signs of the linking numbers. To keep a table's directions, paste its PD code instead.

### A PD code

    title: Borromean rings
    pd: PD[X[6, 1, 7, 2], X[12, 8, 9, 7], X[4, 12, 1, 11],
           X[10, 5, 11, 6], X[8, 4, 5, 3], X[2, 9, 3, 10]]

Each innermost pair of brackets (round, square or curly) is a crossing: four strand numbers from 0 to
999999, with commas between. The first runs in underneath, and the rest follow counterclockwise.
`Loop[7]` is a ring with no crossings, and needs a number of its own. Around those stand only matching
brackets, commas, spaces, `PD` and `X`. While a bracket is open, the code continues on the next line.

A ring runs as its underpasses say, whatever its numbering, and the code is refused if they disagree.
A ring that never goes under runs along its lowest strand into the first crossing that lists that
strand. Rings, loops included, are numbered in order of their lowest strands, which the report gives.

### A braid

    title: Figure-eight knot
    braid: 1 -2 1 -2

A braid is on one line: whole numbers from −99 to 99, never 0, with spaces or commas between,
optionally in one pair of brackets. Ropes run upward in places numbered from 1 on the left, with one
more place than the largest number, ignoring signs. The first crossing is at the bottom. `2` crosses
the ropes in places 2 and 3 with the one from the left on top, which is right-handed, and `-2` puts the
other on top.

Each place's top is joined to its bottom, so an untouched place is a plain ring. Rings, plain ones
included, are numbered in order of their leftmost places at the bottom, which the report gives.

## Printing a PD code

    tmp/main examples/tangle.knot --pd -o tmp/simple.knot

`--pd` prints or saves a list in place of the page: the simplified diagram, or with `--show given` the
given one. It draws nothing, so it never ends with exit code 3, and `--labels` changes nothing.

    title: A trefoil and a ring
    pd: PD[X[1,5,2,4], X[3,1,4,6], X[5,3,6,2], Loop[7]]

The crossings keep their order, and the loops follow in ring order. Strands are numbered from 1 along
ring 1 in its direction, then on along ring 2, and so forth. A ring begins with the strand that runs
into its earliest printed crossing (underneath, if it passes there twice), and a loop takes one number.
A diagram that would need a number above 999999 is refused.

### A bare code

    tmp/main examples/trefoil.knot --bare

`--bare` prints or saves the same code as one line, for programs that take only a list of lists of four
numbers. It has `--pd`'s crossings, in the same order and with the same numbers, and no title, letters
or spaces. It needs no `--pd` beside it, and the other options work as they do with `--pd`.

    [[1,5,2,4],[3,1,4,6],[5,3,6,2]]

To read that line back here, put `pd:` before it.

A bare code can't write a ring with no crossings, and without that ring it would be a different link.
So as well as the lists that `--pd` refuses, `--bare` refuses those for which `--pd` prints a `Loop`,
with exit code 1. That includes a knot that simplifies to a plain ring. If the ring only came free in
simplifying, `--bare --show given` still prints the given diagram.

## Speed

A knot from the tables takes about a tenth of a second, and one picture of 2,280 crossings takes half a
minute. Loops nested inside loops cost most: a spiral of 60 kinks has 31 pictures, and takes 40
seconds on four cores. The limit is a nest about 50 deep. Past that the ropes become hairlines on a
huge page, and there may be no picture.

**Simplifying can take time by the square of the list's length,** so a list that's twice as long can
take four times as long. Undoing a braid of 40,000 crossings, two pairs at a step, takes half a
minute. `--show given` skips that work.

`--pd` reads and prints the largest code, of half a million crossings, in about a second and 500 MB if
it's in one piece and has nothing to remove. Like `--pd`, `--show simplified` keeps no earlier steps, so
its memory grows only with the list and the one picture. It takes 12 MB for a braid of 8,000 crossings
that comes undone.

## What's proved, and what's only tested

### Proved

`stet prove` proves these for every list. A *diagram* is the program's record of the rings and their
crossings, before anything is drawn.

- **The diagram has the crossings that were read,** with their names, their strands in counterclockwise
  order and the starred rope on top. Its rings are the ones that the strands make, with plain rings
  last. The strands are accepted just when each has two ends, and no plain ring's name is in use.
- **A code keeps its directions,** and is refused for them only if no choice suits all its underpasses.
  Its rings are put in order of their lowest strands, and that changes no crossing.
- **A list is refused as not flat just when it can't lie flat,** going by its count of regions. Only a
  flat one is drawn or printed, and nothing is saved until the page or the code is finished.
- **Simplifying removes kinks and needless pairs, and nothing else,** until none is left. A kink is
  where a rope crosses itself, and a needless pair is where one rope goes over another and back, with no
  other crossing in between. Each step removes all that it can without using a crossing twice, and
  none adds or changes one.
- **Simplifying keeps the rings and their linking numbers.** A linking number is
  (right-handed − left-handed) / 2, counting the crossings between the two rings.
- **Simplifying ends at the same diagram whether or not its steps are kept.** They're only kept for a
  page that shows them all, and `--pd` and `--bare` never draw.
- **The numbers chosen for a printed code match its strands.** Two ends get the same number just when a
  strand joins them, and no loop gets a strand's number.
- **`--bare` never loses a ring,** and a ring that it blames really has no crossings. It prints one line
  of only digits, commas and square brackets.

Two theorems are taken on trust. Euler's says that a connected diagram lies flat just when crossings −
strands + regions = 2, and Reidemeister's says that the two moves keep a knot the same. No proof says
that the program finishes, that it never panics, or that it finds a picture for every flat list.

### Checked on every run

Before a picture is written, its ropes are read back from their points. They must show exactly the
diagram's crossings, in order, with the right rope on top and not mirrored. The underpasses must have
clear gaps, the ropes mustn't touch, and the ring numbers and arrows must have room. It's proved that no
picture skips this check. The check doesn't see the labels, the shading or the SVG's text.

### Only tested

`stet test --scripts` tests the rest, on examples and on random lists.

- **Reading the text is only tested,** apart from the four words of a crossing's line. That covers
  comments, names, titles, spaces, a code's numbers, turning a braid into a code, and the messages. It
  also covers the order and directions of rings in crossing lines, and the direction of a code's ring
  that never goes under. Codes and braids are compared with a plain model.
- **The finished page is only tested,** by reading its SVG back. A picture is found, and it matches the
  list. Its ropes, gaps and labels are clear, going by a guess at the font's width. Its arrows, shading
  and report are right, and it looks the same beside another page. The check above is tested with wrong
  pictures.
- **Writing a code out is only tested,** against the same model. The code has every crossing and loop in
  the order described, reads back as the same diagram, and has the same crossings with `--bare`.
- **The options are only tested.** That covers which diagram `--show` picks, the memory that it takes,
  and that `-o` doesn't save over the list.
- **The use of the two theorems is only tested.** As many small lists are accepted as Tutte's formula
  says are flat, and each step of simplifying stays flat and keeps the Jones polynomial.

## The code

| Files in src/ | What they do |
|-|-|
| main, showing, overwriting | They run the command, choose the diagrams for `--show`, and keep `-o` off the list. |
| lines, listing, pd_reader, braid | They split the text into lines, and read those in each notation. |
| mistakes, pd, brackets | They hold what the readers share: the refusals, a code's parts and limits, and the brackets. |
| pairing, routes, directions, tracing, numbering, diagram | They pair each strand's two mentions, follow the strands into rings, and number those. |
| grouping, cycles, shadow | They find the connected parts, trace their regions, and refuse what isn't flat. |
| moves, simplify | They say what a kink and a needless pair are, and remove them. |
| poses, layout, mesh, ropes | They choose the outside, relax a mesh, and let the ropes settle. |
| picture, curve, inspection | They smooth the ropes, cut the gaps and check the result. |
| geometry, packing | They do the plane geometry, and put boxes in rows. |
| sheet, artwork, labels, linking, typesetting | They write the page. |
| pd_writer | It writes a PD code, as a list or bare. |
| proofs/ | It has the lemmas for shadow and simplify. |

A module's tests are in the `.tests` file of the same name, and the scripts in `test/` run the built
program. These other files hold shared helpers, and tests that span several modules.

| Tests in src/ | What they do |
|-|-|
| samples | It has the named lists, and makes random ones. |
| model, notations | They read and print codes and braids in a slow, plain way, and compare the program with that. |
| svg_parser, crossing_finder, list_comparer | They turn an SVG into marks, find the crossings in those, and compare them with a list. They share no code with the program. |
| page, steps | They check finished pages, and the steps on them. |
