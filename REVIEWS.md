# Reviews

## 2027-01-09, after `--bare` (ac17a59)

**No bug found** on input that a club would have.

### What was tried
- 6,600 random lists in all three notations, against a model written for this review. `--pd` kept the
  crossings, directions, ring numbers and linking numbers, and under 45 crossings the Jones polynomial.
  It printed its own output back unchanged, and `--bare` matched it. For 600 of them, the SVG's first
  and last pictures, arrows and report were read back too, and agreed.
- 2,000 lopsided lists of up to about 90 crossings, and 38 large braids and sets of rings. All were drawn.
- About 60 odd texts: signs, brackets, mixtures, line endings, Unicode, and markup in names and titles.
- `-o` to a link, a pipe, the list itself, a full device and a write that fails partway, and the
  program piped into itself. Nothing was lost.

### For the owner to decide
1. **`--bare` refuses a knot that comes undone, and a link with a free ring.** `braid: 1 -2` and
   `braid: 1 1 1 2 -2` end with exit code 1, though `--pd` prints both. The ticket names no such
   refusal. These are the open questions in NOTES.md.
2. **Simplifying a huge list takes minutes.** A random braid of 499,999 crossings in four places took
   4 minutes with `--bare`, and 2 seconds with `--show given` added. `1 -1` written 249,999 times took
   nearly 4 minutes with `--pd`, and 50,000 times took 5 seconds. A code of 249,999 separate Hopf
   links took half a minute even as given. README.md promises a second only for a code that's in one
   piece and has nothing to remove.
3. **`--show simplified` can take gigabytes to draw two plain rings.** For a braid of `1` 10,000 times
   and then `-1` as often, it took 12 GB, where `--pd` took 26 MB. At a quarter of that length it took
   770 MB. README.md doesn't warn of this.
4. **A crossing's line that begins with `#` is skipped without a word,** as a comment, though the page
   itself names crossings `#1`, `#2` and so on. That usually leaves a loose end, which is refused. But
   examples/trefoil.knot followed by the lines `#4: p r* q s*` and `#5: r p* s q*` gives just the trefoil.
5. **A name that's cut short can lose the part that tells it apart.** With the crossings of the
   Borromean rings named `crossing1` to `crossing6`, `--labels` wrote one of them as `cross…`.
6. **A very deep nest gets no picture, after a long wait.** A spiral of 220 kinks with `--show given`
   ended with exit code 3 after 4 minutes. One of 160 was drawn, 130,000 pixels wide.

Two things did no harm. A stray CR at the start or end of a line is ignored, though NOTES.md says that
it's refused. And a title of 69 characters in capitals just reaches both edges of the page.

## 2027-01-09, a second look, mostly at the page (20d2ced)

**No bug found.** The first point for the owner comes closest, since it shows a wrong knot.

### What was tried
- 10,000 random lists of up to about 15 crossings, spread over the three kinds of `--show`, and 813 of up to
  about 400 with every step. That made over 19,000 pictures, with `--labels`. A reader written for this review
  compared their ropes, crossings' names, signs, shading and linking numbers with the list. They agreed,
  but for five pictures with a cut label (point 3), and two with labels so tight that they were read by eye.
- 106 lists from the usual families, of up to 1,000 crossings: torus, twist, rational and pretzel knots,
  cables, sums, chains, key rings and chain mail. Also 5,000 plain rings, and braids in 100 places. All
  were drawn, each in under a minute.
- Pages as Chromium shows them: steps, shading, labels, long titles, and several in one web page.
- Every Unicode character in a title. Each was refused, or came back unchanged from well-formed XML.
- Repeated and misspelled options, closed streams, odd file names, a dangling link, a private file,
  appending through `/dev/stdout`, one core against four, and the same command twice.

### For the owner to decide
1. **Two pictures pasted into one web page show the wrong knot, with no warning.**

       { echo '<!doctype html>'; tmp/main examples/trefoil.knot; tmp/main examples/figure-eight.knot; } > tmp/club.html

   In Chromium, the picture titled "Figure-eight knot", with "4 crossings" under it, is a clean trefoil.
   With the Borromean rings added, their first ring becomes a trefoil too, and runs through the others.
   Each file is right by itself, and nothing promises that its text can be pasted into a page, so this
   isn't counted as a bug. But a club could well do it, and README.md doesn't warn of it.
2. **A command that worked can be refused the second time, for an untrue reason.** Save any `--pd`
   output as `a.knot`, and run `tmp/main a.knot --pd -o b.knot` twice. The second run ends with exit code
   2 and "--out names the list itself", though `b.knot` is another file with the same text. NOTES.md
   allows this, and nothing is lost.
3. **The program's own names get cut short too,** and not only long ones as in point 5 above. With
   `--labels`, 4 of the 813 lists had a crossing labeled `#1…`, and one picture had two of those. All four
   were knots or links with doubled or tripled ropes, and over 100 crossings.
4. **`-o` replaces a different list without a word.** `tmp/main a.knot -o b.knot` leaves an SVG where the
   list `b.knot` was. That's usual for a command, but only the list that's being read is protected.
