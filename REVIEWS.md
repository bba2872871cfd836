# Reviews

## 2027-01-09, after `--bare` (ac17a59)

**No bug found** on input that a club would have.

### What was tried
- 6,600 random lists in all three notations, against a model written for this review. `--pd` kept the
  crossings, directions, ring numbers and linking numbers, and under 45 crossings the Jones polynomial.
  It printed its own output back unchanged, and `--bare` matched it. For 600 of them, the SVG's first
  and last pictures, arrows and report were read back too, and agreed.
- 2,000 lopsided lists of up to about 90 crossings, and 38 large braids and sets of rings. All were drawn.
- About 60 odd texts: signs, brackets, mixtures, line endings, Unicode, and markup in names and titles.
- `-o` to a link, a pipe, the list itself, a full device and a write that fails partway, and the
  program piped into itself. Nothing was lost.

### For the owner to decide
1. **`--bare` refuses a knot that comes undone, and a link with a free ring.** `braid: 1 -2` and
   `braid: 1 1 1 2 -2` end with exit code 1, though `--pd` prints both. The ticket names no such
   refusal. These are the open questions in NOTES.md.
2. **Simplifying a huge list takes minutes.** A random braid of 499,999 crossings in four places took
   4 minutes with `--bare`, and 2 seconds with `--show given` added. `1 -1` written 249,999 times took
   nearly 4 minutes with `--pd`, and 50,000 times took 5 seconds. A code of 249,999 separate Hopf
   links took half a minute even as given. README.md promises a second only for a code that's in one
   piece and has nothing to remove.
3. **`--show simplified` can take gigabytes to draw two plain rings.** For a braid of `1` 10,000 times
   and then `-1` as often, it took 12 GB, where `--pd` took 26 MB. At a quarter of that length it took
   770 MB. README.md doesn't warn of this.
4. **A crossing's line that begins with `#` is skipped without a word,** as a comment, though the page
   itself names crossings `#1`, `#2` and so on. That usually leaves a loose end, which is refused. But
   examples/trefoil.knot followed by the lines `#4: p r* q s*` and `#5: r p* s q*` gives just the trefoil.
5. **A name that's cut short can lose the part that tells it apart.** With the crossings of the
   Borromean rings named `crossing1` to `crossing6`, `--labels` wrote one of them as `cross…`.
6. **A very deep nest gets no picture, after a long wait.** A spiral of 220 kinks with `--show given`
   ended with exit code 3 after 4 minutes. One of 160 was drawn, 130,000 pixels wide.

Two things did no harm. A stray CR at the start or end of a line is ignored, though NOTES.md says that
it's refused. And a title of 69 characters in capitals just reaches both edges of the page.
