import ./samples { Scribble, diagram_of }

fn region_sizes(text: Str) -> List<List<Int>> {
  pieces(diagram_of(text)).map(piece => piece.regions.map(region => Int(region.ends.size)).sorted())
}

fn is_accepted(text: Str) -> Bool {
  diagram = diagram_of(text)
  refuse_unless_flat(diagram) catch _ { return false }
  true
}

test "traces the regions of each piece" {
  expect region_sizes(samples.trefoil) == [[2, 2, 2, 3, 3]]
  expect region_sizes(samples.borromean) == [[3, 3, 3, 3, 3, 3, 3, 3]]
  expect region_sizes("{samples.hopf}x x* y y\nring: z") == [[2, 2, 2, 2], [1, 1, 2]]
}

test "a list that's read from a real picture is accepted" (scribble: Scribble) {
  expect is_accepted(scribble.text())
}

test "refuses rings that cross just once, and a trefoil with one crossing listed clockwise" {
  expect not is_accepted("a b* a b")
  expect not is_accepted("a d* b e\nc a* d f\ne c* f b")
}

test "flat pieces don't make up for one that isn't" {
  expect not is_accepted("{samples.trefoil}x y* x y\nring: z")
}

// Tutte counted the rooted planar maps with four ends at each of n crossings: 2, 9, 54 and so on.
// Each can be written as a list in 4^(n - 1) (n - 1)! ways.
test "accepts exactly as many connected lists as Tutte's formula says are flat" {
  (count, flat) = each((1, 2), (2, 9 * 4), (3, 54 * 32))
  texts = samples.all_pairings(count).map(partners => samples.pairing_text(partners))
  expect texts.count(text => pieces(diagram_of(text)).size == 1 and is_accepted(text)) == flat
}
