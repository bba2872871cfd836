import graph
import ./samples { Scribble, diagram_of }

fn crossing_counts(text: Str) -> List<Int> {
  stages(diagram_of(text)).map(stage => Int(stage.diagram.crossings.size))
}

test "untwists a kink, whichever way it curls" {
  expect crossing_counts(each("a a* b b", "a* a b b")) == [1, 0]
}

test "pulls one ring off another that it only lies on" {
  expect crossing_counts(samples.ring_on_ring) == [2, 0]
}

test "separate twists go in one step, and one that they uncover in the next" {
  expect crossing_counts("a a* b c\nc b* d e\ne d* f f") == [3, 1, 0]
  expect crossing_counts(samples.tangle) == [13, 6, 3, 2]
}

test "leaves real knots and links alone" {
  text =
    each(samples.trefoil, samples.figure_eight, samples.hopf, samples.whitehead, samples.borromean)
  expect crossing_counts(text).size == 1
}

fn is_on_top(end: Int) -> Bool { end % 2 == 1 }

test "each step removes just its twists and stays flat, until none is left" (scribble: Scribble) {
  all = stages(diagram_of(scribble.text()))
  for i in 1..all.size {
    removed = all[i - 1].twists.flat_map(twist => twist.corners)
    expect all[i].diagram.crossings == all[i - 1].diagram.crossings.filter(c => not removed.has(c))
    shadow.refuse_unless_flat(all[i].diagram)
  }

  for piece in shadow.pieces(all[all.size - 1].diagram) {
    for region in piece.regions {
      expect region.ends.size > 1
      if region.ends is [a, b] { expect is_on_top(a) == is_on_top(b) }
    }
  }
}

test "the last diagram is the last stage's" (scribble: Scribble) {
  given = diagram_of(scribble.text())
  expect stages(given).last()?.diagram == last_diagram(given)
}

// The Jones polynomial tells most knots apart, even from their mirror images. This works it out
// at one point, modulo a prime, by Kauffman's sum over every way to smooth the crossings.
const prime = 1_000_000_007
const half = (prime + 1) / 2
const loop_factor = (-4 - half * half).floor_mod(prime)

fn jones(diagram: Diagram) -> Int {
  var value = 1
  for piece in shadow.pieces(diagram) { value = value * bracket(piece) % prime }
  for ring in 0..diagram.rings.size {
    if diagram.crossings.all(c => c.over.ring != ring and c.under.ring != ring) {
      value = value * loop_factor % prime
    }
  }

  for crossing in diagram.crossings {
    factor = if crossing.hand is :right { half * half % prime * half % prime } else { 8 }
    value = value * (prime - factor) % prime
  }

  value
}

fn bracket(piece: Piece) -> Int {
  var total = 0
  for state in 0..1 << piece.crossings.size {
    var loops = graph.UnionFind.new(), term = 1
    for strand in piece.strands { _ = loops.union(strand.from, strand.to) }
    for crossing in 0..piece.crossings.size {
      choice = (state >> crossing) & 1
      term = term * (if choice == 0 { 2 } else { half }) % prime
      for end in [4 * crossing + choice, 4 * crossing + choice + 2] {
        if not loops.union(end, shadow.turned(end, 1)) { term = term * loop_factor % prime }
      }
    }

    total = (total + term) % prime
  }

  total
}

test "the Jones polynomial tells the samples apart" {
  texts = [
    "ring: a",
    samples.trefoil,
    samples.mirrored_trefoil,
    samples.figure_eight,
    samples.whitehead,
    "ring: a\nring: b",
  ]
  expect Set.of(texts.map(text => jones(diagram_of(text)))).size == texts.size
}

test "simplifying keeps the Jones polynomial" {
  var steps = 0
  for seed in 0..300 {
    given = diagram_of(Scribble.of_seed(seed, corners: [7, 4, 3][seed % 3]).text())
    if given.crossings.size > 12 { continue }  // Kauffman's sum doubles with each crossing.
    expected = jones(given)
    for stage in stages(given)[1..] {
      expect jones(stage.diagram) == expected
      steps += 1
    }
  }

  expect steps > 200
}
