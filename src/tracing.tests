import ./mistakes { BadLine }
import ./samples { diagram_of, refusal_of }

test "the trefoil is one ring, with three right-handed crossings" {
  trefoil = diagram_of(samples.trefoil)
  expect trefoil.rings == [Ring { strands: ["b", "c", "d", "e", "f", "a"] }]
  expect trefoil.crossings.map(c => (c.under.position, c.over.position, c.hand.sign))
    == [(0, 3, 1), (2, 5, 1), (4, 1, 1)]
}

test "well-known links have their well-known linking numbers" {
  // At A, the lower rope runs north from a and the upper one west from c, which is left-handed.
  expect diagram_of(samples.hopf).linking_number(0, 1) == -1
  expect diagram_of(samples.hopf).linking_number(1, 0) == -1
  expect diagram_of(samples.solomon).linking_number(0, 1) == -2
  expect diagram_of(samples.whitehead).linking_number(0, 1) == 0
  borromean = diagram_of(samples.borromean)
  expect borromean.rings.size == 3
  expect borromean.linking_number(each(0..3), each(0..3)) == 0
}

test "a mirror image, or one ring that runs the other way, has the opposite sign" {
  expect diagram_of("a* c b d\nc* a d b").linking_number(0, 1) == 1
  expect diagram_of("c* b d a\nc a* d b").linking_number(0, 1) == 1
}

test "plain rings come after the others" {
  expect diagram_of("ring: z\na a* b b").rings
    == [Ring { strands: ["b", "a"] }, Ring { strands: ["z"] }]
}

test "a strand needs exactly two ends" {
  expect refusal_of("a a* b c") == BadLine { line: 1, mistake: :loose_end("b") }
  expect refusal_of("a a* b b\nc c* d a") == BadLine { line: 2, mistake: :overused_strand("a") }
  expect refusal_of("ring: a\na a* b b") == BadLine { line: 1, mistake: :ring_name_taken("a") }
  expect refusal_of("ring: a\nring: a") == BadLine { line: 2, mistake: :ring_name_taken("a") }
}
