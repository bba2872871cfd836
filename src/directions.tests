import ./samples { diagram_of, refusal_of }

fn linking_number(code: Str) -> Int { diagram_of("pd: {code}").linking_number(0, 1) }
fn signs(code: Str) -> List<Int> { diagram_of("pd: {code}").crossings.map(c => c.hand.sign) }

test "a code keeps the directions that retyping it loses" {
  expect linking_number("X[1,3,2,4], X[3,1,4,2]") == 1
  expect diagram_of("1 3* 2 4*\n3 1* 4 2*").linking_number(0, 1) == -1
}

test "a ring runs as its underpasses say, whatever its numbering" {
  expect linking_number("X[2,4,1,3], X[4,2,3,1]") == 1
  expect linking_number("X[1,3,2,4], X[4,2,3,1]") == -1
}

test "a ring that never goes under runs along its lowest strand into its first crossing" {
  expect signs("X[1,9,2,10], X[2,9,1,10]") == [-1, 1]
  expect signs("X[1,10,2,9], X[2,10,1,9]") == [1, -1]

  // The lowest strand, 5, is first listed at the second crossing.
  expect signs("X[1,7,2,8], X[2,7,3,5], X[3,6,4,5], X[4,6,1,8]") == [-1, 1, -1, 1]
}

test "underpasses that disagree are refused" {
  expect refusal_of("pd: [[2,4,1,5],\n[3,1,4,6],[5,3,6,2]]")
    == BadLine { line: 2, mistake: :two_directions("#1", "#2") }
}

test "a code's strands need two ends, and a loop needs a number of its own" {
  expect refusal_of("pd: X[1,1,2,3]") == BadLine { line: 1, mistake: :loose_end("2") }
  expect refusal_of(
    each("pd: [X[1,1,2,2],\nLoop[02]]", "pd: [Loop[2],\nLoop[2]]", "pd: Loop[2]\nring: 2")
  ) == BadLine { line: 2, mistake: :ring_name_taken("2") }
}
