import ./diagram { Lowest }
import ./samples { diagram_of, refusal_of }

fn letters_in(text: Str) -> List<Letter> {
  var source = lines.Source("braid:{text}")
  parse(source.next_line() else panic("there's a line"))
}

test "reads numbers with spaces or commas between, and one pair of brackets" {
  text = each(
    " 1 -2\t99 -99 ",
    "1,-2, 99 , -99",
    "[1, -2, 99, -99]",
    "( 1 -2 99 -99 )",
    `{1,-02,99,-99}`,
  )
  expect letters_in(text) == [1, -2, 99, -99]
}

test "a number may have a plus sign, or a typeset minus" { expect letters_in("+1 −2") == [1, -2] }

test "a braid has only whole numbers from -99 to 99, and no 0" {
  word = each("0", "-0", "100", "-100", "99999999999999999999", "1.5", "a", "2*", "-", "--1", "1-2")
  expect refusal_of("braid: 1 {word} 2") == BadLine { line: 1, mistake: :bad_letter(word) }
}

test "names what else is wrong with a braid" {
  expect refusal_of("braid:" + each("", " ", "[]", "( , )"))
    == BadLine { line: 1, mistake: :empty_braid }
  expect refusal_of("braid:" + each(",1", "[1, ]")) == BadLine { line: 1, mistake: :stray_comma }
  expect refusal_of("braid:" + each("[", "[1 2", "1 2]", "[1 2)", "[[1 2]]", "[1] [2]"))
    == BadLine { line: 1, mistake: :bad_braid_brackets }
  expect refusal_of("\nbraid: [1,\n2]") == BadLine { line: 2, mistake: :bad_braid_brackets }
}

test "a positive number is right-handed, with the rope from the left on top" {
  (word, sign, top_ring) = each(("1 1", 1, 0), ("-1 -1", -1, 1))
  hopf = diagram_of("braid: {word}")
  expect hopf.linking_number(0, 1) == sign
  expect hopf.crossings.map(c => (c.name, c.hand.sign, Int(c.over.ring)))
    == [("#1", sign, top_ring), ("#2", sign, 1 - top_ring)]
}

test "rings are in order of their leftmost places, and a ring: ring may have any name" {
  expect diagram_of("ring: 1\nbraid: 2 -5 -5\nring: 7").rings.map(ring => ring.lowest)
    == [1, 2, 4, 5, 6].map(place => some(Lowest.place(place))) + [none, none]
}
