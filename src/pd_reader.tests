import ./listing { Entry, Listing, PlainRing, parse }
import ./samples { refusal_of }

fn ends_in(list: Str) -> List<Text> { parse(list).entries.map(entry => entry.ends.join(" ")) }

test "reads a code's crossings and loops, over several lines" {
  list = parse("title: T\npd: PD[X[0, 999999,\n\n# A note\n007,3], Loop[8],\n(4,5,6,7)]\nring: z")
  expect list.title == "T" and list.notation is :code
  expect list.entries == [
    Entry { line: 2, name: "#1", ends: ["0", "999999", "7", "3"], top: 1 },
    Entry { line: 6, name: "#2", ends: ["4", "5", "6", "7"], top: 1 },
  ]
  expect list.plain_rings
    == [PlainRing { line: 5, strand: "8" }, PlainRing { line: 7, strand: "z" }]
}

test "reads the ways that tables write a code" {
  code = each(
    "PD[X[1,3,2,4], X[3,1,4,2]]",
    "X[1,3,2,4], X[3,1,4,2]",
    "[[1,3,2,4],[3,1,4,2]]",
    `{{1, 3, 2, 4}, {3, 1, 4, 2}}`,
    "[(1, 3, 2, 4), (3, 1, 4, 2),]",
    "(1,3,2,4)(3,1,4,2)",
    "PD [\r\n\tX [ 1 , 3 , 2 , 4 ]\r\n[[X[3,1,4,2]]]\r\n]",
    "(".repeat(100_000) + "(1,3,2,4)(3,1,4,2)" + ")".repeat(100_000),
  )
  expect ends_in("pd:{code}") == ["1 3 2 4", "3 1 4 2"]
}

test "names what's wrong with a code" {
  (code, mistake): (Str, Mistake) = each(
    ("", :empty_code),
    ("PD, X", :empty_code),
    ("a b* c d", :stray_word("a")),
    ("X[1,-3,2,4]", :stray_word("-3")),
    ("X[1,3,2,4.0]", :stray_word(".0")),
    ("X[1,3,2,4] # A note", :stray_word("#")),
    ("Xp[1,3,2,4]", :stray_word("p")),
    ("X[1,3,2,1000000]", :number_too_high("1000000")),
    ("X[1,3,2,99999999999999999999]", :number_too_high("99999999999999999999")),
    ("X[1,3,2,4)", :unmatched_bracket),
    ("X[1,3,2,4]]", :unmatched_bracket),
    ("PD[X[1,3,2,4]\n", :unclosed_bracket),
  )
  expect refusal_of("ring: z\npd: {code}") == BadLine { line: 2, mistake }
}

test "each innermost pair of brackets has four numbers, and no number is outside one" {
  code = each(
    "PD[]",
    "[X]",
    "X[7]",
    "X[1,3,2]",
    "X[1,3,2,4,5]",
    "X[1 3 2 4]",
    "X[1,3,,2,4]",
    "X[1,3,2,4,]",
    "[X 1,3,2,4]",
    "1,3,2,4",
    "[5, [1,3,2,4]]",
    "[[1,3,2,4], 5]",
    "X[1,3,2,4\n5]",
  )
  expect refusal_of("pd: {code}") == BadLine { line: 1, mistake: :bad_crossing }
}

test "a loop has one number" {
  code = each("Loop", "Loop[]", "Loop 7", "Loop,[7]", "Loop[[7]]", "Loop[1,3,2,4]")
  expect refusal_of("pd: {code}") == BadLine { line: 1, mistake: :bad_loop }
}

test "a mistake on a later line is reported there, along with where the code began" {
  expect refusal_of("\npd: PD[X[1,3,2,4],\nring: z")?.message()
    == "line 3: 'ring:' can't be part of a PD code (it begins on line 2)"
}

test "a line of a code is checked for control characters too" {
  expect refusal_of("pd: [\n# A note\r(1,3,2,4)]") == BadLine { line: 2, mistake: :unprintable }
}
