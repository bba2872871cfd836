import ./samples { diagram_of }

// The report's words and ring numbers, in reading order.
fn words_of(list: Str) -> Text {
  svg = report(diagram_of(list), 800.0).content.xml()
  svg.split_text("</text>").map(part => (part.cut_last('>').1 else "").trim()).join(" ").trim()
}

test "a knot has no pairs" { expect words_of(samples.trefoil) == "1 ring" }

test "gives every pair's linking number" {
  expect words_of("{samples.solomon}ring: z")
    == "3 rings 1 has strand f 2 has strand a 3 has strand z "
      + "1 2 linking number −2 1 3 linking number 0 2 3 linking number 0 "
      + "Signs follow the arrows on the ropes."
  expect words_of("a* c b d\nc* a d b").contains("1 2 linking number +1")
}

test "doesn't let 0 pass for unlinked" {
  expect words_of(each(samples.whitehead, samples.borromean))
    .ends_with("may still be caught together.")
}

test "with many rings, the pairs that never cross share a line" {
  words = words_of(samples.hopf + List.filled_by(7, i => "ring: r{i}\n").join(""))
  expect words.contains("r6 1 2 linking number −1 The other pairs never cross")
}

test "gives the lowest strand of each ring in a code" {
  expect words_of("pd: X[8,40,7,5], X[40,8,5,7], Loop[6]\nring: z").starts_with(
    "4 rings 1 has strand 5 2 has strand 6 3 has strand 7 4 has strand z "
      + "1 2 linking number 0 1 3 linking number +1 "
  )
}

test "gives the leftmost place of each ring in a braid" {
  expect words_of("braid: 1 4 4\nring: 1").starts_with(
    "5 rings 1 starts at place 1 2 starts at place 3 3 starts at place 4 4 starts at place 5 "
      + "5 has strand 1 1 2 linking number 0 "
  )
}
