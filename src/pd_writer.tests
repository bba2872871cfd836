import ./diagram { Ring }
import ./samples { diagram_of }

fn code_of(list: Str) -> Text { write(diagram_of(list), none) }

test "a crossing begins with the strand that runs in underneath" {
  expect code_of(samples.trefoil) == "pd: PD[X[1,5,2,4], X[3,1,4,6], X[5,3,6,2]]\n"
  expect code_of(samples.mirrored_trefoil) == "pd: PD[X[1,4,2,5], X[3,6,4,1], X[5,2,6,3]]\n"
}

test "the numbers run on from ring to ring, and the loops come last" {
  expect code_of("ring: y\n{samples.hopf}ring: z")
    == "pd: PD[X[1,3,2,4], X[4,2,3,1], Loop[5], Loop[6]]\n"
}

test "a ring that passes its earliest crossing twice begins underneath" {
  expect code_of("a* a b b") == "pd: PD[X[1,2,2,1]]\n"
  expect code_of("a a* b b") == "pd: PD[X[1,1,2,2]]\n"
}

test "a title comes first" {
  expect write(diagram_of("ring: a"), "3_1 # 4_1") == "title: 3_1 # 4_1\npd: PD[Loop[1]]\n"
}

test "a code is refused if its numbers would be too high to read back" {
  loops = List.filled(999_999, Ring { strands: [] })
  expect write(Diagram(loops, []), none).ends_with(", Loop[999999]]\n")
  expect write(Diagram(loops + [loops[0]], []), none) fails TooManyStrands {}
  expect write_bare(Diagram(loops + [loops[0]], [])) fails TooManyStrands {}
}
