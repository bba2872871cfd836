import ./samples { diagram_of }

fn outside_sizes(text: Str) -> List<Int> {
  choose_outsides(simplify.stages(diagram_of(text)))
    .flat_map(plans => plans.map(plan => Int(plan.outside_ends().size)))
}

test "the outside is a region with many corners" {
  expect outside_sizes(samples.trefoil) == [3]
  expect outside_sizes(samples.torus(2, 7)) == [7]
}

test "a spiral is opened at its middle" {
  plan = choose_outsides([Stage { diagram: diagram_of(samples.spiral(19)) }])[0][0]
  expect nesting_depths(plan.piece)[plan.outside] == 10
}

test "a twist is never the outside, even where all regions are alike" {
  stages = simplify.stages(diagram_of(samples.ring_on_ring))
  expect choose_outsides(stages)[0][0].outside != stages[0].twists[0].region
}

test "a trefoil with a kink lies the same way up as the trefoil that it becomes" {
  all = of_stages(simplify.stages(diagram_of("x e* b d\nc a* d f\ne c* f b\na x* y y")))
  before = Map.of_pairs(all[0][0].headings())
  for (key, heading) in all[1][0].headings() {
    expect before.get(key) is some(earlier)
      and earlier.dot(heading) > 0.8 * earlier.length() * heading.length()
  }
}
