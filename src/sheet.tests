import ./read_back
import ./samples { Scribble, diagram_of }

fn as_given(list: Str, title: Str? = none) -> Text {
  render(title, Stage { diagram: diagram_of(list) })
}

test "the SVG of each example reads back as its list" {
  list = each(
    samples.trefoil, samples.figure_eight, samples.hopf, samples.solomon, samples.whitehead,
    samples.borromean,
  )
  expect read_back.matches(as_given(list), list)
}

test "the SVG of a scribble reads back as its list" {
  set_time_limit(120s)
  seed = each(100..124)
  list = Scribble { seed: u32(seed), rings: 1 + seed % 3, corners: 4 + seed % 4 }.text()
  expect read_back.matches(as_given(list), list)
}

test "a trefoil doesn't read back as its mirror image" {
  expect not read_back.matches(as_given(samples.trefoil), "a* e b d\nc* a d f\ne* c f b")
}

test "a title can't add markup" {
  svg = as_given("ring: a", "<script> & co")
  expect svg.contains("&lt;script&gt; &amp; co</text>") and not svg.contains("<script")
}
