import tasks
import ./list_comparer
import ./samples { Scribble, diagram_of }
import ./svg_parser

fn as_given(list: Str, title: Str? = none) -> Text {
  render(diagram_of(list), Settings { title, show: :given })
}

// Whether the page's only picture reads back as the list.
fn reads_back_as(svg: Str, list: Str) -> Bool {
  [panel] = svg_parser.open(svg).parts().panels else panic("the page has one picture")
  list_comparer.matches(panel, list)
}

test "the SVG of each example reads back as its list" {
  list = each(
    samples.trefoil, samples.figure_eight, samples.hopf, samples.solomon, samples.whitehead,
    samples.borromean,
  )
  expect reads_back_as(as_given(list), list)
}

test "the SVG of a scribble reads back as its list" {
  set_time_limit(120s)
  seed = each(100..124)
  list = Scribble.of_seed(seed, corners: 4 + seed % 4).text()
  expect reads_back_as(as_given(list), list)
}

test "a trefoil doesn't read back as its mirror image" {
  expect not reads_back_as(as_given(samples.trefoil), samples.mirrored_trefoil)
}

test "a title can't add markup" {
  svg = as_given("ring: a", "<script> & co")
  expect svg.contains("&lt;script&gt; &amp; co</text>") and not svg.contains("<script")
}

const kinked_trefoil = "A: x e* b d\nB: c a* d f\nC: e c* f b\nK: a x* y y"

test "each step has its own picture, with the next twist shaded and named" {
  svg = render(diagram_of(kinked_trefoil), Settings {})
  [before, after] = svg_parser.open(svg).parts().panels else panic("the page has two pictures")
  expect list_comparer.matches(before, kinked_trefoil)
  expect list_comparer.matches(after, samples.trefoil)

  (first, some(second)) =
    svg.cut_text("As given: 4 crossings") else panic("there's no first caption")
  expect first.count("class=\"twist\"") == 1 and second.count("class=\"twist\"") == 0
  expect first.contains(">K<") and not svg.contains(">A<")
  expect second.contains("Next, remove 1 kink (shaded)") and second.contains("Step 1: 3 crossings")
}

test "can show only the first picture, or only the last" {
  expect reads_back_as(as_given(kinked_trefoil), kinked_trefoil)
  svg = render(diagram_of(kinked_trefoil), Settings { show: :simplified })
  expect reads_back_as(svg, samples.trefoil)
}

test "each rope is stroked along its own path" {
  svg = render(diagram_of("{kinked_trefoil}\nring: z"), Settings {})
  ropes = svg.split_text("<path id=\"").list()[1..]
  expect ropes.size == 4
  for rope in ropes {
    link = "href=\"#{rope.cut('"').0}\""
    expect rope.count(link) == 3 and svg.count(link) == 3
  }
}

test "a picture looks as it does alone, whatever else is on its web page" {
  set_time_limit(120s)
  seed = each(600..608)
  scribble = Scribble.of_seed(seed, corners: 5)
  other = Scribble { ..scribble, seed: u32(seed + 100) }

  // All have the same title, and the braids differ only in which ropes are on top.
  var svgs = List<Text>()
  for list in [scribble.text(), other.text(), "braid: 1 1 1 2", "braid: -1 -1 -1 2"] {
    for show in Show.all {
      svgs.push(render(diagram_of(list), Settings {
        title: "Ours",
        show,
        label_all: seed % 2 == 0,
      }))
    }
  }

  for svg in svgs {
    alone = svg_parser.open(svg)
    expect svgs.all(above => svg_parser.open(svg, above: above) == alone)
  }
}

test "the figure-eight and the Borromean rings look the same when pasted below the trefoil" {
  svg = as_given(each(samples.figure_eight, samples.borromean))
  expect svg_parser.open(svg, above: as_given(samples.trefoil)) == svg_parser.open(svg)
}

test "--show simplified doesn't keep the steps of a long braid" {
  given = diagram_of("braid: {"1 ".repeat(500)}{"-1 ".repeat(500)}")
  svg = tasks.isolated(limits: tasks.Limits { memory: 4 << 20 }, () => render(given, Settings {
    show: :simplified,
  }))

  expect svg.contains("Simplified: 0 crossings")
}
