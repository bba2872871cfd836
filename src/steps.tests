// Checks that the steps on a finished page point at what they remove.
import ./crossing_finder { Picture }
import ./samples { Scribble, diagram_of }
import ./sheet { Settings }
import ./svg_parser { Panel, Point }

fn panels_of(list: Str, label_all: Bool) -> List<Panel> {
  svg_parser.open(sheet.render(diagram_of(list), Settings { label_all })).parts().panels
}

fn sides_of(outline: [Point]) -> List<(Point, Point)> {
  List
    .filled_by(outline.size, i => (outline[i], outline[(i + 1) % outline.size]))
    .filter(((from, to)) => from != to)
}

fn is_on_border(point: Point, sides: [(Point, Point)]) -> Bool {
  sides.any(((from, to)) => (crossing_finder.nearest_on(from, to, point) - point).length() < 3.0)
}

fn is_inside(point: Point, sides: [(Point, Point)]) -> Bool {
  to_the_right = sides.count(((from, to)) => {
    (from.y > point.y) != (to.y > point.y)
      and point.x < from.mix(to, (point.y - from.y) / (to.y - from.y)).x
  })

  to_the_right % 2 == 1
}

// Shading has to fill one region: it follows the ropes, and has none inside it. Returns the
// crossings on its border.
fn shaded_corners(picture: Picture, outline: [Point]) -> List<Int> {
  sides = sides_of(outline)
  corners = List
    .filled_by(picture.crossings.size, i => i)
    .filter(i => is_on_border(picture.crossings[i].over.point, sides))
  var area = 0.0
  for (from, to) in sides {
    area += from.cross(to) / 2.0
    is_in_gap = corners.any(i => (picture.crossings[i].over.point - from).length() < 30.0)
    expect is_in_gap or picture.nearest_place(from).distance < 1.0
  }

  expect area.abs() > 200.0
  for rope in picture.ropes {
    for arc in rope.arcs {
      expect arc.all(point => not is_inside(point, sides) or is_on_border(point, sides))
    }
  }

  corners
}

// One rope goes from over one crossing to over the other, with nothing between.
fn is_on_top_at_both(picture: Picture, a: Int, b: Int) -> Bool {
  walk = picture.walk(picture.crossings[a].over.rope, 1)
  (some(i), some(j)) = (walk.find((a, true)), walk.find((b, true))) else return false
  (i + 1) % walk.size == j or (j + 1) % walk.size == i
}

// Returns the shaded crossings, which have to be kinks and needless pairs, as the note says.
fn shaded_crossings(panel: Panel) -> List<Int> {
  picture = Picture.of(panel)
  var shaded = List<Int>(), kinks = 0, pairs = 0
  for index, mark in panel.marks {
    :shading(patch) = mark else continue
    expect panel.marks[..index].all(earlier => earlier is :shading(_))  // It's under the ropes.
    corners = shaded_corners(picture, patch.outline)
    expect corners.size == 1 or corners is [a, b] and is_on_top_at_both(picture, a, b)
    if corners.size == 1 { kinks += 1 } else { pairs += 1 }
    shaded.extend(corners)
  }

  counts = [kinks.with_noun("kink", "kinks"), pairs.with_noun("pair", "pairs")]
  listed = counts.filter(count => not count.starts_with("0")).join(" and ")
  expect panel.note?.text
    == if shaded.is_empty() {
      "No kinks or needless pairs"
    } else {
      "Next, remove {listed} (shaded)"
    }

  shaded
}

// The same page with every crossing labeled says which crossing is which.
fn expect_true_steps(list: Str) {
  (plain, labeled) = (panels_of(list, label_all: false), panels_of(list, label_all: true))
  names = labeled.map(panel => Picture.of(panel).names(panel.marks))
  var signs = Map<Text?, Int>()
  for step, panel in plain {
    // No step mirrors a crossing that it keeps.
    for i, crossing in Picture.of(panel).crossings {
      expect signs.get_or_insert(names[step][i], crossing.sign()) == crossing.sign()
    }

    shaded = shaded_crossings(panel)
    expect Picture.of(panel).names(panel.marks)
      == List.filled_by(names[step].size, i => if shaded.has(i) { names[step][i] } else { none })
    expect shaded.is_empty() == (step == plain.size - 1)
    if names.get(step + 1) is some(next) {
      removed = shaded.map(i => names[step][i])
      expect Set.of(next) == Set.of(names[step].filter(name => not removed.has(name)))
      expect next.size == names[step].size - shaded.size
    }
  }
}

test "each step shades and names just what the next one lacks" {
  expect_true_steps(
    each(
      samples.tangle,
      samples.spiral(5),
      "a a* b b",
      samples.ring_on_ring,
      "{samples.trefoil}x x* y y\np r* q s\nr* p s q\nring: z",
    )
  )
}

test "each step of a scribble shades and names just what the next one lacks" {
  set_time_limit(120s)
  seed = each(300..324)
  expect_true_steps(Scribble.of_seed(seed, corners: 4 + seed % 3).text())
}
