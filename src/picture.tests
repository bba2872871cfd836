import ./samples { Scribble, Sprout, diagram_of }
import ./shadow
import ./simplify { Stage }

fn poses_of(diagram: Diagram) -> List<Pose> { poses.of_stages([Stage { diagram }])[0] }

// `draw` fails unless the picture passes its inspection.
fn expect_drawn(diagram: Diagram) {
  pieces = poses_of(diagram)
  picture = draw(diagram, pieces)
  size = picture.course.size

  // One crushed spot would make the whole picture so large that its ropes were hairlines.
  expect size.x <= Course(diagram, pieces, 30.0).size.x
  for rope in picture.ropes {
    for arc in rope.arcs {
      expect arc.all(
        p => rope_width < p.x < size.x - rope_width and rope_width < -p.y < size.y - rope_width
      )
    }
  }
}

test "draws every flat list of one or two crossings" {
  for partners in samples.all_pairings(each(1, 2)) {
    diagram = diagram_of(samples.pairing_text(partners))
    shadow.refuse_unless_flat(diagram) catch _ { continue }
    expect_drawn(diagram)
  }
}

test "draws scribbles" {
  set_time_limit(120s)
  seed = each(0..24)
  expect_drawn(diagram_of(Scribble.of_seed(seed, corners: 3 + seed % 5).text()))
}

test "draws separate pieces and plain rings side by side" {
  expect_drawn(diagram_of("{samples.borromean}x x* y y\nring: p\nring: q\nring: r"))
}

test "draws deep nests" {
  expect_drawn(diagram_of(each(samples.spiral(12), samples.torus(8, 3))))
}

test "draws a nest of loops at the end of a twisted tail" {
  set_time_limit(120s)
  expect_drawn(diagram_of(samples.curls(List.filled_by(30, i => i < 15))))
}

test "draws lopsided lists" {
  set_time_limit(120s)
  sprout = Sprout { seed: u32(each(0..3)), crossings: 60, reach: each(2, 6) }
  expect_drawn(diagram_of(sprout.text()))
}

test "draws tails and nests in any proportion" {
  set_time_limit(120s)
  (tail, nest) = each((0, 22), (10, 20), (20, 10), (30, 12))
  expect_drawn(diagram_of(samples.curls(List.filled_by(tail + nest, i => i < tail))))
}

test "enlarges a picture whose ropes would touch, and fails if that doesn't help" {
  trefoil = diagram_of(samples.trefoil)
  pose = poses_of(trefoil)[0]
  small = Pose { ..pose, lines: pose.lines.map(line => line.map(point => point.scale(0.1))) }
  expect draw(trefoil, [small]).ropes[0].arcs.size == 3
  mirrored = Pose { ..pose, lines: pose.lines.map(line => line.map(p => vec2(p.x, -p.y))) }
  expect draw(trefoil, [mirrored]) fails TooCrowded {}
}
