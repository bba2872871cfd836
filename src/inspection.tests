import vectors { vec2 }
import ./diagram { Crossing, Pass, Ring }
import ./samples { diagram_of }

// Part of a circle of radius 100 around (x, 0), counterclockwise between two angles in degrees.
fn arc(x: F64, from: Int, to: Int) -> List<Point> {
  List.filled_by(
    to - from + 1,
    i => vec2(x, 0.0) + geometry.direction(F64((from + i) % 360).to_radians()).scale(100.0),
  )
}

fn circle(x: F64) -> Rope { Rope { arcs: [arc(x, 0, 360)] } }

// Two circles that cross at right angles. The left one is under at the top, and over at the bottom.
fn hopf_ropes(gap: Int = 12) -> List<Rope> {
  [
    Rope { arcs: [arc(0.0, 45 + gap, 405 - gap)] },
    Rope { arcs: [arc(141.0, 225 + gap, 585 - gap)] },
  ]
}

fn mirrored(ropes: [Rope]) -> List<Rope> {
  ropes.map(rope => Rope { arcs: rope.arcs.map(points => points.map(p => vec2(p.x, -p.y))) })
}

const two_rings = "ring: a\nring: b"

test "accepts a true picture, and not its mirror image" {
  expect shows(hopf_ropes(), diagram_of(samples.hopf))
  expect not shows(mirrored(hopf_ropes()), diagram_of(samples.hopf))
}

test "rejects the wrong strand on top" {
  ropes = [Rope { arcs: [arc(0.0, 57, 303), arc(0.0, 327, 393)] }, circle(141.0)]
  expect shows(ropes, diagram_of("a c* b d\nc* a d b"))
  expect not shows(ropes, diagram_of(samples.hopf))
}

test "rejects a gap that's too narrow to see" {
  expect not shows(hopf_ropes(gap: 7), diagram_of(samples.hopf))
}

test "rejects ropes that touch or cross where the list has no crossing" {
  expect shows([circle(0.0), circle(215.0)], diagram_of(two_rings))
  expect not shows([circle(0.0), circle(each(141.0, 212.0))], diagram_of(two_rings))
  expect not shows(hopf_ropes(), diagram_of(two_rings))
}

test "rejects a missing ring, a missing crossing and a gap with nothing in it" {
  expect not shows([circle(0.0)], diagram_of(two_rings))
  expect not shows([circle(0.0), circle(300.0)], diagram_of(samples.hopf))
  apart = [Rope { arcs: [arc(0.0, 57, 393)] }, Rope { arcs: [arc(300.0, 237, 573)] }]
  expect not shows(apart, diagram_of(samples.hopf))
}

test "rejects crossings that come in the wrong order" {
  // A wide oval lies on top of a circle, and crosses it at 30, 150, 210 and 330 degrees.
  oval = Rope { arcs: [arc(0.0, 0, 360).map(p => vec2(1.732 * p.x, 0.577 * p.y))] }
  below = Rope {
    arcs: [(48, 132), (168, 192), (228, 312), (348, 372)].map(((from, to)) => arc(0.0, from, to)),
  }

  (order, is_right) = each(([0, 1, 2, 3], true), ([2, 3, 0, 1], true), ([2, 1, 0, 3], false))
  crossings = List.filled_by(4, i => Crossing {
    name: "{i}",
    over: Pass { ring: 0, position: order[i] },
    under: Pass { ring: 1, position: i },
    hand: if i % 2 == 0 { :left } else { :right },
  })

  expect shows([oval, below], Diagram(List.filled(2, Ring { strands: [] }), crossings)) == is_right
}
